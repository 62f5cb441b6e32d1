Clump 0 at step 100
  step   0: clump 2, mass 80
  step  20: clump 0, mass 80
  step  40: clump 1, mass 80
  step  60: clump 1, mass 80
  step  80: clump 1, mass 80
  step 100: clump 0, mass 80
  flyby at step 70, apart again by step 80
Clump 1 at step 100
  step   0: clump 0, mass 200
  step  20: clump 1, mass 200
  step  40: clump 0, mass 250 (+50)
  step  60: clump 0, mass 250
  step  70: clump 0, mass 250, and 80 visiting
  step  80: clump 0, mass 250
  step 100: clump 1, mass 250
  merger at step 40, mass ratio 0.25
  flyby at step 70, apart again by step 80
Major mergers
  into clump 0 at step 40, peak masses 200 and 50, peak ratio 0.25
Major mergers per galaxy
  step   0: 0 / 3 = 0.00, final
  step  20: 0 / 3 = 0.00, final
  step  40: 1 / 2 = 0.50, final
  step  60: 0 / 2 = 0.00, final
  step  70: 0 / 2 = 0.00, final
  step  80: 0 / 2 = 0.00, final
  step 100: 0 / 2 = 0.00, final
