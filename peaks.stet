// Finds when a galaxy was at its heaviest.

import ./linking/timeline { Place }
import ./linking/tree { Tree }

// Remembers the peak of each clump's main line, so that a long line with many mergers is only
// followed once.
pub type Peaks { tree: read Tree, known: Map<Place, Place> }

pub fn Peaks.new(tree: Tree) -> Peaks { Peaks { tree, known: Map() } }

// Returns the heaviest clump of a galaxy's main line. The latest wins a tie.
pub fn Peaks.of(edit self, galaxy: Place) -> Place {
  var unknown = List<Place>(), next = some(galaxy)
  while next is some(place) and not @known.has(place) {
    unknown.push(place)
    next = @tree.main_progenitor(place)
  }

  var peak = if next is some(place) { @known[place] } else { unknown[unknown.size - 1] }
  for place in reverse unknown {
    if @tree.outcome(place).mass >= @tree.outcome(peak).mass { peak = place }
    @known[place] = peak
  }

  peak
}

// The same, among the clumps up to a step. If the line begins after that, it's the first clump.
pub fn Peaks.until(edit self, galaxy: Place, step: Int) -> Place {
  var last = galaxy
  while last.step > step and @tree.main_progenitor(last) is some(previous) { last = previous }
  @of(last)
}
