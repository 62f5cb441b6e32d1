#!/bin/sh
set -e
# Builds the library for C, and runs the C programs against it.

stet build --lib c mergertree.stet -o dist/c

compile() {
  cc -O2 -Wall -Wextra -Werror -iquote dist/c "hosts/c/$1.c" \
    dist/c/mergertree_rt.c dist/c/libmergertree.a -pthread -lm -o "dist/$1"
}

compile tests
dist/tests

compile demo
dist/demo > dist/demo.txt
diff hosts/c/demo.expected dist/demo.txt

compile scale
dist/scale 2000 40 4

compile crowds
dist/crowds 4  # slow/crowds.sh tries more.
