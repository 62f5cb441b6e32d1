#!/bin/sh
set -e
# Builds the library for C, and runs the C programs against it.

hosts/c/build.sh hosts/c/*.c

dist/tests

dist/demo > dist/demo.txt
diff hosts/c/demo.expected dist/demo.txt

dist/scale 2000 40 4

dist/crowds 4  # slow/crowds.sh tries more.
