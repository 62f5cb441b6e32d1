#!/bin/sh
set -e
# Builds the library for C, and runs the C programs against it.

# Prints README.md's block of code in one language.
readme_block() {
  awk -v fence="\`\`\`$1" '$0 == "```" { inside = 0 } inside; $0 == fence { inside = 1 }' README.md
}

mkdir -p dist
readme_block c > dist/example.c
hosts/c/build.sh hosts/c/*.c dist/example.c

dist/example > dist/example.txt
readme_block text | diff - dist/example.txt

dist/tests

dist/demo > dist/demo.txt
diff hosts/c/demo.expected dist/demo.txt

dist/scale 2000 40 4

dist/crowds 4  # slow/crowds.sh tries more.
