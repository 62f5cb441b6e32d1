#!/bin/sh
set -e
# Builds the library for C, and then each FILE.c that it's given, as dist/FILE. Run it from the
# project's top.

stet build --lib c mergertree.stet -o dist/c

for source in "$@"; do
  cc -O2 -Wall -Wextra -Werror -iquote dist/c "$source" \
    dist/c/mergertree_rt.c dist/c/libmergertree.a -pthread -lm -o "dist/$(basename "$source" .c)"
done
