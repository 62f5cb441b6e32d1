#!/bin/sh
set -e
# Times more random crowds than test/hosts.sh has time for. Run it from the project's top.

stet build --lib c mergertree.stet -o dist/c
cc -O2 -Wall -Wextra -Werror -iquote dist/c hosts/c/crowds.c \
  dist/c/mergertree_rt.c dist/c/libmergertree.a -pthread -lm -o dist/crowds
dist/crowds 32
