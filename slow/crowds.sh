#!/bin/sh
set -e
# Times more random crowds than test/hosts.sh has time for. Run it from the project's top.

hosts/c/build.sh hosts/c/crowds.c
dist/crowds 32
