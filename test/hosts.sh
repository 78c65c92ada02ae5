#!/bin/sh
# Builds the library, and tests it through the caller.
set -eu

make -s -B dist/test_output dist/glacier
for subject in scenario table plot; do
  hosts/c/test_$subject.sh dist/glacier dist/test_output
done
