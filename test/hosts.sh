#!/bin/sh
# Builds the library, and tests it through the caller.
set -eu

make -s -B dist/test_output dist/glacier
hosts/c/test_caller.sh dist/glacier dist/test_output
