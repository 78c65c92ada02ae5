#!/bin/sh
# Builds the library, and tests it from C and through the caller.
set -eu

make -s -B dist/test_library dist/glacier
dist/test_library
hosts/c/test_caller.sh dist/glacier
