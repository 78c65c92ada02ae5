#!/bin/sh
# Builds the library, and tests it from C and through the caller.
set -eu

make -s -B dist/test_library dist/test_output dist/glacier
dist/test_library
hosts/c/test_caller.sh dist/glacier dist/test_output
