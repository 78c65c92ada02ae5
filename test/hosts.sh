#!/bin/sh
# Builds the library, and tests it from C.
set -eu

make -s -B dist/test_library
dist/test_library
