#!/bin/sh
# Tests the library from C. This runs beside hosts.sh, so it builds in a folder of its own.
set -eu

make -s -B DIST=dist/library dist/library/test_library
dist/library/test_library
