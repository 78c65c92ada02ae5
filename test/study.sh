#!/bin/sh
# Tests studies through the caller. This runs beside hosts.sh, so it builds in a folder of its own.
set -eu

make -s -B DIST=dist/study dist/study/test_output dist/study/glacier
hosts/c/test_study.sh dist/study/glacier dist/study/test_output
