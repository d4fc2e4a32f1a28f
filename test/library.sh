#!/bin/sh
# Tests the library as a C++ game uses it. The sanitizers stop it at a misaligned or stray read.
set -eu

out=dist/test/library
. test/cpp/build.sh

compile test/cpp/tests.cpp -O1 -g -fsanitize=address,undefined -fno-sanitize-recover=all
$out/tests
