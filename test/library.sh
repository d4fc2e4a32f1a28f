#!/bin/sh
# Tests the library as a C++ game uses it. The sanitizers stop it at a misaligned or stray read.
set -eu

out=dist/test/library
. test/cpp/build.sh

# These are compiled as one file, since the headers take seconds for each that includes them.
printf '#include "%s"\n' test/cpp/*_tests.cpp test/cpp/main.cpp > $out/tests.cpp
compile $out/tests.cpp -I. -O1 -g -fsanitize=address,undefined -fno-sanitize-recover=all
$out/tests
