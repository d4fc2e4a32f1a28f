#!/bin/sh
# Times large and awkward tables. With --largest, it also bakes a block of the largest size.
set -eu

out=dist/test/scale
. test/cpp/build.sh

# This takes seconds, but quadratic work on its largest tables could take hours.
compile test/cpp/scale.cpp -O2
timeout 300 $out/scale "$@"
