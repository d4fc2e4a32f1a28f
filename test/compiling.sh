#!/bin/sh
# Checks what a C++ caller can and can't compile.
set -eu

out=dist/compiling
stet build --lib c baked.stet -o $out

# Takes a statement, and the deleted function that the compiler has to refuse it for.
does_not_compile() {
  status=0
  LC_ALL=C c++ -std=c++20 -fsyntax-only -Icpp -I$out -x c++ - 2> $out/errors.txt <<END || status=$?
#include "baked_assets.hpp"
std::vector<std::byte> load();
void misuse(const baked::Assets& assets) { $1 }
END
  test $status = 1 || { echo "this shouldn't compile: $1" >&2; exit 1; }
  grep -q "deleted.*$2" $out/errors.txt || { cat $out/errors.txt >&2; exit 1; }
}

does_not_compile 'auto verdict = baked::verify(load());' verify
does_not_compile 'auto verdict = baked::verify(load(), {.depth = 8});' verify
does_not_compile 'auto verdict = baked::verify(std::get<baked::Block>(assets.bake()).bytes());' bytes

rm -f $out/example*.cpp
awk -v out=$out '/^```/ { file = /cpp$/ ? out "/example" NR ".cpp" : ""; next }
                 file { print > file }' README.md
for example in $out/example*.cpp; do
  c++ -std=c++20 -Wall -Wextra -Werror -fsyntax-only -Icpp -I$out $example
done
