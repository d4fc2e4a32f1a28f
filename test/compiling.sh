#!/bin/sh
# Checks what a C++ caller can and can't compile.
set -eu

out=dist/test/compiling
. test/cpp/build.sh

# Takes a statement, and a pattern for the error that the compiler has to refuse it with.
does_not_compile() {
  status=0
  LC_ALL=C c++ -std=c++20 -fsyntax-only -Icpp -I$out -x c++ - 2> $out/errors.txt <<END || status=$?
#include "baked_assets.hpp"
std::vector<std::byte> load();
void misuse(baked::Assets& assets) { $1 }
END
  test $status = 1 || { echo "this shouldn't compile: $1" >&2; exit 1; }
  grep -q "error: .*$2" $out/errors.txt || { cat $out/errors.txt >&2; exit 1; }
}

does_not_compile 'auto verdict = baked::verify(load());' 'deleted.*verify'
does_not_compile 'auto verdict = baked::verify(load(), {.depth = 8});' 'deleted.*verify'
does_not_compile 'auto verdict = baked::verify(std::get<baked::Block>(assets.bake()).bytes());' 'deleted.*bytes'

does_not_compile 'assets.add_sound("s", "s.ogg", 0.8);' double
does_not_compile 'float x = 1; assets.add_sprite("p", "p.png", x, 0, 1, 1);' float
does_not_compile 'double ms = 1; assets.add_animation("a", {{baked::Kind::sprite, "p", ms}});' double
does_not_compile 'baked::Limits limits{.duration = 0.5};' double

# A game that only loads needs just one include.
c++ -std=c++20 -Wall -Wextra -Werror -fsyntax-only -Icpp -I$out -x c++ - <<'END'
#include "baked_table.hpp"
constexpr baked::Limits limits{.steps = 10'000, .plain_files = true};
auto load(std::span<const std::byte> bytes) { return baked::verify(bytes, limits); }
END
