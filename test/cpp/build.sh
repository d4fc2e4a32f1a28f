# Builds the library for C++ in $out. The scripts in test/ run side by side, so each sets $out to a
# folder of its own, and then sources this.

rm -rf "${out:?}"
stet build --lib c baked.stet -o $out
for part in rt try; do cc -O2 -c $out/baked_$part.c -o $out/baked_$part.o; done
ar rs $out/libbaked.a $out/baked_rt.o $out/baked_try.o

# Takes a source file and any flags, and builds a program of the same name in $out.
compile() {
  c++ -std=c++20 -Wall -Wextra -Werror -Icpp -I$out "$@" $out/libbaked.a -pthread \
    -o $out/$(basename $1 .cpp)
}
