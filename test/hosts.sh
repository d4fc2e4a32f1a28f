#!/bin/sh
# Builds the library for C++, and runs the programs in cpp/ against it.
set -eu

out=dist/test
stet build --lib c baked.stet -o $out
for part in rt try; do cc -O2 -c $out/baked_$part.c -o $out/baked_$part.o; done
ar rs $out/libbaked.a $out/baked_rt.o $out/baked_try.o

compile() {
  name=$1
  shift
  c++ -std=c++20 -Wall -Wextra -Werror "$@" -I$out cpp/$name.cpp $out/libbaked.a -pthread -o $out/$name
}

compile demo -O2
$out/demo bake $out/sample.bin
$out/demo play $out/sample.bin walk > $out/timeline.txt
diff - $out/timeline.txt <<END
0 ms: show left from hero.png
120 ms: start step.ogg
120 ms: show right from hero.png
240 ms: show left from hero.png
360 ms: start step.ogg
360 ms: show right from hero.png
END

# This points the first step of stride into the middle of a sprite.
printf '\300' | dd of=$out/sample.bin bs=1 seek=276 conv=notrunc status=none
status=0
$out/demo play $out/sample.bin walk 2> $out/refusal.txt || status=$?
test $status = 1
diff - $out/refusal.txt <<END
refused: animations[0].steps[0].target doesn't point to a record of the right kind
END

compile marathons -O0
$out/marathons > $out/marathons.bin
status=0
timeout 20 $out/demo play $out/marathons.bin empty > /dev/null 2> $out/refusal.txt || status=$?
test $status = 1
echo "stopped after 100000 steps" | diff - $out/refusal.txt

compile tests -O1 -g -fsanitize=address,undefined -fno-sanitize-recover=all
$out/tests

# This takes seconds, but quadratic work on its largest tables could take hours.
compile scale -O2
timeout 300 $out/scale
