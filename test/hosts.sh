#!/bin/sh
# Builds the library for C++, and runs the programs in cpp/ against it.
set -eu

out=dist/test
stet build --lib c baked.stet -o $out
for part in rt try; do cc -O2 -c $out/baked_$part.c -o $out/baked_$part.o; done
ar rs $out/libbaked.a $out/baked_rt.o $out/baked_try.o

compile() {
  name=$1
  shift
  c++ -std=c++20 -Wall -Wextra -Werror "$@" -I$out cpp/$name.cpp $out/libbaked.a -pthread -o $out/$name
}

# Takes a file, an animation and the message that the demo has to fail with.
play_fails() {
  status=0
  timeout 20 $out/demo play "$1" "$2" 2> $out/refusal.txt || status=$?
  test $status = 1
  echo "$3" | diff - $out/refusal.txt >&2
}

# This takes the longest to compile, so the demo is tried in the meantime.
compile tests -O1 -g -fsanitize=address,undefined -fno-sanitize-recover=all &
compiling_tests=$!
trap wait EXIT

compile demo -O2
$out/demo bake $out/sample.bin
$out/demo play $out/sample.bin walk > $out/timeline.txt
diff - $out/timeline.txt <<END
0 ms: show left from hero.png
120 ms: start step.ogg
120 ms: show right from hero.png
240 ms: show left from hero.png
360 ms: start step.ogg
360 ms: show right from hero.png
END

play_fails $out/sample.bin walk "can't write the timeline" > /dev/full

most=16777216

# Whatever a pipe holds, the demo takes no more than a buffer beyond its limit, and leaves the rest.
for start in /dev/null $out/sample.bin; do
  for size in $((most * 4)) $((most + 65536)) $((most + 1)); do
    cat $start /dev/zero | head -c $size | {
      play_fails /dev/stdin walk "the file is over 16 MiB"
      test $((size - $(wc -c))) -le $((most + 65536))
    }
  done
done

# These never end. They come after those that do, since a demo with no limit would fill the memory.
play_fails /dev/zero walk "the file is over 16 MiB"
yes | play_fails /dev/stdin walk "the file is over 16 MiB"

# This one stays open after the byte that's too many, and sends no more.
rm -f $out/pipe
mkfifo $out/pipe
{
  timeout 20 head -c $((most + 1)) /dev/zero > $out/pipe 3<&- &
  play_fails $out/pipe walk "the file is over 16 MiB"
} 3<> $out/pipe

head -c $most /dev/zero > $out/zeros.bin
play_fails $out/zeros.bin walk "refused: header.magic doesn't mark this as a block of assets"
printf '\0' >> $out/zeros.bin
play_fails $out/zeros.bin walk "the file is over 16 MiB"
cat $out/sample.bin | $out/demo play /dev/stdin walk | diff $out/timeline.txt -

# This points the first step of stride into the middle of a sprite.
printf '\300' | dd of=$out/sample.bin bs=1 seek=276 conv=notrunc status=none
play_fails $out/sample.bin walk \
  "refused: animations[0].steps[0].target doesn't point to a record of the right kind"

compile marathons -O0
$out/marathons > $out/marathons.bin
for animation in empty sprites sounds rests flat; do
  play_fails $out/marathons.bin $animation "stopped after 100000 steps" > /dev/null
done
$out/demo play $out/marathons.bin longest > $out/timeline.txt
test "$(tail -n 1 $out/timeline.txt)" = "99999 ms: show dot from dot.png"

compile odd_names -O0
$out/odd_names > $out/odd_names.bin
$out/demo play $out/odd_names.bin walk > $out/timeline.txt
diff - $out/timeline.txt <<'END'
0 ms: show a\x0a\x1b[2J from ../x.png
END
$out/demo play $out/odd_names.bin ring > $out/timeline.txt
diff - $out/timeline.txt <<'END'
0 ms: show \"é\" from art\\\x0d\xc2\x9b.png
5 ms: start 音\x07\x7f\".ogg
END

wait $compiling_tests
$out/tests

# This takes seconds, but quadratic work on its largest tables could take hours.
compile scale -O2
timeout 300 $out/scale
