#!/bin/sh
# Tests the demo, on its own sample and on files that could hurt it.
set -eu

out=dist/test/demo
. test/cpp/build.sh

compile cpp/demo.cpp -O2
for maker in marathons odd_names; do
  compile test/cpp/$maker.cpp -O0
  $out/$maker > $out/$maker.bin
done
$out/demo bake $out/sample.bin

# Takes a file and an animation, and reads the timeline that the demo has to print.
plays() {
  $out/demo play "$1" "$2" > $out/timeline.txt
  diff - $out/timeline.txt
}

# Takes the exit status and the message that the demo has to fail with, and then its arguments.
fails() {
  expected=$1 message=$2 status=0
  shift 2
  timeout 20 $out/demo "$@" 2> $out/refusal.txt || status=$?
  test $status = $expected
  echo "$message" | diff - $out/refusal.txt >&2
}

# Takes a file, an animation and the message.
play_fails() { fails 1 "$3" play "$1" "$2"; }

# It plays its sample, from a file or a pipe.
plays $out/sample.bin walk <<END
0 ms: show left from hero.png
120 ms: start step.ogg
120 ms: show right from hero.png
240 ms: show left from hero.png
360 ms: start step.ogg
360 ms: show right from hero.png
END
cat $out/sample.bin | $out/demo play /dev/stdin walk | diff $out/timeline.txt -

# It says what it can't do.
fails 2 "usage: demo bake FILE
       demo play FILE ANIMATION"
fails 1 "can't write the file" bake $out/missing/sample.bin
play_fails $out/missing.bin walk "can't read the file"
play_fails $out walk "can't read the file"
play_fails $out/sample.bin left "there's no animation with that name"
play_fails $out/sample.bin walk "can't write the timeline" > /dev/full

# It refuses a damaged block. In this one, the first step of stride points into a sprite's middle.
cp $out/sample.bin $out/damaged.bin
printf '\300' | dd of=$out/damaged.bin bs=1 seek=276 conv=notrunc status=none
play_fails $out/damaged.bin walk \
  "refused: animations[0].steps[0].target doesn't point to a record of the right kind"
: > $out/empty.bin
play_fails $out/empty.bin walk "refused: header.magic is cut off by the end of the block"

# It reads a file of up to 16 MiB.
most=16777216
head -c $most /dev/zero > $out/zeros.bin
play_fails $out/zeros.bin walk "refused: header.magic doesn't mark this as a block of assets"
printf '\0' >> $out/zeros.bin
play_fails $out/zeros.bin walk "the file is over 16 MiB"

# Whatever a pipe holds, the demo takes no more than a buffer beyond its limit, and leaves the rest.
for start in /dev/null $out/sample.bin; do
  for size in $((most * 4)) $((most + 65536)) $((most + 1)); do
    cat $start /dev/zero | head -c $size | {
      play_fails /dev/stdin walk "the file is over 16 MiB"
      test $((size - $(wc -c))) -le $((most + 65536))
    }
  done
done

# These never end. They come after those that do, since a demo with no limit would fill the memory.
play_fails /dev/zero walk "the file is over 16 MiB"
yes | play_fails /dev/stdin walk "the file is over 16 MiB"

# This one stays open after the byte that's too many, and sends no more.
mkfifo $out/pipe
{
  timeout 20 head -c $((most + 1)) /dev/zero > $out/pipe 3<&- &
  play_fails $out/pipe walk "the file is over 16 MiB"
} 3<> $out/pipe
wait

# It plays up to 100,000 steps.
for animation in empty sprites sounds rests flat; do
  play_fails $out/marathons.bin $animation "stopped after 100000 steps" > /dev/null
done
$out/demo play $out/marathons.bin longest > $out/timeline.txt
test "$(tail -n 1 $out/timeline.txt)" = "99999 ms: show dot from dot.png"

# It escapes each name and file.
plays $out/odd_names.bin walk <<'END'
0 ms: show a\x0a\x1b[2J from ../x.png
END
plays $out/odd_names.bin ring <<'END'
0 ms: show \"é\" from art\\\x0d\xc2\x9b.png
5 ms: start 音\x07\x7f\".ogg
END
