#!/bin/sh
# Builds and runs README.md's example with its own commands, and expects the output that it shows.
set -eu

out=dist/test/readme
rm -rf $out
mkdir -p $out

# Prints the code in this language, with its files moved into $out.
shown() {
  sed -n "/^\`\`\`$1\$/,/^\`\`\`\$/p" README.md | sed "/^\`\`\`/d; s|dist/|$out/|g; s|game.cpp|$out/&|"
}

shown cpp > $out/game.cpp

# The last command runs the program. A release would only add the proofs, which take minutes.
shown sh | sed '$d; s/^stet release/stet build/; s/^c++/& -Wall -Wextra -Werror/' > $out/build.sh
sh -e $out/build.sh
$(shown sh | tail -n 1) > $out/output.txt 2>&1
shown text | diff - $out/output.txt
