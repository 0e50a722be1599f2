#!/bin/sh
# Builds the library and its C callers, and runs them. It runs in the package's folder.
set -eu

stet build --lib c fillstitch.stet -o dist/c

compile() {
  name=$1
  shift
  cc -O2 -Wall -Wextra -Werror -iquote dist/c "$@" hosts/c/samples.c hosts/c/simulator.c hosts/c/png.c \
    dist/c/fillstitch_rt.c dist/c/fillstitch_try.c dist/c/libfillstitch.a -pthread -lm -o "dist/$name"
}

compile tests hosts/c/tests.c hosts/c/testing.c
dist/tests

compile sew hosts/c/sew.c
for design in badge awkward; do
  dist/sew $design felt dist/$design.png >dist/$design.txt
  dist/sew --cut $design felt dist/$design-cut.png >dist/$design-cut.txt
  test -s dist/$design.png
  test -s dist/$design-cut.png
done

meters() { sed -n 's/.* color changes, \([0-9]*\)\.[0-9] m of thread$/\1/p' "dist/$1.txt"; }

# Only the badge has anything hidden.
test "$(meters badge-cut)" -lt "$(meters badge)"
cmp dist/awkward.png dist/awkward-cut.png

# On navy cloth, the badge's ground isn't sewn, whether it's cut or not.
dist/sew --cloth-color 1F3A78 badge felt dist/badge-navy.png >dist/badge-navy.txt
dist/sew --cloth-color 1f3a78 --cut badge felt dist/badge-navy-cut.png >dist/badge-navy-cut.txt
test "$(meters badge-navy)" -lt "$(meters badge-cut)"
test "$(meters badge-navy-cut)" -le "$(meters badge-navy)"

# No shape is black, so that only changes the picture. Its pixels aren't compressed.
dist/sew --cut --cloth-color 000000 badge felt dist/badge-black.png | cmp - dist/badge-cut.txt
first_pixel() { od -An -tx1 -j49 -N3 "dist/$1.png" | tr -d ' '; }
test "$(first_pixel badge) $(first_pixel badge-navy) $(first_pixel badge-black)" = "b0a898 1f3a78 000000"

for color in navy 1F3A7 1F3A78x -F3A78; do
  status=0
  dist/sew --cloth-color $color badge felt dist/refused.png 2>/dev/null || status=$?
  test $status -eq 2
done

# README.md's example prints what it's said to. This takes the first block of code in some language.
block() { awk -v start="\`\`\`$1" 'is_in && /^```/ { exit } is_in; $0 == start { is_in = 1 }' README.md; }
block c >dist/example.c
compile example dist/example.c
dist/example >dist/example.txt
test "$(head -n 4 dist/example.txt)" = "$(block text)"
