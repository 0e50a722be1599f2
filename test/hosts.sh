#!/bin/sh
# Builds the library and its C callers, and runs them. It runs in the package's folder.
set -eu

stet build --lib c fillstitch.stet -o dist/c

compile() {
  cc -O2 -Wall -Wextra -Werror -iquote dist/c "hosts/c/$1.c" hosts/c/samples.c hosts/c/simulator.c hosts/c/png.c \
    dist/c/fillstitch_rt.c dist/c/fillstitch_try.c dist/c/libfillstitch.a -pthread -lm -o "dist/$1"
}

compile tests
dist/tests

compile sew
for design in badge awkward; do
  dist/sew $design felt dist/$design.png >dist/$design.txt
  dist/sew --cut $design felt dist/$design-cut.png >dist/$design-cut.txt
  test -s dist/$design.png
  test -s dist/$design-cut.png
done

meters() { sed -n 's/.* color changes, \([0-9]*\)\.[0-9] m of thread$/\1/p' "dist/$1.txt"; }

# Only the badge has anything hidden.
test "$(meters badge-cut)" -lt "$(meters badge)"
cmp dist/awkward.png dist/awkward-cut.png
