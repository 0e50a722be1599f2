#!/bin/sh
# Plans large designs, and times them. It has its own build, since it runs beside hosts.sh.
set -eu

stet build --lib c fillstitch.stet -o dist/large
cc -O2 -Wall -Wextra -Werror -iquote dist/large hosts/c/large_tests.c hosts/c/testing.c hosts/c/samples.c \
  hosts/c/simulator.c hosts/c/png.c dist/large/fillstitch_rt.c dist/large/libfillstitch.a -pthread -lm \
  -o dist/large/tests

# The groups run side by side, and each is waited for even if another has failed.
jobs=
for group in whole cut cloth-color; do
  dist/large/tests $group &
  jobs="$jobs $!"
done

status=0
for job in $jobs; do wait "$job" || status=1; done
exit $status
