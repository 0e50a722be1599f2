#!/bin/sh
# Plans large designs on colored cloth. It has its own build, since it runs beside hosts.sh.
set -eu

stet build --lib c fillstitch.stet -o dist/large
cc -O2 -Wall -Wextra -Werror -iquote dist/large hosts/c/large_tests.c hosts/c/samples.c \
  dist/large/fillstitch_rt.c dist/large/libfillstitch.a -pthread -lm -o dist/large/tests
dist/large/tests
