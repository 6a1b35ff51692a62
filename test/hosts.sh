#!/bin/sh
set -e
# Builds the library for C, and runs the C programs in hosts/c against it.

work=$(mktemp -d)
trap 'rm -rf "$work"' EXIT

stet build --lib c chiller.stet -o "$work/lib"
compile() {
  cc -O2 -Wall -Wextra -Werror -iquote "$work/lib" "hosts/c/$1.c" \
    "$work/lib/chiller_rt.c" "$work/lib/chiller_try.c" "$work/lib/libchiller.a" -pthread -lm -o "$work/$1"
}

compile test_calls
"$work/test_calls"
