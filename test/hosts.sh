#!/bin/sh
# Builds the library for C, and runs the demos, the tests in test/c and README.md's examples.
# It runs in the package's folder.
set -eu

stet build --lib c passes.stet -o dist/test

compile() {
  name=$1
  shift
  cc -O2 -Wall -Wextra -Werror -iquote dist/test -iquote hosts/c "$@" \
    dist/test/passes_rt.c dist/test/libpasses.a -pthread -lm -o "dist/test/$name"
}

compile imaging hosts/c/imaging.c hosts/c/orbit.c
dist/test/imaging > dist/test/imaging.txt
grep -q 'day  2 06:40:33.* 134.4.* camera angle -> camera angle' dist/test/imaging.txt
grep -q 'sunlit -> camera angle' dist/test/imaging.txt

compile cities hosts/c/cities.c hosts/c/orbit.c
dist/test/cities > dist/test/cities.txt
grep -A1 '^Kampala' dist/test/cities.txt | grep -q 'day  3 06:50:37   49.8 s  sunlit -> camera'
grep -q 'of which 8157 were of power' dist/test/cities.txt

compile searches test/c/searches.c hosts/c/orbit.c
dist/test/searches

compile plans test/c/plans.c hosts/c/orbit.c
dist/test/plans

compile growth test/c/growth.c
dist/test/growth

compile memory test/c/memory.c hosts/c/orbit.c
dist/test/memory

compile float_mode test/c/float_mode.c
dist/test/float_mode

# Runs the example in README.md that has this number, as it's written.
run_example() {
  awk -v wanted="$1" '/^```/ { inside = $0 == "```c" && ++count == wanted; next } inside' \
    README.md > dist/test/readme.c
  compile readme dist/test/readme.c
  dist/test/readme > dist/test/readme.txt
}

run_example 1
printf '1120 to 2022 s\n7403 to 7500 s\n4 uncertain stretches\n' | diff - dist/test/readme.txt

run_example 2
printf 'Request 0: 10 to 40 s\nRequest 1: 30 to 45 s\n' | diff - dist/test/readme.txt
