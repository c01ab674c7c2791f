#!/bin/sh
set -e
# Builds the library, and runs its C++ callers. It starts in the package's folder.

stet build --lib c roadsplit.stet -o dist/c

compile() {
  c++ -std=c++20 -O2 -Wall -Wextra -Werror -fvisibility=hidden -Idist/c \
    "hosts/cpp/$1.cpp" dist/c/libroadsplit.a -pthread -o "dist/$1"
}

compile tests
compile replay
compile speed

dist/tests
dist/speed

# By the last sweep, the scanner is 20.8 m from the van, and the bumper is 18.3 m from it.
dist/replay > dist/replay.txt
tail -n 3 dist/replay.txt | grep 'straight ahead .* obstacle at 20.8 m'
tail -n 3 dist/replay.txt | grep 'path in lane .* obstacle at 18.3 m'
tail -n 3 dist/replay.txt | grep 'passing path  *clear for 25.6 m$'
