#!/bin/sh
set -e
# Builds the library, and runs its C++ callers. It starts in the package's folder.

stet build --lib c roadsplit.stet -o dist/c

compile() {
  c++ -std=c++20 -O2 -Wall -Wextra -Werror -fvisibility=hidden -Idist/c \
    "$1" dist/c/libroadsplit.a -pthread -o "dist/$(basename "$1" .cpp)"
}

compile hosts/cpp/tests.cpp
compile hosts/cpp/replay.cpp
compile hosts/cpp/speed.cpp

dist/tests
dist/speed

# By the last sweep, the scanner is 20.8 m from the van, and the bumper is 18.3 m from it.
dist/replay > dist/replay.txt
tail -n 3 dist/replay.txt | grep 'straight ahead .* obstacle at 20.8 m'
tail -n 3 dist/replay.txt | grep 'path in lane .* obstacle at 18.3 m'
tail -n 3 dist/replay.txt | grep 'passing path  *clear for 25.6 m$'

# README.md's first example prints what the page says that it does.
awk '/^```/ && inside { exit } inside { print } /^```cpp/ { inside = 1 }' README.md > dist/example.cpp
compile dist/example.cpp
printed=$(dist/example)
grep -F "It prints \`$printed\`." README.md
