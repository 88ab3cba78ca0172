#!/bin/sh
# Builds the library, and runs its callers in C++. It runs in the package's folder.
set -eu

stet build --lib c replay.stet -o dist/c
cc -O2 -c dist/c/replay_rt.c -o dist/replay_rt.o  # load.cpp needs this, to count allocations.

compile() {
  name=$1
  shift
  c++ -std=c++20 -Wall -Wextra -Werror "$@" -isystem dist/c "hosts/cpp/$name.cpp" \
    dist/replay_rt.o dist/c/libreplay.a -pthread -o "dist/$name"
}

for subject in calls types writing linking callbacks mishaps; do
  compile "$subject" -O1
  "dist/$subject"
done

# README's example is saved, compiled and run just as README says.
awk '/^```/ { fences++; next } fences == 1' README.md > dist/game.cpp
sh -ec "$(grep -A1 '^    c++ ' README.md)" > dist/game.out
awk 'BEGIN { for (frame = 1500; frame <= 2100; frame++) print frame / 2 }' | diff - dist/game.out

compile demo -O1
dist/demo record dist > dist/demo.out
dist/demo play dist/bug-1.clip >> dist/demo.out
diff hosts/cpp/demo.expected dist/demo.out

compile load -O2
dist/load

compile changes -O2
dist/changes

compile memory -O2
dist/memory
