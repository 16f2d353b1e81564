#!/bin/sh
# Counts the page faults of an optimizer's rounds. Sanitizers would replace the allocator, so this
# builds as a caller would.
set -e

stet build --lib c lens.stet -o dist/rounds
c++ -std=c++17 -O2 -Wall -Wextra -Werror -Idist/rounds hosts/cpp/rounds.cpp hosts/cpp/lens.cpp \
  dist/rounds/liblens.a -pthread -o dist/rounds/rounds
dist/rounds/rounds
