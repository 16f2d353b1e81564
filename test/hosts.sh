#!/bin/sh
# Builds the library, and runs the C++ tests on it, with sanitizers to catch leaks and bad reads.
set -e

stet build --lib c lens.stet -o dist/c

flags="-std=c++17 -Wall -Wextra -Werror -fsanitize=address,undefined -fno-sanitize-recover=all -Idist/c"
c++ $flags -c hosts/cpp/lens.cpp -o dist/checked.o
c++ $flags hosts/cpp/tests.cpp dist/checked.o dist/c/liblens.a -pthread -o dist/tests
dist/tests
