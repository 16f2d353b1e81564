#!/bin/sh
# Builds the library, and runs the C++ tests on it, with sanitizers to catch leaks and bad reads.
set -e

stet build --lib c lens.stet -o dist/c

flags="-std=c++17 -Wall -Wextra -Werror -fsanitize=address,undefined -fno-sanitize-recover=all -Idist/c"
c++ $flags -c hosts/cpp/lens.cpp -o dist/checked.o
c++ $flags hosts/cpp/tests.cpp dist/checked.o dist/c/liblens.a -pthread -o dist/tests
dist/tests

c++ $flags hosts/cpp/demo.cpp dist/checked.o dist/c/liblens.a -pthread -o dist/demo
dist/demo > dist/demo.txt
diff hosts/cpp/demo.txt dist/demo.txt

# README.md's example has to print what the page says that it does.
first_block() { sed -n "/^\`\`\`$1\$/,/^\`\`\`\$/p" README.md | sed '1d; /^```$/,$d'; }
first_block cpp > dist/example.cpp
c++ $flags -Ihosts/cpp dist/example.cpp dist/checked.o dist/c/liblens.a -pthread -o dist/example
dist/example > dist/example.txt
first_block text | diff - dist/example.txt

c++ -std=c++17 -O2 -Idist/c hosts/cpp/large.cpp hosts/cpp/lens.cpp dist/c/liblens.a -pthread -o dist/large
dist/large
