#!/bin/sh
# Runs README.md's first example in a program that has added the package.
set -u
. test/support/host.sh

# Prints the example at position $1, counting from 1.
example() {
  awk -v wanted="$1" '/^```/ { inside = $0 == "```stet" && ++seen == wanted; next } inside' \
    "$project/README.md"
}

example 1 >src/main.stet
expect_printed "The first example" hello

exit $status
