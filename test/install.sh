#!/bin/sh
# Follows README.md's first steps: adds the package to an empty program, and runs the example, which
# has to print what README.md shows. `stet add` checks generic code in a way that proving and
# testing don't.
set -e
. test/new_user.sh

# Prints README.md's first code block in this language.
first_block() {
  awk -v opening='```'"$1" 'inside && $0 == "```" { exit } inside; $0 == opening { inside = 1 }' \
    "$package/README.md"
}

first_block stet > src/main.stet
stet run > printed.txt
first_block text | diff - printed.txt
