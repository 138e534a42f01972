#!/bin/sh
# Adds the package to an empty program, as README.md says to. `stet add` checks generic code in a
# way that proving and testing don't.
set -e
package=$PWD
scratch=$(mktemp -d)
trap 'rm -rf "$scratch"' EXIT
cd "$scratch"
stet new user tool empty
cd user
stet add "$package" me/thinknode
