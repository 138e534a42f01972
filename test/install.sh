#!/bin/sh
# Adds the package to an empty program, as README.md says to. `stet add` checks generic code in a
# way that proving and testing don't.
set -e
. test/new_user.sh
