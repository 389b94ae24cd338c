#!/bin/sh
# Checks on a real disk that the built program never takes the place of a folder.
set -eu
. "$(dirname "$0")/helpers.sh"

chain_and_circle_export 100000
expect_exit 1 "$PROGRAM" old new > summary

# A second run leaves the archive alone.
cp -R new before
expect_exit 3 "$PROGRAM" old new 2> error
grep -q 'already exists' error
diff -r before new

# A rename could take the place of an empty folder, so that's tried too.
mkdir empty
expect_exit 3 "$PROGRAM" old empty 2> error
test -z "$(ls -A empty)"
