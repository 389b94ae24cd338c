#!/bin/sh
# Runs the built program with its standard output closed.
set -eu
. "$(dirname "$0")/helpers.sh"

chain_and_circle_export 100000
expect_exit 1 "$PROGRAM" old new > summary

# A summary that can't be printed doesn't cost the archive, or hide an unexplained difference.
expect_exit 1 "$PROGRAM" old unprinted >&- 2> error
diff -r new unprinted

# With no difference left, a lost summary still isn't taken for success.
announce_nothing
expect_exit 101 "$PROGRAM" old unannounced >&- 2> error
cmp new/votes.csv unannounced/votes.csv
