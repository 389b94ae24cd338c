#!/bin/sh
# A file of the export may be a link to another in its folder, even by a path that leaves the folder.
set -eu

cp -R "$(dirname "$0")/../example" old
"$PROGRAM" old plain > summary

mv old/votes.csv old/ballots.csv
ln -s ../old/ballots.csv old/votes.csv
"$PROGRAM" old linked > summary
diff -r plain linked
