# What the scripts share. It doesn't begin with #!, so it isn't run as a test.

# Makes an export in old/ whose files have only their headers. A script adds its rows with >>.
new_export() {
  mkdir -p old
  echo member,joined_at,left_at > old/members.csv
  echo proposal,topic,closed_at,chain_limit,announced_at > old/proposals.csv
  echo at,member,proposal,choice > old/votes.csv
  echo at,member,scope,target,delegate > old/delegations.csv
  announce_nothing
}

announce_nothing() {
  echo proposal,choice,votes > old/announced.csv
}

# Makes known.csv, with only its header.
new_incidents() {
  echo proposal,incident,detail > known.csv
}

# Takes an exit code, and then a command that has to end with it.
expect_exit() {
  wanted=$1
  shift
  code=0
  "$@" || code=$?
  if [ "$code" != "$wanted" ]; then
    echo "expected exit code $wanted, but got $code" >&2
    exit 1
  fi
}

# Takes the folders of two archives.
expect_same_csv_files() {
  for file in votes uncounted totals; do cmp "$1/$file.csv" "$2/$file.csv"; done
}

# Takes a size, and makes an export with a chain and a circle of that many members each. One of its
# two proposals is unexplained.
chain_and_circle_export() {
  new_export
  awk -v size=$1 'BEGIN {
    at = "2024-01-01T00:00:00Z"
    for (i = 1; i <= size; i++) {
      print "chain" i "," at ",\nring" i "," at "," >> "old/members.csv"
      if (i < size) print at ",chain" i ",everything,,chain" (i + 1) >> "old/delegations.csv"
      print at ",ring" i ",everything,,ring" (i % size + 1) >> "old/delegations.csv"
    }
  }'

  cat >> old/proposals.csv <<END
free,,2024-03-01T00:00:00Z,,
limited,,2024-03-01T00:00:00Z,10,
END

  cat >> old/votes.csv <<END
2024-02-01T00:00:00Z,chain$1,free,yes
2024-02-01T00:00:00Z,chain$1,limited,no
END

  # No recount gives the first total, so every one is tried. The second ignored the limit.
  cat >> old/announced.csv <<END
free,yes,$(($1 + 1))
limited,no,$1
END
}
