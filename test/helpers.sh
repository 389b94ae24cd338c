# What the scripts share. It doesn't begin with #!, so it isn't run as a test.

# Makes an export in old/ whose files have only their headers. A script adds its rows with >>.
new_export() {
  mkdir -p old
  echo member,joined_at,left_at > old/members.csv
  echo proposal,topic,closed_at,chain_limit,announced_at > old/proposals.csv
  echo at,member,proposal,choice > old/votes.csv
  echo at,member,scope,target,delegate > old/delegations.csv
  echo proposal,choice,votes > old/announced.csv
}

# Makes known.csv, with only its header.
new_incidents() {
  echo proposal,incident,detail > known.csv
}

# Takes an exit code, and then a command that has to end with it.
expect_exit() {
  wanted=$1
  shift
  code=0
  "$@" || code=$?
  if [ "$code" != "$wanted" ]; then
    echo "expected exit code $wanted, but got $code" >&2
    exit 1
  fi
}

# Takes the folders of two archives.
expect_same_csv_files() {
  for file in votes uncounted totals; do cmp "$1/$file.csv" "$2/$file.csv"; done
}
