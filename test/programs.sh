#!/bin/sh
# Builds and runs each program in test/programs/. A Stet script isn't optimized, so as scripts these
# would take minutes and time the wrong code.
set -eu
folder=$(mktemp -d)
trap 'rm -rf "$folder"' EXIT
status=0
for program in test/programs/*.stet; do
  echo "$program"
  if ! { stet build "$program" -o "$folder/program" && "$folder/program"; }; then
    echo "$program failed" >&2
    status=1
  fi
done

exit $status
