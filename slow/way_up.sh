#!/bin/sh
# README.md's table for either way up has the lost and wrong readings that its benchmark measures.
# This takes over a minute, so the gate doesn't run it.
set -eu
folder=$(mktemp -d)
trap 'rm -rf "$folder"' EXIT
stet build bench/way_up.stet -o "$folder/way_up"
"$folder/way_up" > "$folder/table"

# Both become the bits, the paths, the signal, and the lost and then the wrong readings each way.
awk '{ print $1, $3, $4, $5, $8, $6, $9 }' "$folder/table" > "$folder/measured"
grep '^|.*→' README.md \
  | sed -e 's/only noise/-Infinity/' -e 's/ dB//' -e 's/[,+]//g' -e 's/→//g' \
  | awk -F'|' '{ $0 = $2 $3 $4 $6 $7; gsub(/ +/, " "); gsub(/^ | $/, ""); print }' > "$folder/given"
test -s "$folder/given"
if grep -vxFf "$folder/measured" "$folder/given"; then
  echo "README.md gives these rows, which weren't measured" >&2
  exit 1
fi
