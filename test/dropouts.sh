#!/bin/sh
# A Stet script isn't optimized, so this one would take minutes and time the wrong code.
set -eu
folder=$(mktemp -d)
trap 'rm -rf "$folder"' EXIT
stet build test/programs/dropouts.stet -o "$folder/dropouts"
"$folder/dropouts"
