#!/bin/sh
# README.md gives the rates of wrong readings that are measured, and its examples run as shown.
set -eu
folder=$(mktemp -d)
trap 'rm -rf "$folder"' EXIT

refuse() {
  echo "$1" >&2
  exit 1
}

stet build bench/wrong.stet -o "$folder/wrong"
"$folder/wrong" > "$folder/measured"
if grep -vxFf README.md "$folder/measured"; then
  refuse "README.md leaves out these measurements"
fi

# Each example that's a whole program says what it prints. Here the package is just `polar`.
cp -R package.stet polar.stet src "$folder"
mkdir "$folder/examples"
awk -v to="$folder/examples" '
  /^```/ { file = /stet/ ? to "/line_" NR ".stet" : ""; next }
  file { sub("meters/polar", "polar"); print > file }
' README.md
cd "$folder"
for example in $(grep -l '^fn main' examples/*.stet); do
  stet build "$example" -o example
  printed=$(./example)
  grep -qF "// This prints $printed." "$example" || refuse "README.md's $example prints $printed"
  echo "$printed" >> printed
done

grep -qx '15723 lost, 143 wrong' printed || refuse "README.md doesn't show how to measure a code"
