#!/bin/sh
# README.md gives the rates of wrong readings that are measured, and its examples run as shown.
set -eu
folder=$(mktemp -d)
trap 'rm -rf "$folder"' EXIT

refuse() {
  echo "$1" >&2
  exit 1
}

# A rate belongs in a table, beside the code and the signal that it holds for.
if grep -v '^|' README.md | awk -v RS= '/[Ww]rong|misread/ { $1 = $1; print }' \
    | grep -oE '.{0,40}(one (in|for every) [0-9]|[0-9]%).{0,40}'; then
  refuse "README.md gives these rates outside a table"
fi

stet build bench/wrong.stet -o "$folder/wrong"
"$folder/wrong" > "$folder/measured"

# The rows with arrows are for either way up, and slow/way_up.sh checks those.
if awk -v RS= '/\| Wrong \|/ && !/→/' README.md | grep -v '^|-' | grep -vxFf "$folder/measured"; then
  refuse "README.md gives these rows, which weren't measured"
fi

if grep -vxFf README.md "$folder/measured"; then
  refuse "README.md leaves out these measurements"
fi

# Each example that's a whole program says what it prints. Here the package is just `polar`.
cp -R package.stet polar.stet src "$folder"
mkdir "$folder/examples"
awk -v to="$folder/examples" '
  /^```/ { file = /stet/ ? to "/line_" NR ".stet" : ""; next }
  file { sub("meters/polar", "polar"); print > file }
' README.md
cd "$folder"
for example in $(grep -l '^fn main' examples/*.stet); do
  stet build "$example" -o example
  printed=$(./example)
  grep -qF "// This prints $printed." "$example" || refuse "README.md's $example prints $printed"
  echo "$printed" >> printed
done

grep -qx '15723 lost, 143 wrong' printed || refuse "README.md doesn't show how to measure a code"

# The same program measures another code, with other sizes of list.
measure=$(grep -l '15723 lost' examples/*.stet)
expect_frame_counts() {
  sed -e 's/80, reading_bytes: 4, snr: 0.0/200, reading_bytes: 8, snr: -2.0/' \
    -e 's/Channel(snr: 0.0/Channel(snr: -3.0/' -e 's/1_000_000/100_000/' \
    -e "s/Decoder<8>/Decoder<$1>/" "$measure" > examples/frame.stet
  stet build examples/frame.stet -o example
  printed=$(./example)
  [ "$printed" = "$2" ] || refuse "with $1 paths, a frame's measurement is $printed"
}

expect_frame_counts 7 '7737 lost, 1 wrong'
expect_frame_counts 12 '5218 lost, 1 wrong'
