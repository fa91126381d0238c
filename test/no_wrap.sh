#!/bin/sh
# The decoder's vector code uses wrapping operators on sums that always fit. This runs its tests on
# a copy that has checked operators in their place, so that a sum which doesn't fit panics.
set -eu
copy=$(mktemp -d)
trap 'rm -rf "$copy"' EXIT
cp -R package.stet polar.stet src "$copy"
cd "$copy"
for name in min_sum greedy ranking byte octets paths; do
  sed -E -e 's/ ([-+*])% / \1 /g' -e 's/\.wrap\(belief\.abs\(\)\)/(belief.abs())/' \
    -e '/^must not panic/d' "src/$name.stet" > checked
  mv checked "src/$name.stet"
done

stet test src/greedy.stet
stet test src/paths.stet
