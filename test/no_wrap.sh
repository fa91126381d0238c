#!/bin/sh
# The decoder's vector code uses wrapping operators on sums that always fit. This runs the package's
# tests on a copy that has checked operators in their place, so that a sum which doesn't fit panics.
set -eu
copy=$(mktemp -d)
trap 'rm -rf "$copy"' EXIT
cp -R package.stet polar.stet src "$copy"
cd "$copy"
for file in src/*.stet; do
  sed -E -e 's/ ([-+*])%( |$)/ \1\2/g' -e 's/\.wrap\(belief\.abs\(\)\)/(belief.abs())/' \
    -e '/^must not panic/d' "$file" > checked
  mv checked "$file"
done

# A sum that's written in another way mustn't slip through unchecked.
if grep -nE '^[^/]*([-+*]%|wrap\(.*abs\(\))' src/*.stet; then
  echo "these sums still wrap" >&2
  exit 1
fi

stet test --thorough
