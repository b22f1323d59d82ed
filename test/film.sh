#!/bin/sh
# The digest pins every pixel and setting of the 4K film. This makes its own builds, so that it runs
# optimized code, both with AVX-512 and without.
set -e
folder=$(mktemp -d)
trap 'rm -rf "$folder"' EXIT
for flag in "" --no-avx512; do
  stet build src/bench/main.stet $flag -o "$folder/bench"
  report=$("$folder/bench" film)
  echo "$report"
  echo "$report" | grep -qx 'digest: c2e57049f9de6e0f'
done
