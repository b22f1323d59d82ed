#!/bin/sh
# No proof covers the floats, so they have to match the plain curve at every level, on many panels.
# This makes its own builds, so that it runs optimized code, both with AVX-512 and without.
set -e
folder=$(mktemp -d)
trap 'rm -rf "$folder"' EXIT
for flag in "" --no-avx512; do
  stet build src/bench/main.stet $flag -o "$folder/bench"
  "$folder/bench" sweep
done
