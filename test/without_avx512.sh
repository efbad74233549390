#!/bin/sh
# A processor with AVX-512 never runs the AVX2 versions of the vector code, so this tries those.
set -e
folder=$(mktemp -d)
trap 'rm -rf "$folder"' EXIT
stet build test/real_vectors.stet --no-avx512 -o "$folder/real_vectors"
"$folder/real_vectors"
