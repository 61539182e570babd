#!/bin/sh
# Runs long programs and the default limits through an optimized build. That has the hot loop as a
# caller gets it, with its counts in vectors.
set -e
cd "$(dirname "$0")/.."
folder=$(mktemp -d)
trap 'rm -r "$folder"' EXIT

stet build bench/suite/main.stet --quiet -o "$folder/suite"
stet build bench/main.stet --quiet -o "$folder/limits"
"$folder/suite" > "$folder/printed" 2> "$folder/times"
"$folder/limits" >> "$folder/printed"

# This leaves out the times.
sed -E 's/loads in [^,]*, and //; s/ (in|at) [0-9.]+ ns//' "$folder/printed" | diff test/built.txt -

# A search through 1,921 handlers would take some hundred times as long. A busy machine needs slack.
sed -nE 's/^dispatch among .* at ([0-9.]+) ns.*/\1/p' "$folder/printed" | awk '
  { ns[NR] = $1 }
  $1 > 10 * ns[1] { is_slow = 1 }
  END { if (NR != 3 || is_slow) { print "dispatch took", ns[1], ns[2], "and", ns[3]; exit 1 } }'
