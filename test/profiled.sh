#!/bin/sh
# Profiles the long benchmarks in an optimized build, up to the default limits. They have to print
# what built.sh expects of ordinary runs.
set -e
cd "$(dirname "$0")/.."
folder=$(mktemp -d)
trap 'wait; rm -r "$folder"' EXIT

stet build bench/suite/main.stet --quiet -o "$folder/suite"
stet build bench/main.stet --quiet -o "$folder/limits"
"$folder/limits" --profiled > "$folder/limits_printed" &
limits=$!

long="branches sort list hash boxes mixed"
"$folder/suite" $long > /dev/null 2> "$folder/ordinary_times"
"$folder/suite" --profiled $long > "$folder/printed" 2> "$folder/profiled_times"
wait $limits

# This leaves out the short runs, and the times.
grep -vE '^short:|: runs ' test/built.txt > "$folder/expected"
echo "1024000 rows, 2048 pairs, up to line 1028096" >> "$folder/expected"
cat "$folder/printed" "$folder/limits_printed" | sed -E 's/ at [0-9.]+ ns//' | diff "$folder/expected" -

# They take three or four times as long, and may take five. A busy machine needs slack.
awk '
  NR == FNR { ordinary += $2; next }
  { profiled += $2 }
  END { if (!ordinary || profiled > 10 * ordinary) { print profiled, "ms for", ordinary; exit 1 } }
' "$folder/ordinary_times" "$folder/profiled_times"
