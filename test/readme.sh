#!/bin/sh
# Runs each of README.md's examples, which has to print the text below it.
set -e
cd "$(dirname "$0")/.."
mkdir -p tmp
folder=$(mktemp -d tmp/readme_XXXXXX)
trap 'rm -r "$folder"' EXIT

# Prints the block of this kind that has this number, counting from 1.
block() {
  awk -v fence="\`\`\`$1" -v number="$2" '
    /^```/ { is_wanted = $0 == fence && ++seen == number; next }
    is_wanted' README.md
}

examples=$(grep -c '^```stet$' README.md)
for number in $(seq "$examples"); do
  # Inside its own folder, the package has no scope.
  block stet "$number" | sed 's|^import local/tagged|import tagged|' > "$folder/main.stet"
  stet run "$folder/main.stet" > "$folder/printed"
  block text "$number" | diff - "$folder/printed"
done
