#!/bin/sh
# Runs README.md's examples of a priced profile and a trial handler, which have to print the text
# below them.
set -e
cd "$(dirname "$0")/.."
mkdir -p tmp
folder=$(mktemp -d tmp/readme_XXXXXX)
trap 'rm -r "$folder"' EXIT

# Prints a section's block of this kind.
block() {
  sed -n "/^## $1/,/^## /p" README.md | sed -n "/^\`\`\`$2\$/,/^\`\`\`\$/p" | sed '1d;$d'
}

for section in "Profiles and prices" "Trying a handler"; do
  # Inside its own folder, the package has no scope.
  block "$section" stet | sed 's|^import local/tagged|import tagged|' > "$folder/main.stet"
  stet run "$folder/main.stet" > "$folder/printed"
  block "$section" text | diff - "$folder/printed"
done
