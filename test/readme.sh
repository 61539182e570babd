#!/bin/sh
# Runs README.md's example of a profile being priced, which has to print the text below it.
set -e
cd "$(dirname "$0")/.."
mkdir -p tmp
folder=$(mktemp -d tmp/readme_XXXXXX)
trap 'rm -r "$folder"' EXIT

# Prints the section's block of this kind.
block() {
  sed -n '/^## Profiles and prices/,/^## The machine/p' README.md |
    sed -n "/^\`\`\`$1\$/,/^\`\`\`\$/p" | sed '1d;$d'
}

# Inside its own folder, the package has no scope.
block stet | sed 's|^import local/tagged|import tagged|' > "$folder/main.stet"
stet run "$folder/main.stet" > "$folder/printed"
block text | diff - "$folder/printed"
