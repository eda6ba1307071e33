#!/bin/sh
# Runs every example in README.md, and checks that it prints the text block that follows it.
set -eu

# Prints the first block in the language $2, counting from the start of example number $1.
block() {
  awk -v example="$1" -v start="\`\`\`$2" '
    in_block && /^```/ { exit }
    in_block { print }
    $0 == "```stet" { seen += 1 }
    seen == example && $0 == start { in_block = 1 }
  ' README.md
}

count=$(grep -c '^```stet$' README.md)
mkdir -p tmp
trap 'rm -f tmp/readme.stet tmp/readme.out' EXIT
for example in $(seq "$count"); do
  # Inside its own folder, the package is imported without a scope.
  block "$example" stet | sed 's|local/cellfind|cellfind|' > tmp/readme.stet
  stet run tmp/readme.stet > tmp/readme.out
  block "$example" text | diff - tmp/readme.out
done
