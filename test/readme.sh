#!/bin/sh
# Runs README.md's examples of a transfer and of its rows, and checks that each prints what
# README.md says it does.
set -eu

# Prints the first block in the language $2 under the heading $1.
block() {
  awk -v heading="## $1" -v start="\`\`\`$2" '
    $0 == heading { in_section = 1 }
    in_block && /^```/ { exit }
    in_block { print }
    in_section && $0 == start { in_block = 1 }
  ' README.md
}

mkdir -p tmp
trap 'rm -f tmp/readme.stet tmp/readme.out' EXIT
for heading in Transfers Rows; do
  block $heading stet | sed 's|local/cellfind|cellfind|' > tmp/readme.stet
  stet run tmp/readme.stet > tmp/readme.out
  block $heading text | diff - tmp/readme.out
done
