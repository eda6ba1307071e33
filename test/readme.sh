#!/bin/sh
# Runs README.md's example of a transfer, and checks that it prints what README.md says it does.
set -eu

# Prints the first block in this language under "Transfers".
block() {
  awk -v start="\`\`\`$1" '
    /^## Transfers/ { in_section = 1 }
    in_block && /^```/ { exit }
    in_block { print }
    in_section && $0 == start { in_block = 1 }
  ' README.md
}

mkdir -p tmp
trap 'rm -f tmp/readme.stet tmp/readme.out' EXIT
block stet | sed 's|local/cellfind|cellfind|' > tmp/readme.stet
stet run tmp/readme.stet > tmp/readme.out
block text | diff - tmp/readme.out
