#!/bin/sh
# The example in README.md has to print just what's shown below it.
set -eu

block() { sed -n "/^\`\`\`$1\$/,/^\`\`\`\$/p" README.md | sed '1d;$d'; }

mkdir -p tmp
block stet | sed 's|me/vclock|vclock|' > tmp/readme.stet
block text > tmp/readme.expected
stet build tmp/readme.stet --dev -o tmp/readme
tmp/readme | diff tmp/readme.expected -
