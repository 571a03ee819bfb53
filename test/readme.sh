#!/bin/sh
# Each example in README.md runs, and prints what the comments beside its prints say.
set -e
rm -rf tmp/readme
mkdir -p tmp/readme
sed 's|local/compactor|compactor|' README.md | awk '
  /^```$/ { file = "" }
  file { print > file }
  /^```stet$/ { file = "tmp/readme/example_" ++count ".stet" }'

for example in tmp/readme/*.stet; do
  sed -n 's|.*Console\.print(.*  // ||p' "$example" > tmp/readme/shown
  stet run "$example" > tmp/readme/printed
  grep -Fxf tmp/readme/shown tmp/readme/printed | diff tmp/readme/shown -
done

# One of them has to show the way out of a refusal.
cat tmp/readme/*.stet | grep -q 'catch OutOfMemory'
