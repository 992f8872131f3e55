#!/bin/sh
# Runs each program in README.md, and compares what it prints with the block of text that follows.
set -e
rm -rf tmp/readme
mkdir -p tmp/readme
cd tmp/readme

# Inside its own folder, the package is imported without a scope.
sed 's|^import local/fixed|import fixed|' ../../README.md | awk '
  /^```stet$/ { file = "example" ++count ".stet"; next }
  /^```text$/ { file = "example" count ".txt"; next }
  /^```/      { file = "" }
  file        { print > file }
'

for program in example*.stet; do
  stet run "$program" > printed.txt
  diff "${program%.stet}.txt" printed.txt
done
