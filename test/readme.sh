#!/bin/sh
# Runs each program in README.md, and checks that it prints the text that's shown after it.

set -eu

work=tmp/readme
rm -rf "$work"
mkdir -p "$work"

# Inside this folder, the package is imported as plain `knows`.
awk -v work="$work" '
  /^```stet$/ { count++; file = work "/example" count ".stet"; next }
  /^```text$/ { file = work "/example" count ".txt"; next }
  /^```/      { file = ""; next }
  file != ""  { sub(/^import games\/knows/, "import knows"); print > file }
' README.md

for program in "$work"/*.stet; do
  stet run "$program" > "$work/printed"
  diff "${program%.stet}.txt" "$work/printed"
done
