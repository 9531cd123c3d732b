#!/bin/sh
# People copy the README's programs. So each has to print what the README says, and give every pane
# a minimum height.
set -eu

folder=tmp/readme
rm -rf "$folder"
mkdir -p "$folder"

# The block after a program is its output. Inside the package, it's imported by its own name.
awk -v folder="$folder" '
  /^```stet$/ { count++; file = folder "/example_" count ".stet"; next }
  /^```$/ { file = file ? "" : folder "/example_" count ".txt"; next }
  file { sub(/^import ui\//, "import "); print > file }
' README.md

for program in "$folder"/*.stet; do
  stet run "$program" | diff "${program%.stet}.txt" -

  if tr '\n' ' ' < "$program" | grep -o 'Needs {[^}]*}' | grep -v min_height; then
    echo "$program: those panes have no minimum height"
    exit 1
  fi
done
