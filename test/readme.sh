#!/bin/sh
# Runs each program in README.md as a user would, and checks that it prints what's shown below it.
set -eu

package=$(pwd)
project=$(mktemp -d)
trap 'rm -rf "$project"' EXIT
cd "$project"
stet new . tool empty > report 2>&1
stet add "$package" you/patricia > report 2>&1

# The nth block of Stet goes in n.code, and the block of text after it in n.shown.
awk '
  /^```stet$/ { file = ++count ".code"; next }
  /^```text$/ { file = count ".shown"; next }
  /^```$/ { file = ""; next }
  file != "" { print > file }
' "$package/README.md"

programs=$(grep -l '^fn main' ./*.code)
for code in $programs; do
  cp "$code" src/main.stet
  stet run src/main.stet > printed
  diff "${code%.code}.shown" printed
done
