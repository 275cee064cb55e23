#!/bin/sh
# Runs each whole program in README.md. It has to print what the comments beside its prints say.
set -e
package=$PWD
scratch=$(mktemp -d)
trap 'rm -rf "$scratch"' EXIT

stet new "$scratch/app" tool empty
cd "$scratch/app"
stet add "$package" ui/focus
awk '/^```/ { file = ($0 == "```stet") ? "../example" ++n : ""; next } file { print > file }' \
  "$package/README.md"
programs=$(grep -l '^fn main' ../example*)
for program in $programs; do
  cp "$program" src/main.stet
  stet run src/main.stet > ../printed
  sed -n 's|.*Console\.print(.*)  // ||p' "$program" | diff - ../printed
done
