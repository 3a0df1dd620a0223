#!/bin/sh
# Runs README.md's example, and expects what it shows.
set -eu

project=$(dirname "$0")/..
mkdir tmp
cp -R "$project/demo" demo
ln -s "$PROGRAM" tmp/main

sed -n 's/^    //p' "$project/README.md" > expected
grep -q '^\$ tmp/main search' expected
sed -n 's/^\$ //p' expected | while read -r command; do
  echo "\$ $command"
  sh -c "$command"
done > printed
diff expected printed
