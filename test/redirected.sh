#!/bin/sh
# A command never replaces the file that its standard output is going to, which would lose that.
set -eu

project=$(dirname "$0")/..
cp "$project/demo/links.txt" "$project/demo/titles.txt" .
"$PROGRAM" index links.txt index --titles titles.txt > /dev/null
"$PROGRAM" search index 20 --list list > /dev/null
: > empty
failures=0

# Runs the command with its standard output going to `file`, and with each of that file's names in
# turn as $out. The file begins empty, as what the command may replace, or as anything else.
check() {
  for out in file ./file "$PWD/file" hard soft; do
    for start in "empty >" "empty >>" "$1 >>" "$1 1<>" "titles.txt >>"; do
      rm -f file hard soft
      cp "${start% *}" file
      ln file hard
      ln -s file soft
      code=0
      eval "$2 ${start#* } file" 2> err || code=$?
      if [ "$code" != 2 ] || ! cmp -s "${start% *}" file || ! [ "$out" -ef file ] ||
        [ "$(cat err)" != "ripple: won't replace $out, which standard output is going to" ]; then
        echo "not refused, with out=$out and $start: $2"
        failures=$((failures + 1))
      fi
    done
  done

  # Another file gets all that's printed, even if it has no name.
  out=other
  cp "$1" other
  eval "$2" | cat > piped
  eval "$2" > file
  [ -s file ]
  cmp piped file
  { rm file; eval "$2"; } > file
}

check list '"$PROGRAM" search index Flag --chain Paris --list "$out"'
check index '"$PROGRAM" index links.txt "$out"'
check index '"$PROGRAM" index - "$out" --titles titles.txt < links.txt'

# An input is reported as that first.
cp index file
"$PROGRAM" search file 10 --list file >> file 2> err || true
[ "$(cat err)" = "ripple: file is both the input and the output" ]
cmp index file

echo "$failures weren't refused"
[ "$failures" = 0 ]
