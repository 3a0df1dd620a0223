#!/bin/sh
# An output never replaces the file that the command is reading, or a file of another kind, however
# either is reached.
set -eu

printf '# a wiki\n2 1\n' > links
printf '1\t0\tRome\n' > titles
"$PROGRAM" index links index > /dev/null
failures=0

# Runs the command with `in` as a copy of the file, and with each of its names in turn as $out.
check() {
  for out in in ./in hard soft; do
    rm -f in hard soft
    cp "$1" in
    ln in hard
    ln -s in soft
    code=0
    eval "$2" > /dev/null 2> err || code=$?
    if ! cmp -s "$1" "$out" || [ "$code" != 2 ] ||
      [ "$(cat err)" != "ripple: $out is both the input and the output" ]; then
      echo "not refused, with out=$out: $2"
      failures=$((failures + 1))
    fi
  done

  # A copy isn't the input. It's refused too, but for what it holds.
  cp "$1" in
  cp "$1" other
  ln -sf other to-other
  for out in other to-other; do
    code=0
    eval "$2" > printed 2> err || code=$?
    [ "$code" = 2 ]
    [ ! -s printed ]
    grep -q "^ripple: won't replace $out, " err
    cmp "$1" other
  done

  # An empty file is replaced, and so is what the command itself wrote.
  for out in other to-other; do
    : > other
    eval "$2" > /dev/null
    [ -s other ]
    eval "$2" > /dev/null
  done

  cmp "$1" in
}

check links '"$PROGRAM" index in $out'
check links '"$PROGRAM" index soft $out'
check links '"$PROGRAM" index /dev/stdin $out < in'
check links '"$PROGRAM" index - $out < in'
check links '"$PROGRAM" index - $out <> in'
check links '{ read -r heading; "$PROGRAM" index - $out; } < in'
check titles '"$PROGRAM" index links $out --titles in'
check titles '"$PROGRAM" index links $out --titles - < in'
check titles '"$PROGRAM" index links $out --titles /dev/stdin < in'
check index '"$PROGRAM" search in 1 --list $out'
check index '"$PROGRAM" search soft 1 --list $out'
check index '"$PROGRAM" search /dev/stdin 1 --list $out < in'
[ "$failures" = 0 ]
