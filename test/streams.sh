#!/bin/sh
# A list that's sent to a stream, a pipe or a device replaces nothing, so it's never refused.
set -eu

echo '2 1' | "$PROGRAM" index - index > /dev/null
"$PROGRAM" search index 1 --list list > counts
echo 'an earlier line' > earlier

for name in /dev/stdout /dev//stdout /dev/fd/1 /proc/self/fd/1; do
  "$PROGRAM" search index 1 --list $name > out
  cat list counts | cmp - out
  "$PROGRAM" search index 1 --list $name | cmp - out
  cp earlier out
  "$PROGRAM" search index 1 --list $name >> out
  cat earlier list counts | cmp - out
done

cp earlier out
"$PROGRAM" search index 1 --list /dev/stderr >> out 2>&1
cat earlier list counts | cmp - out

"$PROGRAM" search index 1 --list /dev/fd/3 3> out | cmp - counts
cmp list out

mkfifo pipe
cat pipe > out &
"$PROGRAM" search index 1 --list pipe | cmp - counts
wait $!
cmp list out

"$PROGRAM" search index 1 --list /dev/null > /dev/null
echo '2 1' | "$PROGRAM" index - /dev/null > /dev/null
