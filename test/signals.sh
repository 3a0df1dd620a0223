#!/bin/sh
# A command that's stopped ends by its signal, and leaves the old index and no other file.
set -eu

mkdir work
echo '2 1' | "$PROGRAM" index - work/index > /dev/null
cp work/index before

# The pipe stays open, so the command is still reading when its unfinished file appears.
mkfifo links
"$PROGRAM" index - work/index < links 2> err &
command=$!
exec 3> links
echo '3 1' >&3
tries=0
while [ "$(ls -A work)" = index ]; do
  tries=$((tries + 1))
  [ "$tries" -lt 600 ]
  sleep 0.1
done

kill -TERM "$command"
code=0
wait "$command" || code=$?
[ "$code" = 143 ]
[ ! -s err ]
[ "$(ls -A work)" = index ]
cmp before work/index
