#!/bin/sh
# A command that can't print its answer says so, and exits with 3.
set -eu

if [ ! -c /dev/full ]; then
  echo "there's no /dev/full" > "$SKIP_FILE"
  exit 0
fi

echo '2 1' > links
for arguments in "index links index" "search index 1" "search index 1 --list /dev/stdout"; do
  code=0
  "$PROGRAM" $arguments > /dev/full 2> err || code=$?
  echo "$arguments: exit $code"
  [ "$code" = 3 ]
  [ "$(cat err)" = 'ripple: "standard output": the disk is full' ]
done
