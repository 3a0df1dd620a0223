#!/bin/sh
# A command never replaces the file that its standard output is going to, which would lose that.
set -eu

project=$(dirname "$0")/..
"$PROGRAM" index "$project/demo/links.txt" index --titles "$project/demo/titles.txt" > /dev/null

code=0
"$PROGRAM" search index Flag --chain Paris --list out > out 2> err || code=$?
echo "exit $code"
[ "$code" = 2 ]
[ ! -s out ]
[ "$(cat err)" = "ripple: won't replace out, which standard output is going to" ]
