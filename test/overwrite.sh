#!/bin/sh
# An output never replaces the file that the command is reading.
set -eu

printf '# a wiki\n2 1\n' > links
cp links before
code=0
"$PROGRAM" index - links < links || code=$?
cmp before links
[ "$code" = 2 ]
