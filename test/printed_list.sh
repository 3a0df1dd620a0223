#!/bin/sh
# A list on standard output comes before the counts and chains, with titles or without. This is a
# script because a simulated machine has no /dev/stdout.
set -eu

printf '20 10\n21 10\n100 21\n100 20\n100 20\n0 100\n4294967295 0\n10 4294967295\n21 21\n' > links
{
  "$PROGRAM" index links index --titles - <<END
10	10	Template:Flag
20	10	Template:Paris
30	10	Template:Oak
100	0	Paris
0	0	France
102	0	Oak
END
  "$PROGRAM" search index Flag --list /dev/stdout --chain 4294967295 --chain Oak
  "$PROGRAM" index links index --memory 1K
  "$PROGRAM" search index 10 --list /dev/stdout --chain 0 --stats
} > printed 2> said

echo 'link blocks read: 6 of 30' | diff - said
diff - printed <<END
indexed 8 links and 6 titles
page	depth	via	title	via_title
20	1	10	Template:Paris	Template:Flag
21	1	10		Template:Flag
100	2	20	Paris	Template:Paris
0	3	100	France	Paris
4294967295	4	0		France
depth	pages
1	2
2	1
3	1
4	1
total	5
4294967295 -> France -> :Paris -> Template:Paris -> Template:Flag
:Oak isn't affected
indexed 8 links
page	depth	via
20	1	10
21	1	10
100	2	20
0	3	100
4294967295	4	0
depth	pages
1	2
2	1
3	1
4	1
total	5
0 -> 100 -> 20 -> 10
END
