# ripple

Finds every page that includes a template, directly or through others, in a list of links that's larger than memory. It counts those pages by depth, lists them, and shows a shortest inclusion chain for any of them.

## Running it
`stet build` writes the program to tmp/main. The links are lines of `PAGE TEMPLATE`, two page numbers each, as in demo/links.txt. They needn't be sorted. Index them once, and then search for any template:

    $ tmp/main index demo/links.txt tmp/demo.index
    indexed 9 links
    $ tmp/main search tmp/demo.index 10 --chain 101 --chain 102 --chain 103 --list tmp/pages.tsv
    depth	pages
    1	2
    2	3
    3	1
    total	6
    101 -> 30 -> 21 -> 10
    102 -> 20 -> 10
    103 isn't affected
    $ cat tmp/pages.tsv
    page	depth	via
    20	1	10
    21	1	10
    30	2	21
    100	2	20
    102	2	20
    101	3	30

In a chain, each page includes the next. `index - INDEX` reads the links from standard input.

| Option | What it does |
|-|-|
| `--chain PAGE` | Prints that page's chain. It can be repeated |
| `--list FILE` | Writes every affected page, by depth and then by number, with the next page of its chain |
| `--scan-all` | Reads every link block at every level. The default skips those that can't hold a link to the frontier |
| `--stats` | Says on standard error how many link blocks were read, out of what a scan reads |
| `--memory SIZE` | Sets about how much either command sorts in, which is 256M by default. It uses less if more wouldn't be faster |

What doesn't fit goes to `$TMPDIR`, or /tmp, so point that at a real disk, with room for about 8 bytes a link. An index takes 2 or 3 bytes a link when most templates have dozens of links, and up to 16 when each has one. An index from an earlier version still works, but a new one is searched several times faster.

`--memory` isn't a hard limit. On four cores the running jobs need about 25 MB for counts, and 55 MB for a list or an index, however small it is. The program also keeps about 16 bytes for each 256 links that it's sorting on disk, and the text that it prints.

The exit code is 1 for a bad line or a damaged index, 2 for a bad command line, and 3 if a file can't be read or written.

## How it works
The index has the links in order of their templates, in blocks of gaps between pages (src/blocks.stet, src/index.stet). Each level of a search takes three steps, on all cores:
1. It merges the sorted frontier with the index, skipping the blocks of other templates (src/links.stet).
2. It sorts the pages that those links come from, first into windows of 262,144 page numbers (src/following.stet), and then within each window. The sort keeps each page's lowest visit, which removes duplicates and settles ties at once.
3. It subtracts each window's earlier visits, which are a sorted list, or a bitmap once that's about as small (src/windows.stet). What's left is the next frontier.

The frontier's blocks, the pages being sorted and the earlier visits all go to disk when memory is full (src/scratch.stet).

These times are from four cores, with the files in the system's cache, on a shared machine where they vary by a third or more. bench/time.py makes the first four rows. Its encyclopedia has 196 million links among 20 million pages, and its 38 templates affect from 33 pages to all of them.

| | At 256M | At 32M |
|-|-|-|
| Index it | 1.8 s, 57 MB | 1.9 s, 57 MB |
| Count for all 38 | 4.9 s | 5.5 s |
| List for all 38, with three chains | 11 s | 13 s |
| Peak memory, to count and to list | 114 and 142 MB | 35 and 62 MB |
| Count all 20 million pages | 0.31 s | 0.33 s |
| List them | 0.59 s | 0.65 s |
| Index five times the links | 12 s, 136 MB | 27 s, 117 MB |
| Count their 100 million pages | 1.9 s, 147 MB | 2.1 s, 50 MB |

The template that affects 33 pages takes 4 ms, and reads 1 block where a scan reads 1,132,622. A line of a million templates, each including the last, takes about 4 s.

## What's proved, and what's tested
Three steps are **proved**, each for sorted data that's in memory:
- Where a few visits are sorted by comparing them, removing duplicates leaves one for each page, which is the one with the lowest page that it was reached through.
- Subtracting a list of earlier visits from those keeps exactly the pages that aren't in the list. Adding them to the list is only tested.
- Given the last template of each section of the index, the sections that are chosen to be skipped all end before the template that's wanted.

The rest is **only tested**. That includes the merge with the links, and the tables and bitmaps that sort and subtract a window with many visits, which do most of a large search. It also includes the index's sort, the files, the parser and the printing. So the rules in NOTES.md are tested as wholes, and not proved.
- Depths, ties and chains are compared with a plain model, with and without skipping, on generated links in both index formats, and on every wiki of three pages. Tiny blocks and jobs put those searches on disk.
- The fast parser, sort and printer are each compared with a plain one, and an index has the same bytes however its work is divided.
- The built program is compared with an in-memory search, on two wikis of a million links with `--memory 16K`, and on one that's 50,000 levels deep. Its peak memory was measured by hand.
- An index or a list is the old file or the new one after a simulated kill, power cut or disk failure.

Checksums are **checked at run time**, on each block and each temporary file as it's read. So a search doesn't notice damage in a block that it skips, and `--scan-all` checks the whole index.
