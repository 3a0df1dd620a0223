# ripple

Finds every page that includes a template, directly or through others, in a list of links that's larger than memory. It counts those pages by depth, lists them, and shows a shortest inclusion chain for any of them.

## Running it
`stet build` writes the program to tmp/main. The links are lines of `PAGE TEMPLATE`, two page numbers each, as in demo/links.txt. They needn't be sorted. Index them once, and then search for any template:

    $ tmp/main index demo/links.txt tmp/demo.index
    indexed 9 links
    $ tmp/main search tmp/demo.index 10 --chain 101 --chain 102 --chain 103 --list tmp/pages.tsv
    depth	pages
    1	2
    2	3
    3	1
    total	6
    101 -> 30 -> 21 -> 10
    102 -> 20 -> 10
    103 isn't affected
    $ cat tmp/pages.tsv
    page	depth	via
    20	1	10
    21	1	10
    30	2	21
    100	2	20
    102	2	20
    101	3	30

In a chain, each page includes the next. `index - INDEX` reads the links from standard input.

| Option | What it does |
|-|-|
| `--chain PAGE` | Prints that page's chain. It can be repeated |
| `--list FILE` | Writes every affected page, by depth and then by number, with the next page of its chain |
| `--scan-all` | Reads every link block at every level. The default skips those that can't hold a link to the frontier |
| `--stats` | Says on standard error how many link blocks were read, out of what a scan reads |
| `--memory SIZE` | Sets the sort buffer of either command, which is 256M by default |

What doesn't fit in the buffer goes to `$TMPDIR`, or /tmp, so point that at a real disk, with room for about twice the index. An index takes 8 bytes a link. Besides the buffer, the program needs about 20 MB, 4 bytes for each 16 KB block on disk, and the text that it prints.

The exit code is 1 for a bad line or a damaged index, 2 for a bad command line, and 3 if a file can't be read or written.

## How it works
Links, frontiers and earlier visits are all sorted runs of 64-bit pairs, in blocks on disk (src/runs.stet). Each level merges the frontier with the links, sorts the pages that it reached, and subtracts the earlier visits (src/search.stet). The sort keeps each page's lowest pair, which removes duplicates and settles ties at once.

These times are from four cores, with the index in the system's file cache. The searches reach every page, in about ten levels.

| Links | Pages | Index | Search | With `--scan-all` | Peak memory |
|-|-|-|-|-|-|
| 100 million | 10 million | 4 to 5 s | 4.4 s | 6.2 s | 280 MB |
| 1 billion | 100 million | 116 s, from a pipe | 50 s, with `--list` | 75 s, with `--list` and `--memory 32M` | 280 MB, and 46 MB with 32M |

In the first of those, a template that affects 19 pages takes under 10 ms, and reads 20 blocks where a scan reads 95,196. A line of a million templates, each including the last, takes about 45 s.

## What's proved, and what's tested
Four steps are **proved**, each for sorted pairs that are in memory:
- Merging a piece of the frontier with a block of links finds every link to those pages, and makes up none.
- Subtracting a block of earlier visits keeps exactly the pages that aren't in it, of those that it has got through.
- Removing duplicates leaves one pair for each page, which is the one with the lowest page that it was reached through.
- Given the last key of each block, the blocks that are chosen to be skipped all end before the page that's wanted.

The rest is **only tested**: the sort, carrying those steps from block to block, the files, the parser and the printing. So the rules in NOTES.md are tested as wholes, and not proved.
- Depths, ties and chains are compared with a plain model, with and without skipping, on generated links and on every wiki of three pages. Tiny blocks and buffers put those searches on disk.
- The built program is compared with an in-memory search, on a million links with a 16K buffer, and on a wiki that's 50,000 levels deep. Its peak memory was measured by hand.
- An index or a list is the old file or the new one after a simulated kill, power cut or disk failure.

Checksums are **checked at run time**, on each block as it's read. So a search doesn't notice damage in a block that it skips, and `--scan-all` checks the whole index.
