# Notes

## Open questions about the spec
There are none.

## Rules that must always hold
1. Every page that includes the template, directly or through others, is listed once, at its shortest distance, even when templates include each other. No other page is listed.
2. Every printed chain consists of real links, and a tie goes to the lowest page number.
3. Skipping blocks and scanning everything give the same answer, with any amount of memory.
4. The links, the titles, the frontier and the earlier visits never have to fit in memory.
5. A bad line, a damaged index or a failing disk is reported, and never gives a wrong answer or a half-written file. A file that's made of parts of two indexes in the formats "ripple/3" and "ripple/4" is refused with exit code 1, unless skipping gives exactly the answer of one of them.
6. A refused command leaves every file as it was. It's refused if its links end within a line or have no link, or if its titles end within a line, have no entries or conflict.
7. An index replaces only an index or an empty file, and a list only a list or an empty file.
8. Titles never change whether a page is affected, its depth or its chain. A namespace's counts and list are exactly its pages among the full list.
9. No page is shown under another's title, and any name in a chain, given back to `search` as TEMPLATE or to `--chain`, finds that same page.
10. A short name gives exactly the counts, list and chains that the number of its page gives. Any other title that the index lacks is refused, with no answer or list.
11. A search that affects no pages says which page it searched.

## Other rules
### Links and titles
- A page number is 0 to 4,294,967,295, and a larger one is refused, in a file or as an argument, where it isn't taken for a title. Templates and other pages share one set of numbers.
- The two numbers of a link are decimal, with spaces or tabs between them. A `#` begins a comment, and blank lines are ignored, so a list of only those has no links.
- A link that's repeated counts once, and a page may include itself.
- The first bad line stops indexing, and is reported with its number, in preference to there being no links. A line of more than 4 MiB is a bad one.
- A last line with no newline is reported as that, whatever else it holds, unless it's too long. That includes one with only a comment or spaces.
- Lines of titles end as those of links do, and have the same limit of 4 MiB. A line of only blanks isn't empty, so it's bad. Their numbers are digits alone, and may have leading zeros. Spaces at either end of a title are part of it.
- The titles aren't opened if the links are refused. `--titles -` reads them from standard input, and is refused with exit code 2 if LINKS is `-` too.
- An index is the same file at any `--memory`, and of several conflicts the same one is reported.

### Names
- A short name finds the page titled `Template:` and then that name, in any namespace. An empty TEMPLATE is a short name too.
- A chain puts a colon before another page's short name whether or not that page is affected.
- An index without titles lacks every title, including `+44`.

### Answers
- Where a page includes several pages that are one step nearer to the template, its chain goes through the lowest of those, and so on at each step.
- The template itself isn't counted or listed, even if it includes itself through others. Its own chain is printed as "10 is the template".
- It isn't an error to search for a page that no link names, or to ask for its chain.
- The line "no other page includes…" comes after the answer, and before that of `--stats`. It has the title's own bytes. If that title is damaged, the search fails with no answer or list.
- `--scan-all` checks the titles once, and not at each depth. It reports damage in preference to a title that the index lacks, or its having none.
- `--stats` counts only blocks of links, each of which is up to 16,384 links to one template. In a "ripple/1" it's 2,048 links to any, and one that two jobs read counts twice.
- Counts and chains are printed only once the search has succeeded. A `--list` that goes to a pipe or to /dev/stdout is written as the search goes, so check the exit code. If the reader of any output leaves early, that's 141, with no message.

### Files and memory
- An output file is refused if it's an input, under any name or as standard input. That's reported before any other reason not to replace it.
- A file is a list only if its heading ends with LF alone, as `--list` writes it. An output file that isn't empty and can't be read stays, with exit code 3.
- An output file is looked at again when the work is done, so one that something else has written meanwhile is refused then.
- A search reports an index that won't open, and then a title that it lacks, before it looks at the list's file. But `--scan-all` looks at that file as soon as the index is open.
- /dev/stdout, /dev/stderr, /dev/fd/N and /proc/PID/fd/N name streams, which are never replaced, so what's behind them isn't looked at.
- An input file has changed if its size or time has. Renaming a new file over it, as `index` does, is safe. A pipe, or a standard input that's already partly read, isn't checked.
- Ctrl-C, SIGTERM or SIGHUP leaves the old output and no other file.
- `--memory` is at least 1K, and its units are powers of 1,024. Cores beyond four are used only if it has 32M for each, or 8M in a search with no list.

### Accepted limits
- An index that's deliberately forged, with good checksums and seals, can give any answer. It isn't checked for order, so it can also make skipping and scanning disagree.
- A huge search is slow in very little memory, since a level's time then grows faster than its size. Listing from a billion links took 34 s at 16M and 5 s at 256M.
- Titles that are deliberately made to share a hash still find their own pages, but a search for one of them reads them all.
- A file that something else writes between the last look at it and the end of the save is still replaced.
- A kill or a power cut may leave a hidden, unfinished file beside the output.
- A file that standard error is going to isn't protected. So `--list out 2> out` replaces out, and the line that says which page was searched is lost with it.
- A signal takes 10 s to end a search whose `--list /dev/stdout` goes to a stalled reader, and the runtime then prints two lines of its own.
- `--namespace` is slow on a search that's both wide and deep. Counting 20 million pages in 1,000 levels took 9 s with it, and 0.2 s without.
