# Notes

## Open questions about the spec
There are none.

## Rules that must always hold
1. Every page that includes the template, directly or through others, is listed, and no other page is.
2. Each affected page is listed once, at its shortest distance, even when templates include each other.
3. Every printed chain consists of real links, and a tie goes to the lowest page number.
4. Skipping blocks and scanning everything give the same answer, with any amount of memory.
5. The links, the titles, the frontier and the earlier visits never have to fit in memory.
6. A bad line, a damaged index or a failing disk is reported. It never gives a wrong answer or a half-written file.
7. A list that ends within a line, or has no links, never replaces an index. Nor do titles that end within a line, have no entries or conflict.
8. No answer is put together from two different indexes in the formats "ripple/3" and "ripple/4". A file that's made of parts of both is refused with exit code 1, unless skipping gives exactly the answer of one of them.
9. No page is shown under another's title, and any name in a chain, given back to `search` as TEMPLATE or to `--chain`, finds that same page.
10. Titles never change whether a page is affected, its depth or its chain.
11. A namespace's counts and list are exactly its pages among the full list.
12. A title that the index lacks is refused, unless it's TEMPLATE and is short for one that the index has. No answer or list is then written.
13. A short name gives exactly the counts, list and chains that the number of its page gives.
14. An index replaces only an index or an empty file, and a list only a list or an empty file.
15. A refused command leaves every file as it was.
16. A search that affects no pages says which page it searched.

## Other rules
- Where a page includes several pages that are one step nearer to the template, its chain goes through the lowest of those, and so on at each step.
- A page number is 0 to 4,294,967,295, and a larger one is refused. Templates and other pages share one set of numbers.
- The template itself isn't counted or listed, even if it includes itself through others.
- The two numbers of a link are decimal, with spaces or tabs between them. A `#` begins a comment, and blank lines are ignored.
- Every line ends with LF or CR LF, even a last one that has only a comment or spaces. One that doesn't is reported as lacking a newline, whatever else it holds, unless it's too long.
- A CR that isn't directly before an LF makes its line bad, even in a comment.
- The first bad line stops indexing, and is reported with its number. A line of more than 4 MiB is a bad one.
- A list of only comments and blank lines has no links. A bad line is reported in preference to that. An empty index that an earlier version wrote still opens.
- A link that's repeated counts once, and a page may include itself.
- Lines of titles end as those of links do, and have the same limit of 4 MiB. A line of only blanks isn't empty, so it's bad. Their numbers are digits alone, and may have leading zeros. Spaces at either end of a title are part of it.
- The titles aren't opened if the links are refused. `--titles -` reads them from standard input, and is refused with exit code 2 if LINKS is `-` too.
- Of several conflicts, the same one is reported at any `--memory`.
- TEMPLATE is a short name unless it's all digits, or begins with a colon or `Template:`. It means the page titled `Template:` and then that name, in any namespace, or else the page with just that title. An empty TEMPLATE is a short name too. `--chain` takes no short names.
- A chain puts a colon before a title that's also the short name of a page in the index, as in `:Paris` when there's a `Template:Paris`, whether or not that page is affected. A list doesn't.
- An argument of only digits that's too large for a page is refused, and isn't taken for a title. An index without titles lacks every title, including `+44`.
- `--scan-all` also checks all the titles, once. It reports damage in preference to a title that the index lacks, or its having none. `--stats` counts only link blocks.
- A template that no link names affects no pages, which isn't an error. Nor is asking for the chain of a page that isn't affected.
- The line "no other page includes…" comes after the answer, and before that of `--stats`. It has the title's own bytes. If that title is damaged, the search fails with no answer or list.
- The chain of the template itself is printed as "10 is the template".
- `--memory` is at least 1K, and its units are powers of 1,024. Cores beyond four are used only if it has 32M for each, or 8M in a search with no list.
- An index is the same file at any `--memory`. Its format is "ripple/4" if it has titles, and otherwise "ripple/3". One in an earlier format, "ripple/1" or "ripple/2", is still searched but is never written.
- For `--stats`, a block is up to 16,384 links to one template. In the first format it's 2,048 links to any, and one that two jobs read counts twice.
- An output file is refused if it's an input, under any name or as standard input. That's reported before any other reason not to replace it.
- A file is a list only if its heading ends with LF alone, as `--list` writes it. An output file that isn't empty and can't be read stays, with exit code 3.
- An output file is looked at again when the work is done, so one that something else has written meanwhile is refused then.
- A search reports an index that won't open, or a title that it lacks, before it looks at the list's file. But `--scan-all` looks at that file before it checks the index.
- /dev/stdout, /dev/stderr, /dev/fd/N and /proc/PID/fd/N name streams, which are never replaced, so what's behind them isn't looked at.
- A command fails with exit code 3 if an input file's size or time changes while it's being read. Renaming a new file over it, as `index` does, is safe. A pipe, or a standard input that's already partly read, isn't checked.
- Counts and chains are printed only once the search has succeeded. A `--list` that goes to a pipe or to /dev/stdout is written as the search goes, so check the exit code. If the reader of any output leaves early, that's 141, with no message.
- Ctrl-C, SIGTERM or SIGHUP leaves the old output and no other file.

These limits are accepted:
- An index that's deliberately forged, with good checksums and seals, can give any answer. It isn't checked for order, so it can also make skipping and scanning disagree.
- A huge search is slow in very little memory, since a level's time then grows faster than its size. Listing from a billion links took 34 s at 16M and 5 s at 256M.
- Titles that are deliberately made to share a hash still find their own pages, but a search for one of them reads them all.
- A file that something else writes between that last look and the end of the save is still replaced.
- A kill or a power cut may leave a hidden, unfinished file beside the output.
- A file that standard error is going to isn't protected. So `--list out 2> out` replaces out, and the line that says which page was searched is lost with it.
- A signal takes 10 s to end a search whose `--list /dev/stdout` goes to a stalled reader, and the runtime then prints two lines of its own.
- `--namespace` is slow on a search that's both wide and deep. Counting 20 million pages in 1,000 levels took 9 s with it, and 0.2 s without.
