# Reviews

## 2027-01-09, at 7e1514c
**No bug was found.**

What was tried, on the built program:
- **Answers.** 75,000 searches of 9,400 small wikis, and 1,280 of wikis with up to 300,000 pages, gave the counts, lists and chains of an independent model. They varied the memory, `--scan-all`, namespaces, pipes and repeated lines, and had cycles, ties and page numbers at the edges of windows and of 32 bits. Titles looked like options, numbers, paths and each other's short names, or had odd Unicode. "ripple/1" indexes gave the same answers as new ones. "ripple/2" wasn't tried.
- **Lines.** Lines just under, at and over 4 MiB, with each ending, were accepted or refused with the right number, as links and titles, from files and pipes.
- **Damage.** Of 6,000 indexes that were cut, spliced, partly zeroed or had a bit flipped, a scan refused every one. Skipping refused each or gave the right answer.
- **Files.** An index that was rewritten or cut during a search was reported, and one that was renamed over or deleted still answered. Symbolic and hard links, named pipes, piping the program into itself, two writers at once, a cap on file size and 60 signals at random times lost nothing and left no stray file.
- **Size.** Long lines of templates, stars, dense wikis and millions of repeats or conflicts each took under 10 s. A tree of 300 million scattered pages took 34 s to index and 25 s to count, in at most 65 MB at `--memory 16M`.

### For the owner to decide
These are all as the tickets, README.md or NOTES.md say, but each could hurt a user. The worst is first.
1. **A list that's cut just after a newline replaces a good index.** `head -4 demo/links.txt | ripple index - INDEX` succeeds, and template 10 then affects 3 pages in place of 6. So an export that dies between lines makes an edit look safer than it is. Titles have the same gap: with only the first four lines of demo/titles.txt, `--namespace 0` counts 0 in place of 3.
2. **A search can be for another page than the one that was meant, and its counts don't say which.** On the demo, `search INDEX Paris` finds no `Template:Paris`, takes the article, and prints `total 0` with exit code 0. That looks like an unused template, which NOTES.md's rule 12 is there to prevent. It also happens if the template is `Vorlage:Paris`. Likewise `search INDEX 404` answers for page 404 when there's a `Template:404`, and prints `total 0` if there's no such page.
3. **`cat links | ripple index - links` replaces the links with their index,** with exit code 0. No command gets them back.

Also noticed: if `--list /dev/stdout` goes to a reader that has stalled, one Ctrl-C or SIGTERM takes 10 s to end the search, and prints two lines from the runtime.

## 2027-01-09, a second review, at ae1e311
**No bug was found.** One figure in README.md is too low (5, below).

What was tried, on the built program, where the first review didn't look:
- **"ripple/2", and cores.** 300 wikis of up to 100,000 pages were indexed by this version and by fde17e0, which writes "ripple/2". 4,800 searches of them gave an independent model's counts, lists and chains, with and without `--scan-all`, set to use 1 to 64 cores, at `--memory` 1K to 16G.
- **Many titles.** 9 million shuffled titles gave the same index from a file at 1K as from a pipe at 16G. Every line of a list of 10 million pages was right, as was a list of two namespaces. So were 400,000 chains, asked for 40,000 at a time and mostly by title, with many titles that are others' short names.
- **Failing system calls.** In 519 runs, strace made a read, write, sync, rename, open or stat fail, or a read come back empty. Each run failed with no answer or gave the right one, and its output was the whole old file or the whole new one. Four failed stats left a stray file beside it.
- **Waiting and signals.** Pipes of links, titles and lists that stalled for 400 s, a command that was suspended for 130 s, and a SIGHUP that was ignored as under `nohup` all ended well. 1,200 signals to the whole of `producer | ripple index - INDEX` each left the old index, although the list then ends after a newline.
- **Surroundings.** Options in any position, odd and very long file names, 15 values of `$TMPDIR`, closed and non-blocking streams, a socket, a terminal and appending to /dev/stdout each worked or were refused with a message. A replaced index keeps its mode.
- **Wide and deep at once.** Searches of 5 to 20 million pages in 20 to 20,000 levels each took under 20 s. Listing 10 million titles of about 300 bytes took at most 108 MB at 1K and 286 MB at 256M.

### For the owner to decide
These go on from the three above. The worst is first.

4. **An output replaces any file that isn't one of that command's inputs.** With `--titles` and INDEX forgotten, `ripple index links.txt titles.txt` replaces the titles with an index. `ripple search INDEX 10 --list links.txt` replaces the links. Both exit with 0. `index` could refuse to replace a file that's neither empty nor an index.
5. **Titles can need a quarter more room in `$TMPDIR` than README.md says.** It gives twice a title's bytes and 25 more, which is 1,420 MB for these 20 million:

       awk 'BEGIN { for (i = 0; i < 20000000; i++) printf "%d\t0\tP%022d\n", i, i }' > titles
       ripple index demo/links.txt INDEX --titles titles --memory 32M

   The temporary files' blocks peaked at 1,762 MB, against 1,431 MB at the default memory. Ten million titles of about 300 bytes, from a pipe and set to use 64 cores, took 8.0 GB in place of 6.2 at the default memory. A disk that's sized by README.md would fill up.
6. **A slip in a number looks like an unused template.** On the demo, `search INDEX 11` prints `total 0` with exit code 0, though no link or title has page 11. So does `search INDEX Flag --namespace 1`, though no page is in that namespace. NOTES.md's rule 12 protects only titles.
7. **Nothing warns that an index is a "ripple/2", which can still be mixed.** With fde17e0, index `20 10`, `30 20` as A and `21 10`, `40 20` as B, and join A's first 8 bytes to the rest of B. Today's `search AB 10 --chain 40 --scan-all` prints `40 -> 20 -> 10`, which is true of neither, with exit code 0. Only README.md says to index again.
8. **Titles aren't quoted, so some can be misread.** Python's `csv` reader, set only to split at tabs, reads a list's `"Heroes"` as `Heroes`, and silently loses a row after the title `"`. README.md could say to turn quoting off. In a chain, the title `A -> B` looks like a link between two pages.
9. **Two named pipes hang if one exporter writes the titles first,** since the titles aren't opened until the links have ended. For the same reason, a mistyped `--titles` isn't reported until all the links have been sorted.

Also noticed: `search INDEX Flag --list out > out` keeps the list and drops the counts and chains, with exit code 0. On 20 million pages spread over 1,000 levels, a count took 9 s with `--namespace` and 0.2 s without.
