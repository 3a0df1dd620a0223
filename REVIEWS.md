# Reviews

## 2027-01-09, at 7e1514c
**No bug was found.**

What was tried, on the built program:
- **Answers.** 75,000 searches of 9,400 small wikis, and 1,280 of wikis with up to 300,000 pages, gave the counts, lists and chains of an independent model. They varied the memory, `--scan-all`, namespaces, pipes and repeated lines, and had cycles, ties and page numbers at the edges of windows and of 32 bits. Titles looked like options, numbers, paths and each other's short names, or had odd Unicode. "ripple/1" indexes gave the same answers as new ones. "ripple/2" wasn't tried.
- **Lines.** Lines just under, at and over 4 MiB, with each ending, were accepted or refused with the right number, as links and titles, from files and pipes.
- **Damage.** Of 6,000 indexes that were cut, spliced, partly zeroed or had a bit flipped, a scan refused every one. Skipping refused each or gave the right answer.
- **Files.** An index that was rewritten or cut during a search was reported, and one that was renamed over or deleted still answered. Symbolic and hard links, named pipes, piping the program into itself, two writers at once, a cap on file size and 60 signals at random times lost nothing and left no stray file.
- **Size.** Long lines of templates, stars, dense wikis and millions of repeats or conflicts each took under 10 s. A tree of 300 million scattered pages took 34 s to index and 25 s to count, in at most 65 MB at `--memory 16M`.

### For the owner to decide
These are all as the tickets, README.md or NOTES.md say, but each could hurt a user. The worst is first.
1. **A list that's cut just after a newline replaces a good index.** `head -4 demo/links.txt | ripple index - INDEX` succeeds, and template 10 then affects 3 pages in place of 6. So an export that dies between lines makes an edit look safer than it is. Titles have the same gap: with only the first four lines of demo/titles.txt, `--namespace 0` counts 0 in place of 3.
2. **A search can be for another page than the one that was meant, and its counts don't say which.** On the demo, `search INDEX Paris` finds no `Template:Paris`, takes the article, and prints `total 0` with exit code 0. That looks like an unused template, which NOTES.md's rule 12 is there to prevent. It also happens if the template is `Vorlage:Paris`. Likewise `search INDEX 404` answers for page 404 when there's a `Template:404`, and prints `total 0` if there's no such page.
3. **`cat links | ripple index - links` replaces the links with their index,** with exit code 0. No command gets them back.

Also noticed: if `--list /dev/stdout` goes to a reader that has stalled, one Ctrl-C or SIGTERM takes 10 s to end the search, and prints two lines from the runtime.
