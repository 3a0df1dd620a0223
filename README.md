# ripple

Before you change a widely used template in a wiki, you want to know which pages the change will reach. ripple finds every page that includes the template, directly or through other templates. It counts those pages, lists them, and shows how any one of them comes to include it. It works from disk, so the wiki's links can be larger than memory.

## Finding the pages that a template affects
Run `stet build`, which writes the program to tmp/main. The program needs two files, and demo/ has a small example of each.
- The **links** say which page includes which. Each line of demo/links.txt has a page's number, and then the number of a template that it includes.
- The **titles** give the pages their names. Each line of demo/titles.txt has a page's number, the number of its namespace and its title, with one tab between each. You can leave this file out if page numbers are enough for you.

Neither file has to be sorted. First turn them into an index, which you can then search as often as you like:

    $ tmp/main index demo/links.txt tmp/demo.index --titles demo/titles.txt
    indexed 9 links and 8 titles

Now count the pages that a change to Template:Flag would affect. You can leave out the prefix, as you would in wiki text. A page is at **depth** 1 if it includes the template directly, at depth 2 if it needs one other template to reach it, and so on.

    $ tmp/main search tmp/demo.index Flag
    depth	pages
    1	2
    2	3
    3	1
    total	6

Add `--list` to write those pages to a file, and `--chain` to ask why a page is affected. A **chain** is a shortest way from that page to the template, in which each page includes the next. In the list, a page's **via** is the next page of its chain.

    $ tmp/main search tmp/demo.index Flag --list tmp/pages.tsv --chain Paris --chain Oak
    depth	pages
    1	2
    2	3
    3	1
    total	6
    Paris -> Template:Infobox capital -> Template:Infobox city -> Template:Flag
    Oak isn't affected
    $ cat tmp/pages.tsv
    page	depth	via	title	via_title
    20	1	10	Template:Infobox country	Template:Flag
    21	1	10	Template:Infobox city	Template:Flag
    30	2	21	Template:Infobox capital	Template:Infobox city
    100	2	20	France	Template:Infobox country
    102	2	20	Singapore	Template:Infobox country
    101	3	30	Paris	Template:Infobox capital

## What's proved, and what's only tested
Stet's compiler can prove that a piece of code is right for every input. Here it has **proved** the main steps one at a time, on data that's in memory. For example:
- Sorting a batch of links loses none and makes none up.
- Skipping the parts of an index that a search doesn't need follows the same links as reading them all, so long as the index is sound and the pages that it's asked about are in order.
- In one range of page numbers, a search keeps exactly the pages that it has reached and hadn't seen before. Each is kept once, and a tie goes to the lowest page number.
- The code that parses links and titles never accepts text that ends within a line.

The code that joins those steps, and moves their data through files and between cores, is **only tested**. So no answer is proved from end to end. That a search finds just the right pages, at the right depths, with real chains and under their own titles, is tested by comparing it with a slow and obvious version on generated wikis. The proofs don't rule out a crash, either.

Damage to an index is caught by checksums, which are **checked as the program runs**. [The last section](#the-proofs-and-tests-in-detail) goes through all of this step by step.

## Options
An index keeps its links in **blocks**, each of which has some of the links to one template. A search normally skips the blocks that it doesn't need.

| Option | What it does |
|-|-|
| `--titles FILE` | Makes `index` store the titles too |
| `--chain PAGE` | Prints that page's chain. It can be repeated |
| `--list FILE` | Writes every affected page, by depth and then by number, with its via |
| `--namespace N` | Counts and lists only the pages in that namespace, which a page with no title never is. It can be repeated, and needs an index with titles. Depths and chains don't change, and every depth keeps its row |
| `--scan-all` | Reads every block at every depth, and checks all the titles. The answer is the same |
| `--stats` | Says on standard error how many blocks were read, out of what `--scan-all` reads |
| `--memory SIZE` | Sets about how much memory either command sorts in, which is 256M by default. It uses less if more wouldn't be faster |

A second `--titles`, `--list` or `--memory` is refused.

Articles are in namespace 0, so this counts only them:

    $ tmp/main search tmp/demo.index Flag --namespace 0
    depth	pages
    1	0
    2	2
    3	1
    total	3

If an index has no titles, you ask by number, and a list has just three columns:

    $ tmp/main index demo/links.txt tmp/numbers.index
    indexed 9 links
    $ tmp/main search tmp/numbers.index 10 --chain 101 --chain 102 --chain 103 --list tmp/pages.tsv
    depth	pages
    1	2
    2	3
    3	1
    total	6
    101 -> 30 -> 21 -> 10
    102 -> 20 -> 10
    103 isn't affected
    $ cat tmp/pages.tsv
    page	depth	via
    20	1	10
    21	1	10
    30	2	21
    100	2	20
    102	2	20
    101	3	30

## Edge cases
In full, the commands are `index LINKS INDEX` and `search INDEX TEMPLATE`. NOTES.md has some finer rules than those below, and the limits that have been accepted.

### The links
`index - INDEX` reads the links from standard input.

Every line has to end with LF or CR LF, and have no other CR, even in a comment. So a list that's cut within a line is refused, and the old index stays. A list with no links, which is what a failed pipe gives, is refused too. A cut just after a newline can't be seen, so the lines before it are indexed as if they were the whole list.

### The titles
Empty lines and those that begin with `#` are ignored, and a repeated entry counts once. A namespace is 0 to 65535. A title is 1 to 300 bytes of UTF-8, with no ASCII control character and no colon at its start. An underscore is the same as a space, and is printed as one, but otherwise titles match exactly.

A bad line or a file with no entries is refused, and the old index stays. So is a **conflict**, which is a page with two different entries or a title on two pages.

The file may be a pipe. The links are read to their end before the titles are opened, so one exporter that fills two named pipes has to write the links first.

### Naming a page
TEMPLATE and `--chain` take a number or a title. Only digits make a number, and one leading colon is dropped from a title, so `1984` is a page number and `:1984` is the novel. A title that the index lacks is refused, with no answer or list.

TEMPLATE can also be a **short name**. `Flag` is the page titled `Template:Flag` if there is one, and otherwise the page titled `Flag`. A name isn't short if it's all digits, or begins with a colon or `Template:`. So `Template:404` has to be typed in full, and `:Paris` is the article even if there's a `Template:Paris`. The prefix is always the English `Template:`, so a wiki that uses another needs full titles. `--chain` takes no short names, and answers show the prefix.

### Names in chains and lists
Any name in a chain can be given back to `search`. So a chain puts a colon before a title that's all digits, begins with `-` or is the short name of another page in the index. It shows a page with no title by its number.

A list adds no colon, and leaves such a page's title empty. A list has no quoting, so a CSV reader must turn that off, as `quoting=csv.QUOTE_NONE` does in Python.

### A search that finds nothing
A slip can find a page that nothing includes, which would look like an unused template. So a search that affects no pages also says which page it searched, on standard error, and still exits with 0:

```
ripple: no other page includes page 101, which is titled Paris
ripple: no other page includes page 11, which has no title
```

There's no such line if pages are affected and `--namespace` leaves them all out. A slip that lands on another used template can't be seen.

### Which files are replaced
`index` replaces only an empty file or an index, which is a file whose last bytes are "ripple/1", "ripple/2", "ripple/3" or "ripple/4". `--list` replaces only an empty file or a list, which is a file whose first line is either of a list's two headings. Any other ordinary file is refused before any link is read, even if it's reached through a symbolic or hard link. So an index that's cut short has to be removed by hand.

A file that standard output is also going to is refused too, as in `--list out > out`. To have the list and the counts in one file, use `--list /dev/stdout > out`. A list can also go to a pipe or a device.

### Damaged and older indexes
Each block, each piece of the titles and each temporary file has a checksum, which is checked as it's read. So a search doesn't notice damage in what it skips, and `--scan-all` checks it all.

A file that's part one index and part another, as an interrupted copy can leave, is refused by `--scan-all`. A search that skips blocks either refuses it or gives exactly the answer of one of the two.

These checks have 32 bits, so a damaged block, or one from another index, has about one chance in four billion of passing. They don't stop a deliberate forgery.

An index's last bytes name its format, which is "ripple/4" if it has titles and "ripple/3" if it hasn't. One from an earlier version, which ends with "ripple/1" or "ripple/2", still works, even if it has no links. But it lacks the protection against mixed files, so index its links again. A "ripple/1" is also several times slower to search. Earlier versions can't read an index that has titles.

### Exit codes
| Code | What it means |
|-|-|
| 1 | There's a bad line, a list with no links or no titles, a conflict or a damaged index |
| 2 | The command line is bad, the index lacks a title, or a file won't be replaced |
| 3 | A file can't be read or written, or has changed while it was being read |

## Limits and figures
### Disk
An index takes 2 or 3 bytes a link when most templates have dozens of links, and up to 16 when each has one. A title takes its own bytes and 24 more in the index.

What doesn't fit in memory goes to `$TMPDIR`, or /tmp, so point that at a real disk. It needs room for 18 bytes a link to index, and up to about 30 for a search that reaches most of them. For each title, including any that's repeated, allow four times its bytes and 50 more in `$TMPDIR`. That's 2,840 MB for 20 million titles of 23 bytes, at any `--memory`, from a file or a pipe.

Indexing usually takes about half of that room. It takes more when there's too much to merge at once, and the most that's been measured is 12 bytes a link, and 71% of the room for titles.

### Memory
`--memory` isn't a hard limit. However small it is, a large search can take about 45 MB for counts and 130 MB for a list, and a large index 85 MB. The program also keeps about 16 bytes for each 256 links that it's sorting on disk, a small record for each few hundred blocks that it has to read for one depth, and the text that it prints.

bench/memory.py checks the peak on 80 million links, most of them to templates with one link each, with the program set to use 4 cores and 16. That was 40 to 85 MB at `--memory 16M`, and at most 285 MB at 256M. A list from 20 million titles of the largest size took about 120 MB at 16M, and 220 at 256M.

### Speed
These times are from four cores, with the files in the system's cache, on a shared machine where they vary by a third or more. bench/time.py makes the first four rows. Its encyclopedia has 196 million links among 20 million pages, and its 38 templates affect from 33 pages to all of them.

| | At 256M | At 32M |
|-|-|-|
| Index it | 1.8 s, 57 MB | 1.9 s, 57 MB |
| Count for all 38 | 4.9 s | 5.5 s |
| List for all 38, with three chains | 11 s | 13 s |
| Peak memory, to count and to list | 114 and 142 MB | 35 and 62 MB |
| Count all 20 million pages | 0.31 s | 0.33 s |
| List them | 0.59 s | 0.65 s |
| Index five times the links | 12 s, 136 MB | 27 s, 117 MB |
| Count their 100 million pages | 1.9 s, 147 MB | 2.1 s, 50 MB |

The template that affects 33 pages takes 4 ms, and reads 1 block where a scan reads 1,132,622. A line of a million templates, each including the last, takes about 4 s.

With 20 million titles in 686 MB, from bench/titles.py, the index grows from 436 MB to 1.4 GB, and plain counts take as long as before:

| | At 256M | At 32M |
|-|-|-|
| Index the links and titles | 5.2 s, 122 MB | 7.3 s, 63 MB |
| Count namespace 0 for all 38 | 14 s, and 0.8 s at most | 12 s, and 0.6 s at most |
| List for all 38, with three chains | 34 s, and 2.7 s at most | 37 s, and 2.3 s at most |

A list is slower if most pages have different vias, since each via's title can then take a read of its own. Listing a random tree of 20 million pages took 12 s. A chain is slower if its titles are other pages' short names, since each then takes a lookup. A chain of a million such titles took 7 s, and 2.3 s with ordinary ones.

## How it works
The index has the links in order of their templates. A block stores the gaps between the numbers of the pages that include its template (src/blocks.stet, src/index.stet). A **seal** is a hash of 256 KB of the file. It's mixed into the checksum of each block there, and listed at the file's end, which ties every block to its own index (src/seals.stet).

A search goes one **level** at a time, and each level finds the pages at the next depth. These words describe it:
- The **frontier** is the pages that the last level found. At first it's just the template.
- A **visit** is a page that was reached, together with the via that it was reached through.
- A **window** is a range of 262,144 page numbers, which is small enough to sort in the processor's cache.
- A **job** is one core's piece of a level.

Each level takes three steps, on all cores (src/search.stet):
1. It merges the sorted frontier with the index, skipping the blocks of other templates (src/sections.stet).
2. It sorts the pages that those links come from, first into windows (src/following.stet), and then within each window. The sort keeps each page's lowest visit, which removes duplicates and settles ties at once.
3. It subtracts each window's earlier visits, which are a sorted list, or a bitmap once that's about as small (src/windows.stet). What's left is the next frontier.

The frontier's blocks, the pages being sorted and the earlier visits all go to disk when memory is full (src/scratch.stet). So does the record of the visits that chains are made from (src/trail.stet).

Those steps know only page numbers. Titles follow the links in the index, in three trees of sealed 4 KB nodes: titles by page, namespaces by page, and pages by the hash of their title (src/titles.stet, src/trees.stet). A plain count reads none of them. Each frontier is handed on to be counted and listed, which is where its namespaces are looked up (src/tallies.stet), and a list gets its titles in small jobs of their own (src/titled_listing.stet). The pages of a chain are named once the search is over (src/replies.stet).

To read the code, start at src/index_command.stet or src/search_command.stet. src/budget.stet divides `--memory`, src/replacing.stet decides what an output may replace, and src/formats.stet lists the formats. A module's tests are beside it, and src/end_to_end tests the whole program on a simulated machine. The scripts in test/ try the built program, and one of them runs this page's examples.

## The proofs and tests in detail
Each row is proved by itself, on data that's in memory. Only the last is about the whole program. So the rules in NOTES.md are tested as wholes, and none is proved from end to end.

| Step | What's proved | What's only tested |
|-|-|-|
| Reading links (lines.stet) | Text that ends within a line is never accepted | That good lines are accepted, and give the right links. That a refused list leaves the old index |
| Reading titles (title_list.stet) | Text that ends within a line is never accepted. An accepted title has 1 to 300 bytes, no ASCII control character and no colon at its start. Once it's cut from its line, its only change is that underscores become spaces | That good lines are accepted, and are cut into the right numbers and title. Refusing bad UTF-8, sorting the titles and finding conflicts |
| Sorting links (in_memory_link_sort.stet, external_link_sort.stet) | A sorted batch has each of its links once, in order, and no others. The ranges that the batches are merged in cover every link once | Storing the batches, and merging them into one index |
| Storing links (blocks.stet) | A template's pages, given in order, decode as they were encoded. A block that's accepted has a good checksum, and gives the pages that its bytes hold | Placing and sealing blocks in the file, and the blocks of "ripple/1" |
| Choosing blocks (sections.stet) | Each block of the frontier's templates is followed once, and no other is. So skipping and scanning follow the same blocks | What that proof supposes: the index is in order and truly lists the last template of each group of blocks, and a job's frontier is in order and in its range |
| Sorting by window (following.stet, segments.stet) | The sort loses no visit, makes none up and changes no via. The visits end up in order of their windows, with the right counts. Each of the two steps that later find a window's visits misses none | Giving each page the right via to begin with, and the blocks that skip this sort because their pages are all in one window |
| Dividing a level (search.stet) | The jobs' ranges cover every page once. Each window that was reached goes to the job whose range it's in, with its own earlier visits | Gathering a job's visits, and splitting them among its windows |
| Subtracting earlier visits (windows.stet, search.stet) | A window's next frontier has exactly the reached pages that weren't seen before, each once and with its lowest via, whichever way they're sorted. The pages seen are then exactly the old and the new, and decode as they were encoded | That the visits are all in that window |
| Counting and listing (frontier.stet, report.stet) | Without `--namespace`, a job's count is the number of pages in its frontier. On an index without titles, its lines have each of them once, in order, with its via. With titles, only the text of a line is proved: it has its visit's numbers, and the titles that were fetched for them | That a list with titles has each page once, in order. Numbering the depths, and adding up and printing the counts |
| Chains (trail.stet) | A chain goes from its page to the template, and each step is a visit that was read back from the search's record. A page has no chain only if no visit to it was read back | That the record has the right visits and is all read, and so that a chain is found, real and shortest |
| Looking up titles and namespaces (records.stet, titles.stet) | Among records that are in memory, a lookup never gives one page another's, and misses none if the records and pages are in order. Of the pages whose namespaces were fetched, `--namespace` keeps exactly those in a wanted one | Storing each title and namespace under its page, and fetching the right ones. So it's only tested that no page is shown under another's title |
| Names in a chain (names.stet, report.stet) | A page's name parses back to the valid title that was fetched for it, or else to its number, and never begins with `-`. A title that was found to be another page's short name gets a colon | Finding which titles are short names, and a title's page. So it's only tested that a name in a chain finds the same page again |
| Short names (names.stet) | TEMPLATE is a short name just when it isn't all digits and begins with neither a colon nor `Template:`. It's then short for that prefix and the name, with spaces for underscores | Trying that title before the full one, and so giving the same answer as the page's number |
| Saving an output (main.stet, replacing.stet) | No save begins until its path has passed the check for a file of another kind, or one that standard output is going to. Apart from temporary files, the program writes no file in any other way | That the check refuses the right files, and is made again when the work is done. Refusing an output that's one of the inputs |

For storing links, choosing blocks and subtracting earlier visits, the claims on the whole step are on small functions in src/proofs, which call the real code without its files. `stet prove --list-claims` lists all the claims.

These are **tested**:
- Depths, ties and chains are compared with a plain model, with and without skipping, on generated links in all three index formats that have no titles, at the edges of windows, and on every wiki of three pages. Tiny blocks and jobs put those searches on disk.
- The fast parser, sort and printer are each compared with a plain one, and an index has the same bytes however its work is divided.
- The built program is compared with an in-memory search, on two wikis of a million links with `--memory 16K`, and on one that's 50,000 levels deep.
- Indexing and searching 400,000 links stay under a cap on the heap, which they'd exceed if the links, a frontier, the earlier visits or the record for chains stayed in memory (src/memory.tests). That runs small jobs, one at a time.
- The built program lists 24 million pages on four cores in at most 160 MB, at `--memory 96M` (test/memory.py). Its other peaks are measured by hand, with bench/memory.py.
- Searches with titles and namespaces are compared with the model, and with the same search without titles. Generated entries give the same bytes in any order, and a conflict just when a plain check finds one. Odd and generated titles are printed in a chain and given back to `search`.
- Among generated titles that are often short for each other, each TEMPLATE gives the counts, list and chains of the page that the model finds, or is refused. Each name in a chain finds its own page again.
- The built program indexes and lists 300 MB of titles in at most 120 MB, at `--memory 16M`, and a small search by title or short name reads under 1 MB (test/titles.py). Titles are also indexed and listed under a cap on the heap.
- The built program indexes short and long titles, from files and pipes, within the room that this page gives for them (test/room.py). The room for links is measured by hand.
- Generated lists of links are cut at every byte, and every short text is compared with a plain model of the rules for lines. A list that's refused leaves the old index.
- Pairs of generated indexes are mixed at every byte. A scan refuses each mixture, and skipping refuses it or answers for one of the two. So are pairs with titles, which differ in their links, titles or namespaces, or in having any.
- A command whose input is rewritten before any of its file operations answers for the old file or the new one, or fails.
- On generated wikis, a search names its page on standard error just when the model finds that no other page includes it.
- Which files an index or a list may replace is compared with a plain model, on generated files that are reached by name and through links. A command that's refused for that leaves every file as it was. The built program refuses the file that its standard output is going to, under any of five names (test/redirected.sh).
- A command that has several reasons to refuse gives them in a set order (src/end_to_end/refusals.tests).
- An index or a list is the old file or the new one after a simulated kill, power cut or disk failure.
