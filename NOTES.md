# Notes

## Open questions about the spec
- **Which page wins a tie?** A page may include several pages that are one step nearer to the template. Its chain goes through the lowest of those, and so on at each step. The other reading, the chain that's lowest when read from the template's end, can give another chain of the same length.
- **How large is a page number?** The spec doesn't say. It's 0 to 4,294,967,295 here, as MediaWiki's page ids are, so that a link fits in 64 bits. A larger one is refused. Templates and other pages share one set of numbers.
- **Is the template itself affected?** Here it isn't counted or listed, even if it includes itself through others.

## Rules that must always hold
1. Every page that includes the template, directly or through others, is listed, and no other page is.
2. Each affected page is listed once, at its shortest distance, even when templates include each other.
3. Every printed chain consists of real links, and a tie goes to the lowest page number.
4. Skipping blocks and scanning everything give the same answer, with any amount of memory.
5. The links, the frontier and the earlier visits never have to fit in memory.
6. A bad line, a damaged index or a failing disk is reported. It never gives a wrong answer or a half-written file.
