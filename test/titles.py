#!/usr/bin/env python3
"""Tries the built program on 300 MB of titles, which far exceed its --memory.

The wiki is a tree, so each page's via is known. Most vias differ, and are spread over the index.
"""
import collections
import filecmp
import os
import random
import subprocess
import sys

program = os.environ["PROGRAM"]
os.environ.update(STET_CORES="4", TMPDIR=os.getcwd())
count, peak_limit_mb = 1_200_000, 120

# A child's peak counts its parent's memory, so this small process stands between them.
measurer = """
import resource, subprocess, sys
def bytes_read(): return int(open("/proc/self/io").readline().split()[1])
before = bytes_read()
code = subprocess.run(sys.argv[1:], stdout=open("printed", "w")).returncode
print(code, resource.getrusage(resource.RUSAGE_CHILDREN).ru_maxrss // 1024, bytes_read() - before)
"""


def ripple(*arguments):
    """Returns the exit code, the peak memory in MB and the number of bytes that were read."""
    measured = subprocess.check_output([sys.executable, "-c", measurer, program, *arguments])
    return [int(number) for number in measured.split()]


def check(*arguments):
    code, peak_mb, _ = ripple(*arguments, "--memory", "16M")
    print(*arguments, f"took {peak_mb} MB")
    assert code == 0 and peak_mb <= peak_limit_mb
    return text_of("printed")


def text_of(name):
    with open(name, encoding="utf-8") as file:
        return file.read()


def title(page):
    """Every tenth page has none, and most of the others have one of the largest size."""
    prefix = "Template:" if page % 7 == 0 else ""
    return "" if page % 10 == 9 else f"{prefix}é {page} ".ljust(20 if page % 10 == 1 else 299, "x")


rng = random.Random(1)
pages = rng.sample(range(3 * count), count)
via, depth = {}, {pages[0]: 0}
for rank in range(1, count):
    page = pages[rank]
    via[page] = pages[rng.randrange(rank)]
    depth[page] = depth[via[page]] + 1

with open("links", "w") as file:
    file.writelines(f"{page} {included}\n" for page, included in via.items())
with open("titles", "w", encoding="utf-8") as file:
    file.writelines(f"{p}\t{p % 3}\t{title(p).replace(' ', '_')}\n" for p in pages if title(p))

titled = [page for page in pages if title(page)]
indexed = f"indexed {count - 1:,} links and {len(titled):,} titles\n"
assert check("index", "links", "index", "--titles", "titles") == indexed

# One writer fills the two pipes in turn, and gives the titles in another order.
os.mkfifo("links-pipe")
os.mkfifo("titles-pipe")
with subprocess.Popen("cat links > links-pipe; tac titles > titles-pipe", shell=True):
    assert check("index", "links-pipe", "piped", "--titles", "titles-pipe") == indexed
assert filecmp.cmp("index", "piped", shallow=False)
assert ripple("index", "links", "piped", "--titles", "titles")[0] == 0
assert filecmp.cmp("index", "piped", shallow=False)
os.remove("piped")

everything = sorted(via, key=lambda page: (depth[page], page))
articles = [page for page in everything if title(page) and page % 3 == 0]
for listed, options in [(everything, []), (articles, ["--namespace", "0", "--scan-all"])]:
    levels = collections.Counter(depth[page] for page in listed)
    counts = "".join(f"{level}\t{levels[level]}\n" for level in range(1, max(depth.values()) + 1))
    counts = f"depth\tpages\n{counts}total\t{len(listed)}\n"
    assert check("search", "index", str(pages[0]), *options) == counts
    assert check("search", "index", str(pages[0]), "--list", "list", *options) == counts
    with open("list", encoding="utf-8") as file:
        assert next(file) == "page\tdepth\tvia\ttitle\tvia_title\n"
        for page, line in zip(listed, file, strict=True):
            assert line == f"{page}\t{depth[page]}\t{via[page]}\t{title(page)}\t{title(via[page])}\n"

# A small search by title reads little, and so does a slip, which prints nothing.
page = next(page for page in reversed(titled) if title(via[page]))
asked = ["search", "index", title(via[page]), "--chain", title(page), "--list", "/dev/stdout"]
code, _, bytes_read = ripple(*asked)
assert code == 0 and 0 < bytes_read < 1 << 20, bytes_read
assert text_of("printed").startswith("page\tdepth\tvia\ttitle\tvia_title\n")
assert text_of("printed").endswith(f"\n{title(page)} -> {title(via[page])}\n")
code, _, bytes_read = ripple(*asked, "--chain", "No such page")
assert code == 2 and bytes_read < 1 << 20 and text_of("printed") == ""

# So does one by a short name, which prints what the page's number does.
page = next(page for page in reversed(titled) if title(via[page]).startswith("Template:"))
options = ["--chain", title(page), "--list", "/dev/stdout"]
by_number = check("search", "index", str(via[page]), *options)
code, _, bytes_read = ripple("search", "index", title(via[page]).removeprefix("Template:"), *options)
assert code == 0 and 0 < bytes_read < 1 << 20, bytes_read
assert text_of("printed") == by_number
