#!/usr/bin/env python3
"""Compares the built program with a search in memory, on links that far exceed its --memory."""
import collections
import os
import random
import subprocess


def ripple(*arguments, piped=None):
    command = [os.environ["PROGRAM"], *map(str, arguments)]
    done = subprocess.run(command, input=piped, check=True, stdout=subprocess.PIPE, text=True)
    return done.stdout


def search(links, template):
    """Returns the depth of each page that's reached, and the page that it's reached through."""
    users = collections.defaultdict(list)
    for page, included in links:
        users[included].append(page)

    depth = {template: 0}
    queue = collections.deque([template])
    while queue:
        included = queue.popleft()
        for page in users.get(included, []):
            if page not in depth:
                depth[page] = depth[included] + 1
                queue.append(page)

    via = {}
    for page, included in links:
        if included in depth and depth[page] == depth[included] + 1:
            via[page] = min(included, via.get(page, included))
    return depth, via


def check(links, template, ways_to_search):
    depth, via = search(links, template)
    pages = sorted(via, key=lambda page: (depth[page], page))
    counts = collections.Counter(depth[page] for page in pages)
    chain = [pages[-1]]
    while chain[-1] != template:
        chain.append(via[chain[-1]])

    answer = "depth\tpages\n" + "".join(f"{level}\t{count}\n" for level, count in counts.items())
    answer += f"total\t{len(pages)}\n"
    chain_line = " -> ".join(map(str, chain)) + "\n"
    listing = "page\tdepth\tvia\n" + "".join(f"{p}\t{depth[p]}\t{via[p]}\n" for p in pages)

    with open("links", "w") as file:
        file.writelines(f"{page} {included}\n" for page, included in links)
    indexed = f"indexed {len(set(links)):,} links\n"
    assert ripple("index", "links", "index", "--memory", "64K") == indexed
    assert ripple("index", "links", "index-in-memory") == indexed
    subprocess.run(["cmp", "index", "index-in-memory"], check=True)
    with open("links") as file:
        assert ripple("index", "-", "index-piped", "--memory", "1M", piped=file.read()) == indexed
    subprocess.run(["cmp", "index", "index-piped"], check=True)

    for options in ways_to_search:
        printed = ripple("search", "index", template, "-c", chain[0], "-l", "list", *options)
        assert printed == answer + chain_line, options
        assert ripple("search", "index", template, *options) == answer, options
        with open("list") as file:
            assert file.read() == listing, options
    assert ripple("search", "index", template, "-l", "/dev/stdout") == listing + answer
    assert os.listdir("scratch") == []


os.mkdir("scratch")
os.environ["TMPDIR"] = os.path.abspath("scratch")
rng = random.Random(1)
numbers = rng.sample(range(1 << 32), 200_000)

# A wide wiki: 20,000 templates that include each other, and a few that most pages use.
templates = numbers[:20_000]
wide = [(page, rng.choice(templates)) for page in templates for _ in range(2)]
wide += [(page, templates[int(20_000 * rng.random() ** 4)]) for page in numbers for _ in range(5)]
rng.shuffle(wide)
small = ["--memory", "16K"]
check(wide, templates[0], [[], ["--scan-all"], small, small + ["--scan-all"]])

# One in page order with consecutive numbers, whose windows are sorted in tables. Its most popular
# templates have dense blocks, and links in more than one of the merge's ranges.
templates = rng.sample(range(600_000), 15_000)
dense = [(page, rng.choice(templates)) for page in templates for _ in range(2)]
dense += [(page, templates[int(15_000 * rng.random() ** 8)]) for page in range(600_000) for _ in "ab"]
dense.sort(key=lambda link: link[0])
check(dense, templates[0], [[], ["--scan-all"], small])

# A deep one: a line of 50,000 templates, each of which also includes one that's further along.
line = numbers[:50_000]
deep = list(zip(line[1:], line)) + [(line[i], line[rng.randrange(i, 50_000)]) for i in range(50_000)]
check(deep, line[0], [[]])
