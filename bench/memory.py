#!/usr/bin/env python3
"""Checks that a build's peak memory follows --memory, on 80 million links and on 4 or 16 cores.

    bench/memory.py tmp/main FOLDER

The links, the largest frontier and the earlier visits each take at least 160 MB, so a command that
kept any of them in memory would be over the limit at 16M. FOLDER needs room for 5 GB.
"""
import itertools
import os
import subprocess
import sys
import tempfile

program, allowance_mb = os.path.abspath(sys.argv[1]), 104
hubs, users_per_hub = 40_000, 1000
settings = list(itertools.product([4, 16], [16, 64, 256]))  # The cores, and --memory in MB.
too_large = []


def write_links(file):
    """Each hub includes template 0, each user includes a hub, and each leaf includes a user."""
    lines = "".join(f"@{i:03}00 #\n@{i:03}01 @{i:03}00\n" for i in range(users_per_hub))
    for hub in range(1, hubs + 1):
        file.write(f"{hub} 0\n" + lines.replace("@", str(hub)).replace("#", str(hub)))


def check(title, arguments, expected, pipe=""):
    """Prints the command's peak at each setting."""
    print(f"{title:16}", end="")
    for cores, memory_mb in settings:
        command = f"{pipe} env STET_CORES={cores} time -f %M '{program}' {arguments} -m {memory_mb}M"
        done = subprocess.run(command, shell=True, capture_output=True, text=True, check=True)
        assert done.stdout == expected, done.stdout
        peak_mb = int(done.stderr) // 1024
        print(f"{peak_mb:8} MB", end="", flush=True)
        if peak_mb > memory_mb + allowance_mb:
            too_large.append(f"{title}, on {cores} cores at {memory_mb}M")
    print()


with tempfile.TemporaryDirectory(dir=os.path.abspath(sys.argv[2])) as folder:
    os.chdir(folder)
    os.environ["TMPDIR"] = folder
    with open("links", "w") as file:
        write_links(file)

    print(" " * 16 + "".join(f"{cores} at {memory_mb}M".rjust(11) for cores, memory_mb in settings))
    users = hubs * users_per_hub
    indexed = f"indexed {hubs + 2 * users:,} links\n"
    check("index a file", "index links index", indexed)
    check("index a pipe", "index - index", indexed, pipe="cat links |")

    counts = f"depth\tpages\n1\t{hubs}\n2\t{users}\n3\t{users}\ntotal\t{hubs + 2 * users}\n"
    check("count", "search index 0", counts)
    check("count by a scan", "search index 0 --scan-all", counts)
    check("list", "search index 0 --list list -c 700001", counts + "700001 -> 700000 -> 7 -> 0\n")

assert not too_large, too_large
