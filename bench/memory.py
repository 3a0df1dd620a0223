#!/usr/bin/env python3
"""Checks the peak memory of a build, on 80 million links that it's given --memory 16M for.

    bench/memory.py tmp/main FOLDER

The links, the largest frontier and the earlier visits each take at least 160 MB, so a command that
kept any of them in memory would be over the limit. FOLDER needs room for 5 GB.
"""
import os
import subprocess
import sys
import tempfile

program, allowance_mb = os.path.abspath(sys.argv[1]), 104
hubs, users_per_hub = 40_000, 1000


def write_links(file):
    """Each hub includes template 0, each user includes a hub, and each leaf includes a user."""
    lines = "".join(f"@{i:03}00 #\n@{i:03}01 @{i:03}00\n" for i in range(users_per_hub))
    for hub in range(1, hubs + 1):
        file.write(f"{hub} 0\n" + lines.replace("@", str(hub)).replace("#", str(hub)))


def check(title, arguments, expected, stdin=None, memory_mb=16):
    command = ["time", "-f", "%M", program, *arguments, "--memory", f"{memory_mb}M"]
    done = subprocess.run(command, stdin=stdin, capture_output=True, text=True, check=True)
    peak_mb = int(done.stderr) // 1024
    print(f"{title:16} {peak_mb:3} MB", flush=True)
    assert done.stdout == expected, done.stdout
    assert peak_mb <= memory_mb + allowance_mb


with tempfile.TemporaryDirectory(dir=os.path.abspath(sys.argv[2])) as folder:
    os.chdir(folder)
    os.environ["TMPDIR"] = folder
    with open("links", "w") as file:
        write_links(file)

    users = hubs * users_per_hub
    indexed = f"indexed {hubs + 2 * users:,} links\n"
    check("index a file", ["index", "links", "index"], indexed)
    with subprocess.Popen(["cat", "links"], stdout=subprocess.PIPE) as pipe:
        check("index a pipe", ["index", "-", "index"], indexed, pipe.stdout)

    counts = f"depth\tpages\n1\t{hubs}\n2\t{users}\n3\t{users}\ntotal\t{hubs + 2 * users}\n"
    search = ["search", "index", "0"]
    check("count", search, counts)
    check("count by a scan", search + ["--scan-all"], counts)
    check("list", search + ["--list", "list", "-c", "700001"], counts + "700001 -> 700000 -> 7 -> 0\n")
    check("list at 256M", search + ["--list", "list"], counts, memory_mb=256)
