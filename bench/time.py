#!/usr/bin/env python3
"""Times a build on a made-up encyclopedia.

    stet build bench/links.stet -o tmp/links
    tmp/links 20000000 1 > FOLDER/links 2> FOLDER/templates
    bench/titles.py 20000000 > FOLDER/titles
    bench/time.py tmp/main FOLDER

Each line ends with a digest of the answers, so that two builds can be compared.
"""
import os
import subprocess
import sys
import time
import zlib

program, folder = os.path.abspath(sys.argv[1]), sys.argv[2]
os.chdir(folder)
with open("templates") as file:
    templates = file.read().split()


def measure(title, commands):
    """Prints the commands' total and longest times, and their peak memory."""
    times, peak, digest = [], 0, 0
    for command in commands:
        start = time.monotonic()
        done = subprocess.run(
            ["time", "-f", "%M", program, *command], capture_output=True, check=True
        )
        times.append(time.monotonic() - start)
        peak = max(peak, int(done.stderr))
        digest = zlib.crc32(done.stdout, digest)
        if "--list" in command:
            with open("list", "rb") as file:
                digest = zlib.crc32(file.read(), digest)
            os.remove("list")

    print(f"{title:12} {sum(times):7.2f} s, longest {max(times):5.2f} s,", end=" ")
    print(f"{peak // 1024:3} MB  {digest:08x}", flush=True)


listing = ["--list", "list", "--chain", "1234567", "--chain", "19000001", "--chain", templates[-1]]
for memory in ["256M", "32M"]:
    if os.path.exists("index"):
        os.remove("index")
    measure(f"index {memory}", [["index", "links", "index", "--memory", memory]])
    searches = [["search", "index", template, "--memory", memory] for template in templates]
    measure(f"counts {memory}", searches)
    measure(f"lists {memory}", [search + listing for search in searches])
    if os.path.exists("titles"):
        print("With titles:")
        indexing = ["index", "links", "index", "--titles", "titles", "--memory", memory]
        measure(f"index {memory}", [indexing])
        measure(f"counts {memory}", searches)
        measure(f"in 0 {memory}", [search + ["--namespace", "0"] for search in searches])
        measure(f"lists {memory}", [search + listing for search in searches])
