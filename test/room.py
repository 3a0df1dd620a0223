#!/usr/bin/env python3
"""Indexing titles takes no more room in $TMPDIR than README.md says."""
import os
import pathlib
import re
import subprocess
import time

project = pathlib.Path(__file__).parent.parent
stated = re.search(r"(\w+)( times)? its bytes and (\d+) more in `\$TMPDIR`", (project / "README.md").read_text())
times, more = {"twice": 2, "three": 3, "four": 4}[stated[1]], int(stated[3])

os.mkdir("scratch")
folder = os.path.realpath("scratch")
os.environ.update(STET_CORES="4", TMPDIR=folder)


def room_in_use(pid):
    """The temporary files have no names, so they're found among the process's open files."""
    try:
        opened = pathlib.Path(f"/proc/{pid}/fd").iterdir()
        return sum(512 * fd.stat().st_blocks for fd in opened if os.readlink(fd).startswith(folder))
    except OSError:  # It has closed one, or ended.
        return 0


def check(count, title_bytes, memory):
    lines = rf'BEGIN {{ for (i = 0; i < {count}; i++) printf "%d\t0\t%0{title_bytes}x\n", i, i }}'
    with open("titles", "w") as file:
        subprocess.run(["awk", lines], stdout=file, check=True)

    arguments = ["index", project / "demo/links.txt", "/dev/null", "--titles", "titles", "-m", memory]
    peak = 0
    with subprocess.Popen([os.environ["PROGRAM"], *arguments]) as ripple:
        while ripple.poll() is None:
            peak = max(peak, room_in_use(ripple.pid))
            time.sleep(0.01)

    allowed = count * (times * title_bytes + more)
    print(f"{title_bytes} bytes each at {memory}: took {peak // 10**6} MB of {allowed // 10**6}")
    assert ripple.returncode == 0 and count * title_bytes < peak <= allowed


check(20_000_000, 23, "32M")
