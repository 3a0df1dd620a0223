#!/usr/bin/env python3
"""Indexing titles takes no more room in $TMPDIR than README.md says.

The room is greatest when the runs are too many to merge at once. In little memory that's more than
256 runs, each from 1 MB of text or 32,768 titles, so most of these cases have about twice as many.
"""
import os
import pathlib
import subprocess
import time

project = pathlib.Path(__file__).parent.parent
readme = (project / "README.md").read_text(encoding="utf-8")
assert "four times its bytes and 50 more in `$TMPDIR`" in readme

os.mkdir("scratch")
folder = os.path.realpath("scratch")
os.environ.update(STET_CORES="4", TMPDIR=folder)


def room_in_use(pid):
    """The temporary files have no names, so they're found among the process's open files."""
    try:
        opened = pathlib.Path(f"/proc/{pid}/fd").iterdir()
        return sum(512 * fd.stat().st_blocks for fd in opened if os.readlink(fd).startswith(folder))
    except OSError:  # It has closed one, or ended.
        return 0


def peak_room(memory, source):
    cat = subprocess.Popen(["cat", "titles"], stdout=subprocess.PIPE) if source == "pipe" else None
    arguments = ["index", project / "demo/links.txt", "/dev/null", "--memory", memory]
    arguments += ["--titles", "-" if cat else "titles"]
    ripple = subprocess.Popen([os.environ["PROGRAM"], *arguments], stdin=cat and cat.stdout)
    peak = 0
    while ripple.poll() is None:
        peak = max(peak, room_in_use(ripple.pid))
        time.sleep(0.01)

    assert ripple.returncode == 0
    return peak


def check(count, title_bytes, *settings):
    lines = rf'BEGIN {{ for (i = 0; i < {count}; i++) printf "%d\t0\t%0{title_bytes}x\n", i, i }}'
    with open("titles", "w") as file:
        subprocess.run(["awk", lines], stdout=file, check=True)

    allowed = count * (4 * title_bytes + 50)
    for memory, source in settings:
        peak = peak_room(memory, source)
        case = f"{title_bytes} bytes each from a {source} at {memory}"
        print(f"{case}: took {peak // 10**6} MB of {allowed // 10**6}")
        assert peak > count * title_bytes  # So the files were found.
        if peak > allowed:
            too_large.append(case)


too_large = []
check(20_000_000, 23, ("32M", "file"))
check(12_000_000, 6, ("1K", "pipe"))
check(1_730_000, 300, ("1K", "file"), ("1K", "pipe"), ("256M", "pipe"))
assert not too_large, too_large
