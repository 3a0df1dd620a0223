#!/usr/bin/env python3
"""A list's peak memory follows --memory, with the job sizes that the command itself chooses.

This has bench/memory.py's links with fewer hubs. On much less, or with much more memory, a level's
jobs are small anyway. The list takes about 105 MB, or 275 if its jobs are as large as a count's.
"""
import os
import subprocess

memory_mb, allowance_mb = 96, 64
hubs, users_per_hub = 12_000, 1000
users = hubs * users_per_hub
program = os.environ["PROGRAM"]
os.environ.update(STET_CORES="4", TMPDIR=os.getcwd())

# Each hub includes template 0, each user includes a hub, and each leaf includes a user.
lines = "".join(f"@{i:03}00 #\n@{i:03}01 @{i:03}00\n" for i in range(users_per_hub))
command = [program, "index", "-", "index"]
with subprocess.Popen(command, stdin=subprocess.PIPE, text=True) as indexing:
    for hub in range(1, hubs + 1):
        indexing.stdin.write(f"{hub} 0\n" + lines.replace("@", str(hub)).replace("#", str(hub)))
assert indexing.returncode == 0

# This reads more slowly than the search writes, so as many lines wait in memory as ever can.
command = [program, "search", "index", "0", "--list", "/dev/stdout", "--memory", f"{memory_mb}M"]
search = subprocess.Popen(command, stdout=subprocess.PIPE)
printed = sum(chunk.count(b"\n") for chunk in iter(lambda: search.stdout.read(1 << 16), b""))
_, status, usage = os.wait4(search.pid, 0)
assert status == 0
assert printed == 1 + hubs + 2 * users + 5  # The heading, the pages and the counts.

peak_mb = usage.ru_maxrss // 1024
print(f"the peak was {peak_mb} MB")
assert peak_mb <= memory_mb + allowance_mb
