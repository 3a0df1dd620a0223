#!/usr/bin/env python3
"""A command whose reader has gone ends quietly with 141, whichever output that was."""
import os
import subprocess

with open("links", "w") as file:
    file.write("2 1\n")

reader, writer = os.pipe()
os.close(reader)
for arguments, stdout in [
    ("index links index", writer),
    ("search index 1", writer),
    ("search index 1 --list /dev/stdout", writer),
    (f"search index 1 --list /dev/fd/{writer}", subprocess.DEVNULL),
]:
    command = f'"$PROGRAM" {arguments}; exit $?'
    done = subprocess.run(command, shell=True, stdout=stdout, stderr=subprocess.PIPE, pass_fds=[writer])
    assert (done.returncode, done.stderr) == (141, b""), done
