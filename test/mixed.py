#!/usr/bin/env python3
"""Mixes two indexes that have several spans of the real size, and blocks of the same sizes."""
import os
import random
import subprocess

span = 256 << 10
templates = 60_000


def ripple(*arguments, piped=None):
    command = [os.environ["PROGRAM"], *arguments]
    done = subprocess.run(command, input=piped, capture_output=True, text=True)
    return done.returncode, done.stdout


def index_of(version):
    """Each template includes 0 or an earlier one, and is included by a page of its version's."""
    links = (f"{i} {i // 300}\n{10**6 + 2 * i + version} {i}\n" for i in range(1, templates))
    assert ripple("index", "-", "index", piped="".join(links))[0] == 0
    with open("index", "rb") as file:
        return file.read()


def search(index, template, *options):
    with open("index", "wb") as file:
        file.write(index)
    return ripple("search", "index", str(template), "--chain", str(10**6 + 2 * template), *options)


old, new = index_of(0), index_of(1)
assert len(old) == len(new) > 3 * span
asked = [1, templates - 1]
answers = {template: [search(old, template), search(new, template)] for template in asked}
assert all(first[0] == second[0] == 0 and first != second for first, second in answers.values())

rng = random.Random(1)
cuts = [edge + near for edge in range(span, len(old), span) for near in [-8, 0, 8]]
cuts += [rng.randrange(len(old)) for _ in range(10)] + list(range(len(old) - 60, len(old) - 12, 4))
answered = 0
for cut in cuts:
    for mixed in [new[:cut] + old[cut:], old[:cut] + new[cut : cut + 4096] + old[cut + 4096 :]]:
        if mixed in [old, new]:
            continue
        for template in asked:
            assert search(mixed, template, "--scan-all") == (1, ""), cut
            skipping = search(mixed, template)
            assert skipping == (1, "") or skipping in answers[template], cut
            answered += skipping[0] == 0

assert answered > 0  # So a small search doesn't check the whole file.
