#!/usr/bin/env python3
"""Prints a made-up title for each page of bench/links.stet's encyclopedia, out of order.

    bench/titles.py 20000000 > FOLDER/titles

Half the pages are in namespace 0.
"""
import random
import string
import sys

count = int(sys.argv[1])
rng = random.Random(1)
words = ["".join(rng.choices(string.ascii_lowercase, k=rng.randrange(3, 11))) for _ in range(4096)]
for number in range(count):
    page = number * 7919 % count
    mixed = page * 2654435761 >> 7
    namespace = (0, 0, 0, 0, 1, 2, 10, 14)[mixed % 8]
    sys.stdout.write(f"{page}\t{namespace}\t{words[mixed % 4096]}_{words[mixed % 4093]}_{page}\n")
