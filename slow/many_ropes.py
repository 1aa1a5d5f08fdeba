#!/usr/bin/env python3
"""Gives the cuts of test/cuts.py to sites with six named ropes, and with two named among many spots.

Set SIX_SITES and MANY_SITES to draw more of each.
"""
import multiprocessing
import os
import random
import sys
from pathlib import Path

sys.path.append(str(Path(__file__).resolve().parent.parent / "test"))

from audit import audit
from cuts import measure
from sites import six_named, two_named_of_many

# The totals that these seeds' sites had with one contest. None may get dearer.
SIX_TOTALS = {
    0: 29, 2: 43, 3: 42, 4: 10, 5: 26, 6: 13, 7: 26, 8: 18, 9: 67, 10: 53, 11: 144, 12: 65, 14: 34,
    15: 38, 16: 43, 18: 49, 19: 33, 20: 39, 21: 21, 22: 14, 23: 50, 25: 8, 26: 78, 27: 53, 28: 20,
    29: 37, 30: 31, 31: 8,
}
MANY_TOTALS = {
    0: 22, 2: 30, 3: 33, 4: 9, 5: 28, 6: 10, 7: 21, 8: 15, 9: 56, 10: 41, 11: 68, 12: 62, 13: 106,
    14: 30, 15: 30, 16: 30, 18: 44, 19: 26, 20: 37, 21: 19, 22: 12, 23: 35, 24: 70, 25: 7, 26: 72,
    27: 45, 28: 14, 29: 32, 30: 20, 31: 6,
}


def main():
    sites = [
        (f"{draw.__name__} {seed}", draw(random.Random(seed)))
        for draw in (six_named, two_named_of_many)
        for seed in range(8)
    ]
    with multiprocessing.Pool() as pool:
        plans = sum(seen is not None for seen in pool.starmap(audit, sites, chunksize=1))
    print(f"audited {plans} plans")
    assert plans >= 12, "too few plans"

    print("Six named ropes:")
    seeds = range(int(os.environ.get("SIX_SITES", 32)))
    measure(six_named, seeds, {6}, earlier_totals=SIX_TOTALS)
    print("Two named among 15 to 30 spots:")
    seeds = range(int(os.environ.get("MANY_SITES", 32)))
    measure(two_named_of_many, seeds, {4, 5}, earlier_totals=MANY_TOTALS)


if __name__ == "__main__":
    main()
