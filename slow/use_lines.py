#!/usr/bin/env python3
"""Gives drawn sites with use lines the checks of test/audit.py and test/cuts.py.

Set SITES and RANGED_SITES to cut more of each.
"""
import multiprocessing
import os
import random
import sys
from pathlib import Path

sys.path.append(str(Path(__file__).resolve().parent.parent / "test"))

from audit import audit
from cuts import measure
from sites import crowded, named, ranged


def is_planned_and_audited(seed):
    rng = random.Random(seed)
    return audit(f"named {seed}", named(crowded(rng), rng)) is not None


def main():
    with multiprocessing.Pool() as pool:
        plans = sum(pool.map(is_planned_and_audited, range(40), chunksize=1))
    print(f"audited {plans} plans")
    assert plans >= 10, "too few plans"

    # A spot that's named at random is often blocked or cramped, so fewer sites get a plan.
    seeds = range(int(os.environ.get("SITES", 30)))
    measure(lambda rng: named(crowded(rng), rng), seeds, {3, 4, 5}, one_in=4)
    print("With a tolerance:")
    seeds = range(int(os.environ.get("RANGED_SITES", 4)))
    measure(lambda rng: named(ranged(crowded(rng), rng), rng), seeds, {4, 5}, one_in=4)


if __name__ == "__main__":
    main()
