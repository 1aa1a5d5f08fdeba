#!/usr/bin/env python3
"""Plans drawn sites, cuts their limits to what each plan needs, and plans them again.

The first layout is still safe after a cut, and the second was safe before it. So a perfect search
would find the same total both times. That's done with exact tensions, and then with a tolerance.
Set SITES and RANGED_SITES to draw more of each.
"""
import multiprocessing
import os
import random
import re
from collections import Counter, namedtuple

import program
from sites import crowded, ranged, site_text

Plan = namedtuple("Plan", "bags total worst_load")

# Few sites are best with five ropes, so these are always tried.
FIVE_ROPE_SEEDS = {85, 152, 198}

# The totals that these seeds' sites had before tensions were tuned. None may get dearer.
EARLIER_TOTALS = {
    0: 21, 2: 29, 4: 11, 6: 11, 7: 65, 8: 38, 9: 56, 11: 118, 14: 29, 15: 150, 18: 49, 19: 29,
    20: 32, 22: 15, 24: 75, 25: 6, 27: 54, 28: 17, 30: 23, 31: 7, 34: 23, 36: 24, 37: 30, 38: 19,
    40: 25, 41: 49, 44: 20, 45: 6, 48: 21, 49: 37, 50: 18, 51: 16, 52: 26, 53: 11, 55: 15, 56: 20,
}


def plan(site):
    """Returns None if the site is refused."""
    text, refusal = program.answer(site_text(site))
    if refusal:
        return None

    bags = {row.name: row.bags for row in program.rope_table(text)}
    return Plan(bags, sum(bags.values()), int(re.search(r"carries (\d+) kg", text)[1]))


def cut_room(site, first):
    return site | {
        "spots": {
            name: (place, friction, first.bags.get(name, most))
            for name, (place, friction, most) in site["spots"].items()
        }
    }


def cut_load(site, first):
    return site | {"safe_load": first.worst_load}


CUTS = {"max-bags": cut_room, "safe-load": cut_load}


def plans(site):
    """A site's plan, and its plan after each cut."""
    first = plan(site)
    return first and {"none": first} | {name: plan(cut(site, first)) for name, cut in CUTS.items()}


def measure(draw, seeds, rope_counts, one_in=2, earlier_totals={}):
    """At least one site in `one_in` has to get a plan, and some plan to have each of `rope_counts`."""
    drawn = [draw(random.Random(seed)) for seed in seeds]
    with multiprocessing.Pool() as pool:
        results = pool.map(plans, drawn, chunksize=1)
    sites = {seed: found for seed, found in zip(seeds, results) if found}
    for seed in earlier_totals.keys() & seeds:
        assert seed in sites and sites[seed]["none"].total <= earlier_totals[seed], f"site {seed} got worse"

    ropes = Counter(len(found["none"].bags) for found in sites.values())
    print(f"{len(sites)} plans, by their number of ropes: {dict(sorted(ropes.items()))}")
    allowed = set(range(3, max(site["max_count"] for site in drawn) + 1))
    assert one_in * len(sites) >= len(seeds) and rope_counts <= set(ropes) <= allowed, "too few plans"

    most_missed = 0
    for name in CUTS:
        refused = [seed for seed, found in sites.items() if not found[name]]
        totals = {seed: (found["none"].total, found[name].total) for seed, found in sites.items() if found[name]}
        changed = {seed: (a, b) for seed, (a, b) in totals.items() if abs(b - a) > max(1, a / 10)}
        print(f"{name}: {len(refused)} refused {refused}, {len(changed)} changed much {changed}")
        print(f"{name}: {sum(a != b for a, b in totals.values())} changed at all")
        most_missed = max(most_missed, len(refused) + len(changed))
    assert 100 * most_missed <= len(sites), "more than one site in a hundred was missed"


def main():
    seeds = sorted(FIVE_ROPE_SEEDS.union(range(int(os.environ.get("SITES", 60)))))
    measure(crowded, seeds, {3, 4, 5}, earlier_totals=EARLIER_TOTALS)
    print("With a tolerance:")
    measure(lambda rng: ranged(crowded(rng), rng), range(int(os.environ.get("RANGED_SITES", 10))), {3, 4})


if __name__ == "__main__":
    main()
