#!/usr/bin/env python3
"""Audits plans for drawn sites with a tolerance, rigs them well and badly, and audits what --check prints.

Set SITES to draw more of them.
"""
import functools
import math
import multiprocessing
import os
import random
import re
from collections import Counter

import program
from audit import Audit, Rigging, is_rounded, worst
from model import LEAN_MARGIN, Mast, least_tension
from sites import TOP_HEAVY, crowded, ranged, sagging, site_text, varied

# Between them, these have three ropes and four, and break every rule in a wind.
SEEDS = {2, 4, 8, 41}


def check(site, ropes):
    """Takes each rope's name, tension and bags. Returns the limits, if any, the reasons and the text."""
    lines = ["rigged {} tension={} bags={}".format(*rope) for rope in ropes]
    result = program.run("\n".join([site_text(site), *lines]), "--check")
    speeds = [int(speed) for speed in re.findall(r"(\d+) km/h", result.stdout)]
    reasons = re.findall(r"^  (.*)$", result.stdout, re.M)
    assert result.returncode == (1 if reasons else 0) and not result.stderr, result
    return (speeds[0], speeds[-1]) if speeds else None, reasons, result.stdout


def check_warnings(site, mast, text):
    """There's no mast if it got no limits."""
    ending = "No procession path was given, so headroom wasn't checked.\n" * (not site["path"])
    if mast:
        down, sideways = re.search(r"(\d+) kg down and (\d+) kg sideways", text).groups()
        assert is_rounded(down, mast.worst(lambda rest: rest.down, mast.limits), 1, up=True), text
        assert is_rounded(sideways, mast.worst(lambda rest: rest.sideways, mast.limits), 1, up=True), text
        ending += f"The hinge and its base must take {down} kg down and {sideways} kg sideways.\n"
    ending += "The pole's own strength wasn't checked.\n"
    assert re.split(r"asked for.\n(?:  .*\n)*", text)[1] == ending, text


def rig_well(plan, rng):
    """Readings within the ranges pass, with limits no lower than the plan's."""
    mix = [rng.choice([*ends, rng.randint(*ends)]) for ends in plan.ranges]
    ropes = list(zip(plan.names, mix, plan.bags))
    rng.shuffle(ropes)
    limits, reasons, _ = check(plan.site, ropes)
    assert not reasons and limits[0] >= plan.limits[0] and limits[1] >= plan.limits[1], (ropes, limits)


def broken_rules(site, ropes, speeds):
    """The model's reasons. It has none for the headroom, which the program judges more strictly."""
    # This mast may well break the rules, so its rests are measured without a Rigging's checks.
    rest_in = functools.cache(Mast(site, {name: tension for name, tension, _ in ropes}).rest)
    lean = worst(rest_in, lambda rest: rest.lean, speeds)
    gusts = [speed + math.ceil(speed / 10) for speed in speeds]
    if max(lean, worst(rest_in, lambda rest: rest.lean, gusts)) > site["max_lean"] + 5:
        return ["The pole can fall."]

    reasons = ["The pole leans too far."] * (LEAN_MARGIN * lean > site["max_lean"])
    for i, (name, _, bags) in enumerate(ropes):
        if worst(rest_in, lambda rest: rest.peaks[i], speeds) > site["safe_load"]:
            reasons.append(f"{name} is overloaded.")
        needed = math.ceil(worst(rest_in, lambda rest: rest.ballasts[i], speeds) / site["bag"])
        if needed > bags:
            reasons.append(f"{name} needs more sandbags: {needed} in all.")
    return reasons


def rig_badly(plan, rng):
    """The reasons are the model's, and the limits are safe and the highest. Returns what was seen."""
    site, scale = plan.site, rng.choice([0.2, 0.6, 1.5, 4])
    ropes = [
        (name, max(round(tension * scale * rng.uniform(0.6, 1.4)), least_tension(site, name)), bags)
        for (name, tension), bags in zip(plan.tensions.items(), plan.bags)
    ]
    rng.shuffle(ropes)
    limits, reasons, text = check(site, ropes)
    expected = broken_rules(site, ropes, site["winds"])
    assert [each for each in reasons if "too low" not in each] == expected, (ropes, reasons, expected)

    mast = None
    if limits:
        names, tensions, bags = zip(*ropes)
        mast = Rigging(site | {"winds": limits}, dict(zip(names, tensions)), bags, limits)
        mast.check_rules()
        mast.check_real_ropes()
    check_warnings(site, mast, text)
    if not site["path"]:
        take_down, bare = limits or (-1, -1)
        assert broken_rules(site, ropes, (0, bare + 1)), (ropes, limits)
        assert take_down == bare or broken_rules(site, ropes, (take_down + 1, 0)), (ropes, limits)
    return ["limits" if limits else "no limits", *(reason.split()[-1] for reason in reasons)]


def audit(seed):
    rng = random.Random(seed)
    site = ranged((varied, crowded, sagging)[seed % 3](rng) if seed else TOP_HEAVY, rng)
    text, refusal = program.answer(site_text(site))
    if refusal:
        return []

    try:
        plan = Audit(site, text)
        plan.check_all()
        for _ in range(20):
            rig_well(plan, rng)
        return ["plans", *(seen for _ in range(3) for seen in rig_badly(plan, rng))]
    except AssertionError as error:
        raise AssertionError(f"site {seed}: {error}\n{site_text(site)}\n\n{text}") from error


def main():
    seeds = sorted(SEEDS.union(range(int(os.environ.get("SITES", 0)))))
    with multiprocessing.Pool() as pool:
        results = pool.map(audit, seeds, chunksize=1)

    seen = Counter(each for result in results for each in result)
    print(dict(seen))
    missing = {"limits", "no limits", "fall.", "far.", "low.", "overloaded.", "all."} - set(seen)
    assert not missing, f"no check gave {missing}"


if __name__ == "__main__":
    main()
