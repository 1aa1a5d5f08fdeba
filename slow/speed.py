#!/usr/bin/env python3
"""Holds the built program, $PROGRAM, to the times in NOTES.md. Run it on an idle machine."""
import random
import sys
import time
from pathlib import Path

TOP = Path(__file__).resolve().parent.parent
sys.path.append(str(TOP / "test"))

import program
from sites import site_text, thirty_spots


def timed(text):
    """Returns whether the site gets a plan, and how many seconds its answer takes."""
    start = time.monotonic()
    is_planned = program.answer(text).plan is not None
    return is_planned, time.monotonic() - start


def measure(tolerance, times):
    text = (TOP / "examples/courtyard.txt").read_text()
    text = text.replace("tolerance=20", f"tolerance={tolerance}")
    example = max(timed(text + lines)[1] for lines in ("", "use well", "use steps\nuse bell"))
    runs = [
        timed(site_text(thirty_spots(random.Random(seed), room) | limits | {"tolerance": tolerance, "use": use}))
        for seed in range(8)
        for use in ([], ["a0", "a1"][: 1 + seed % 2])
        for room, limits in ((9999, {}), (6, {}), (9999, {"max_lean": 0.3}), (9999, {"safe_load": 50}))
    ]
    plan = max(seconds for is_planned, seconds in runs if is_planned)
    refusal = max(seconds for is_planned, seconds in runs if not is_planned)
    print(f"tolerance={tolerance}")
    print(f"the example: {example:.1f} s, slowest plan: {plan:.1f} s, slowest refusal: {refusal:.1f} s")
    assert example < 2 * times and plan < 10 * times and refusal < 30 * times


def main():
    measure(0, 1)
    measure(5, 3)
    measure(20, 3)


if __name__ == "__main__":
    main()
