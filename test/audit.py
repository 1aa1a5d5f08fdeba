#!/usr/bin/env python3
"""Plans drawn sites with the built program, and audits what it prints with model.py and catenary.py.

Set SITES to draw more of them.
"""
import functools
import itertools
import math
import multiprocessing
import os
import random
import re

import catenary
import program
from model import LEAN_MARGIN, Mast, Wind, is_over_path, least_tension
from sites import drawn, site_text

ALLOWANCE = 1 / math.cos(math.radians(2.5))
SIDES = (-1, 1)
COMPASS = ["N", "NE", "E", "SE", "S", "SW", "W", "NW"]


def is_rounded(printed, value, step, up):
    """Allows for the model's own error, and for the fine sweep's allowance of 2.4 in a million."""
    error = 1e-5 * max(value, step)
    least = value if up else value - step / 2
    return least - error <= float(printed) <= least + step + error


def worst(rest_in, measure, speeds):
    """The greatest that `measure` gets, in the winds that NOTES.md says are tried at `speeds`.

    `rest_in` gives the pole's rest for a wind and a side.
    """
    found = []
    for speed, has_banners in zip(speeds, (True, False)):

        def at(quarter, allowance=1):
            wind = Wind(speed, has_banners, quarter % 1440 / 4, allowance)
            return max(measure(rest_in(wind, side)) for side in SIDES)

        coarse = [at(20 * i, ALLOWANCE) for i in range(72)]
        found += coarse

        # Trying all 1,440 directions would be slow, so this climbs each of the highest peaks.
        for i, value in enumerate(coarse):
            if value >= max(coarse[i - 1], coarse[i - 71], 0.97 * max(coarse)):
                peak = 20 * i
                for step in (10, 5, 3, 2, 1):
                    peak = max(peak - step, peak, peak + step, key=at)
                found.append(at(peak))
    return max(found)


class Rigging:
    """The model's pole, with a tension for each anchor's name, their bags, and the limits printed."""

    def __init__(self, site, tensions, bags, limits):
        self.site, self.tensions, self.bags = site, tensions, bags
        self.limits = limits  # with the banners up, and down
        self.seen = {f"{min(len(site[kind]), 2)} {kind}" for kind in ("lamps", "banners")}
        self.names = list(tensions)
        self.mast = Mast(site, tensions)
        self.rest = functools.cache(self.mast.rest)

    def worst(self, measure, speeds):
        """Also checks that each rest that it looks at is safe."""
        return worst(self.safe_rest, measure, speeds)

    @functools.cache
    def safe_rest(self, wind, side):
        site, rest = self.site, self.rest(wind, side)
        assert LEAN_MARGIN * rest.lean <= site["max_lean"], f"it leans too far in {wind}"
        for name, bags, peak, ballast in zip(self.names, self.bags, rest.peaks, rest.ballasts):
            assert peak <= site["safe_load"], f"{name} is overloaded in {wind}"
            assert ballast <= bags * site["bag"], f"{name} moves in {wind}"
        return rest

    def check_wind(self, wind, side):
        for height, is_slack in self.mast.heights_over_path(self.safe_rest(wind, side)):
            self.seen.add("slack over the path" if is_slack else "tight over the path")
            assert height >= self.site["headroom"], f"a rope is too low in {wind}"

    def check_rules(self):
        """Tries the pole from upright too, and at speeds and bearings that the program never does."""
        asked, rng = self.site["winds"], random.Random(0)
        assert asked[0] <= self.limits[0] <= self.limits[1] >= asked[1], "its limits are too low"
        for speed, has_banners in {*zip(asked + self.limits, (True, False) * 2)}:
            for bearing in range(0, 360, 5):
                self.check_wind(Wind(speed, has_banners, bearing), 0)

        for limit, has_banners in zip(self.limits, (True, False)):
            for i in range(72):
                bearing = 5 * (i + rng.random())
                self.check_wind(Wind(limit, has_banners, bearing), rng.choice(SIDES))
                self.check_wind(Wind(limit * rng.random() ** 0.3, has_banners, bearing), i % 3 - 1)

                gust = Wind(limit + math.ceil(limit / 10) * rng.random() ** 0.1, has_banners, bearing)
                fallen = self.site["max_lean"] + 5
                if self.rest(gust, 0).lean > fallen:
                    assert self.mast.rest_as_it_rises(gust).lean <= fallen, f"it falls in {gust}"

    def check_real_ropes(self):
        """Rigged as the plan says, with ropes that really hang, the mast keeps every rule."""
        site, rng = self.site, random.Random(0)
        mast, winds = catenary.Mast(site, self.tensions), [Wind(0, True, 0)]
        for limit, has_banners in zip(self.limits, (True, False)):
            winds += [Wind(limit, has_banners, 30 * (i + rng.random())) for i in range(12)]

        for wind in winds:
            lean, ropes = mast.rest(wind)
            assert lean <= site["max_lean"], f"it really leans {lean}° in {wind}"
            for name, bags, (pull, tension, points) in zip(self.names, self.bags, ropes):
                ballast = site["safety"] * (pull[2] + math.hypot(*pull[:2]) / site["spots"][name][1])
                assert ballast <= bags * site["bag"], f"{name} really needs {ballast} kg in {wind}"
                assert tension <= site["safe_load"], f"{name} really carries {tension} kg in {wind}"
                for x, y, z in points:
                    if is_over_path(complex(x, y), site["path"]):
                        assert z >= site["headroom"], f"{name} really hangs at {z} m in {wind}"


class Audit(Rigging):
    """One printed plan, and the model's pole rigged as it says."""

    def __init__(self, site, text):
        self.text = text
        speeds = [int(speed) for speed in re.findall(r"(\d+) km/h", text)]
        if site["banners"]:
            assert speeds[0] == speeds[-1], "the table is for another wind"
        self.rows = program.rope_table(text)
        tensions, bags = {row.name: row.tension for row in self.rows}, [row.bags for row in self.rows]
        super().__init__(site, tensions, bags, (speeds[-1], speeds[-2]))
        self.ranges = [row.ends for row in self.rows]
        self.corners = [self]
        if site.get("tolerance"):
            self.corners = [self.set_to(mix) for mix in itertools.product(*self.ranges)]

    def set_to(self, mix):
        return Rigging(self.site, dict(zip(self.names, mix)), self.bags, self.limits)

    def worst_corner(self, measure, speeds):
        return max(corner.worst(measure, speeds) for corner in self.corners)

    def check_all(self):
        self.check_rules()
        self.check_real_ropes()
        self.check_ranges()
        self.check_rigging()
        self.check_named_spots()
        self.check_obstacles()
        self.check_compass()
        self.check_extremes()

    def check_ranges(self):
        """Tries mixes that aren't whole kilograms, as well as corners."""
        percent, rng = self.site.get("tolerance", 0), random.Random(0)
        advice = "upright.\nMeasure them each day with the pole upright, and keep each within its range.\n"
        assert (advice in self.text) == ("Range" in self.text) == (percent > 0)
        for (name, tension), ends in zip(self.tensions.items(), self.ranges):
            assert ends == (tension * (100 - percent) // 100, -(-tension * (100 + percent) // 100))
            assert ends[0] >= least_tension(self.site, name), f"{name} may be too loose"

        if percent > 0:
            inside = [self.set_to([rng.uniform(*ends) for ends in self.ranges]) for _ in range(2)]
            for mix in [self.corners[0], self.corners[-1], rng.choice(self.corners[1:-1]), *inside]:
                mix.check_rules()
                mix.check_real_ropes()

    def check_rigging(self):
        site = self.site
        assert 3 <= len(set(self.names)) == len(self.names) <= site["max_count"]
        for i, (name, place, cut, tight, *_) in enumerate(self.rows):
            rope = self.corners[0].mast.ropes[i]  # at the low end of its range
            assert tuple(map(float, place.split(","))) == rope.anchor[:2], f"{name} is misplaced"
            needed = rope.length + site["knots"]
            assert needed <= float(cut) < needed + 0.1, f"{name} is cut wrong"
            assert tight == f"{rope.span:.2f}", f"{name}'s tight length"

            ballast = self.worst_corner(lambda rest: rest.ballasts[i], site["winds"])
            most = site["spots"][name][2]
            assert self.bags[i] == math.ceil(ballast / site["bag"]) <= most, f"{name}'s bags"

        outward = [complex(*rope.anchor[:2]) / rope.span for rope in self.mast.ropes]
        net = sum(way * tension for way, tension in zip(outward, self.tensions.values()))
        assert abs(net) <= sum(map(abs, outward)), "the tensions don't balance, to within 1 kg each"

        total = sum(float(row.cut) for row in self.rows)
        assert (
            f"\nBring {sum(self.bags)} sandbags of {site['bag']} kg and {total:.1f} m of rope,"
            f" with {site['knots']} m of each length for knots.\n"
        ) in self.text, "the totals are wrong"

    def check_named_spots(self):
        asked = self.site.get("use", [])
        assert set(asked) <= set(self.names), f"{asked} don't all have ropes"
        line = f"for knots.\nAs you asked, the ropes include: {', '.join(asked)}.\n"
        assert line in self.text if asked else "As you asked" not in self.text, f"{asked} were named"

    def check_obstacles(self):
        places = {"the pole": (0, 0)} | {name: self.site["spots"][name][0] for name in self.names}
        near = [name for name, at in places.items() if is_over_path(complex(*at), self.site["path"], 1)]
        line = f"Fence off what stands in the path or within 1 m of it: {', '.join(near)}.\n\n"
        assert line in self.text if near else "Fence off" not in self.text, f"{near} are in the way"

    def check_compass(self):
        table = self.text.split("with everything up:\n")[1].split("\n\n")[0]
        heading, *rows = [re.split(r"  +", line) for line in table.splitlines()]
        assert heading == ["Wind from", "Lean", *self.names]
        assert [row[0] for row in rows] == COMPASS
        for i, (point, lean, *cells) in enumerate(rows):
            wind = Wind(self.limits[0], True, 45 * i)
            rest = max((self.rest(wind, side) for side in SIDES), key=lambda rest: rest.lean)
            assert is_rounded(lean.removesuffix("°"), rest.lean, 0.1, up=False), f"{point}'s lean"
            for name, cell, tension in zip(self.names, cells, rest.tensions, strict=True):
                assert is_rounded(cell.removesuffix(" kg"), tension, 1, up=True), f"{name}, {point}"

    def check_extremes(self):
        printed = re.search(
            r"\nAt worst, the pole leans (\S+)° and a rope carries (\d+) kg\.\n"
            r"The hinge and its base must take (\d+) kg down and (\d+) kg sideways\.\n"
            r"The pole's own strength wasn't checked\.\n\Z",
            self.text,
        )
        figures = [
            ("lean", 0.1, lambda rest: LEAN_MARGIN * rest.lean),
            ("tension", 1, lambda rest: max(rest.peaks)),
            ("load down", 1, lambda rest: rest.down),
            ("load sideways", 1, lambda rest: rest.sideways),
        ]
        for figure, (title, step, measure) in zip(printed.groups(), figures):
            worst = self.worst_corner(measure, self.limits)
            assert is_rounded(figure, worst, step, up=True), f"the worst {title} is {worst}"


def audit(title, site):
    """Returns what the site's plan tested, or None if there's no plan."""
    text, refusal = program.answer(site_text(site))
    if refusal:
        ending = f"\nOnly layouts that include these were tried: {', '.join(site.get('use', []))}.\n"
        assert refusal.endswith(ending) == ("use" in site), refusal
        return None

    try:
        plan = Audit(site, text)
        plan.check_all()
    except AssertionError as error:
        raise AssertionError(f"{title}: {error}\n{site_text(site)}\n\n{text}") from error
    return plan.seen


def main():
    sites = drawn(int(os.environ.get("SITES", 24)))
    with multiprocessing.Pool() as pool:
        results = dict(zip(sites, pool.starmap(audit, sites.items(), chunksize=1)))

    planned = [title.split()[0] for title, seen in results.items() if seen is not None]
    print(f"audited {len(planned)} plans")
    fewest = {"top-heavy": 1, "courtyard": 10, "varied": 5, "sagging": 5, "crowded": 5}
    for kind, least in fewest.items():
        assert planned.count(kind) >= least, f"too few plans for {kind} sites"

    wanted = {f"{count} {kind}" for count in range(3) for kind in ("lamps", "banners")}
    wanted |= {"slack over the path", "tight over the path"}
    missing = wanted.difference(*filter(None, results.values()))
    assert not missing, f"no plan had {missing}"


if __name__ == "__main__":
    main()
