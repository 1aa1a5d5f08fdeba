#!/usr/bin/env python3
"""Plans random sites with the built program, and audits what it prints with a separate model.

The model minimizes the pole's energy with no derivatives, and hangs slack ropes as catenaries.
"""
import math
import os
import random
import re
import subprocess

BAG, SAFETY, MAX_LEAN, DIAMETER, ROPE_WEIGHT = 20, 1.5, 2, 0.012, 0.08


def random_site(rng):
    def place(angle, radius):
        return round(radius * math.cos(angle), 2), round(radius * math.sin(angle), 2)

    height = rng.randint(7, 12)
    count = rng.randint(4, 8)
    return {
        "height": height,
        "collar": height - rng.randint(1, 2),
        "weight": rng.randint(20, 150),
        "area": rng.randint(1, 6),
        "stretch": rng.choice([0.05, 1, 4]),
        "safe_load": rng.choice([150, 500]),
        "headroom": rng.choice([2, 2.5, 3]),
        "path": [place(rng.uniform(0, math.tau), radius) for radius in (12, 2, 12)],
        "spots": {
            f"a{i}": (
                place(math.tau * (i + rng.random()) / count, rng.uniform(4, 11)),
                rng.randint(3, 8) / 10,
                rng.randint(8, 30),
            )
            for i in range(count)
        },
    }


def site_text(site):
    lines = [
        f"pole height={site['height']} collar={site['collar']} diameter=0.1"
        f" weight={site['weight']} max-lean={MAX_LEAN}",
        f"lamp height={site['height']} area=0.2 weight=8",
        f"banner height=5 area={site['area']} weight=3",
        f"rope stretch={site['stretch']} at=200 safe-load={site['safe_load']}"
        f" diameter={DIAMETER} weight={ROPE_WEIGHT} max-count=5",
        "wind banners=35 storm=55",
        f"sandbag weight={BAG}",
        f"path width=1.5 headroom={site['headroom']} "
        + " ".join(f"{x},{y}" for x, y in site["path"]),
    ]
    for name, ((x, y), friction, most) in site["spots"].items():
        lines.append(f"anchor {name} {x},{y} friction={friction} max-bags={most}")
    return "\n".join(lines)


def minimize(energy):
    """Nelder and Mead's method, started again from its answer in case the triangle collapsed."""
    best = 0j
    for size in (1e-3, 1e-4):
        corners = [(energy(p), p) for p in (best, best + size, best + size * 1j)]
        for _ in range(400):
            corners.sort(key=lambda corner: corner[0])
            (_, best), (_, second), (worst_energy, worst) = corners
            if abs(best - worst) < 1e-10:
                break
            middle = (best + second) / 2
            tries = [middle + reach * (middle - worst) for reach in (2, 1, -0.5)]
            new = min(((energy(p), p) for p in tries), key=lambda corner: corner[0])
            if new[0] < worst_energy:
                corners[2] = new
            else:
                corners[1:] = [(energy(p), p) for p in (middle, (best + worst) / 2)]
    return best


def rope_points(anchor, collar, length):
    """Points along a rope, which is straight if it's tight and a catenary if it's slack."""
    run, rise = math.dist(anchor[:2], collar[:2]), collar[2]
    shares = [i / 100 for i in range(101)]
    heights = [share * rise for share in shares]
    if length > math.hypot(run, rise) + 1e-9:
        low, high = 1e-9, 20
        for _ in range(60):
            z = (low + high) / 2
            is_long = math.sinh(z) / z > math.sqrt(length**2 - rise**2) / run
            low, high = (low, z) if is_long else (z, high)
        start = math.atanh(rise / length) - z
        heights = [run / (2 * z) * (math.cosh(start + 2 * z * s) - math.cosh(start)) for s in shares]
    return [
        (complex(*anchor[:2]) * (1 - share) + complex(*collar[:2]) * share, height)
        for share, height in zip(shares, heights)
    ]


def is_over_path(point, path):
    for a, b in zip(path, path[1:]):
        a, b = complex(*a), complex(*b)
        share = min(max(((point - a) / (b - a)).real, 0), 1)
        if abs(point - a - share * (b - a)) <= 0.75:
            return True
    return False


def audit(site, stays, speed, has_banners, seen):
    """Checks every rule in one wind, and returns the greatest ballast that each anchor needs."""
    pressure = 1.3 * 0.5 * 1.225 * (speed / 3.6) ** 2 / 9.80665
    stiffness = 200 / (site["stretch"] / 100)
    ropes = []
    for name, tension, _ in stays:
        anchor = (*site["spots"][name][0], 0)
        span = math.dist(anchor, (0, 0, site["collar"]))
        ropes.append((anchor, span, span / (1 + tension / stiffness)))

    loads = [(site["height"] / 2, site["height"] * 0.1, site["weight"]), (site["height"], 0.2, 8)]
    loads += [(site["collar"], span * DIAMETER / 2, span * ROPE_WEIGHT / 2) for _, span, _ in ropes]
    loads += [(5, site["area"], 3)] * has_banners

    def along_pole(tilt, height):
        return height * tilt.real, height * tilt.imag, height * math.sqrt(1 - abs(tilt) ** 2)

    needs = [0] * len(stays)
    for degrees in range(0, 360, 5):
        east, north = math.sin(math.radians(degrees)), math.cos(math.radians(degrees))

        def energy(tilt):
            total = 0
            for height, area, weight in loads:
                x, y, z = along_pole(tilt, height)
                total += weight * (z - height) - pressure * area * (x * east + y * north)
            collar = along_pole(tilt, site["collar"])
            for anchor, _, length in ropes:
                total += stiffness / length * max(math.dist(anchor, collar) - length, 0) ** 2 / 2
            return total

        tilt = minimize(energy)
        assert math.degrees(math.asin(abs(tilt))) <= MAX_LEAN, "it leans too far"
        collar = along_pole(tilt, site["collar"])
        for i, ((name, _, bags), (anchor, _, length)) in enumerate(zip(stays, ropes)):
            span = math.dist(anchor, collar)
            tension = stiffness * max(span / length - 1, 0)
            assert tension <= site["safe_load"], f"{name} is overloaded"

            drag = pressure * DIAMETER * span / 2
            lift = tension * collar[2] / span + drag
            slide = tension * math.dist(anchor[:2], collar[:2]) / span + drag
            needs[i] = max(needs[i], SAFETY * (lift + slide / site["spots"][name][1]))
            assert needs[i] <= bags * BAG, f"{name} moves"

            for point, height in rope_points(anchor, collar, length):
                if is_over_path(point, site["path"]):
                    seen.add("slack over the path" if tension == 0 else "tight over the path")
                    assert height >= site["headroom"], f"{name} is too low"
    return needs


def main():
    seen, planned = set(), 0
    for seed in range(int(os.environ.get("SITES", 24))):
        site = random_site(random.Random(seed))
        run = subprocess.run(
            [os.environ["PROGRAM"]], input=site_text(site), capture_output=True, text=True
        )
        if run.returncode == 1:
            assert run.stderr.startswith("No safe layout"), run.stderr
            continue
        assert run.returncode == 0, run.stderr
        print(f"site {seed}")
        planned += 1

        take_down, bare_limit = map(int, re.findall(r"(\d+) km/h", run.stdout)[:2])
        assert take_down >= 35 and bare_limit >= 55
        rows = re.findall(r"^(a\d+) .* (\S+) m +\S+ m +(\d+) kg +(\d+)$", run.stdout, re.M)
        stays = [(name, int(tension), int(bags)) for name, _, tension, bags in rows]
        assert 3 <= len({name for name, _, _ in stays}) == len(stays) <= 5
        for name, cut, tension, _ in rows:
            span = math.dist((*site["spots"][name][0], 0), (0, 0, site["collar"]))
            needed = span / (1 + int(tension) / 200 * site["stretch"] / 100) + 2
            assert needed <= float(cut) < needed + 0.1, f"{name} is cut wrong"

        audit(site, stays, take_down, True, seen)
        audit(site, stays, bare_limit, False, seen)
        asked = zip(audit(site, stays, 35, True, seen), audit(site, stays, 55, False, seen))
        for (name, _, bags), needs in zip(stays, asked):
            assert bags == math.ceil(max(needs) / BAG) <= site["spots"][name][2], f"{name}'s bags"

    assert planned >= 10 and len(seen) == 2, f"the sites tested too little: {planned}, {seen}"


main()
