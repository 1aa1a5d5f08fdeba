"""The sites that the Python scripts in test/ and slow/ plan.

A lamp or a banner is its height, area and weight, and a spot is its place, friction and max-bags.
Some scripts record what certain seeds' sites get, so keep the order in which numbers are drawn.
"""
import math
import random

from model import DIAMETER, PATH_WIDTH

# This pole falls if rope b goes slack, which first happens in a wind from about 67°.
TOP_HEAVY = {
    "height": 7, "collar": 6.4, "weight": 90, "max_lean": 3,
    "lamps": [(6.8, 0.3, 33)], "banners": [(6, 2.3, 1)],
    "stretch": 4, "safe_load": 800, "rope_weight": 0.1, "knots": 2, "max_count": 4,
    "winds": (33, 59), "bag": 40, "safety": 1.5, "path": [],
    "spots": {
        "a": ((-3.4, 12.3), 0.5, 99),
        "b": ((-10.5, -6.7), 0.4, 99),
        "c": ((2.2, -3.2), 0.5, 99),
    },
}


def place(angle, radius, digits):
    return round(radius * math.cos(angle), digits), round(radius * math.sin(angle), digits)


def ring(rng, count, room, scatter, farthest, digits):
    """Spots all round the pole, each within `scatter` of its share of the circle.

    `room` draws a spot's max-bags.
    """
    return {
        f"a{i}": (
            place(math.tau * (i + scatter * rng.random()) / count, rng.uniform(4, farthest), digits),
            rng.randint(3, 8) / 10,
            room(),
        )
        for i in range(count)
    }


def courtyard(rng):
    height = rng.randint(7, 12)
    count = rng.randint(4, 8)
    return {
        "height": height,
        "collar": height - rng.randint(1, 2),
        "weight": rng.randint(20, 150),
        "lamps": [(height, 0.2, 8)],
        "banners": [(5, rng.randint(1, 6), 3)],
        "stretch": rng.choice([0.05, 1, 4]),
        "safe_load": rng.choice([150, 500]),
        "headroom": rng.choice([2, 2.5, 3]),
        "path": [place(rng.uniform(0, math.tau), radius, 2) for radius in (12, 2, 12)],
        "spots": ring(rng, count, lambda: rng.randint(8, 30), scatter=1, farthest=11, digits=2),
        "max_lean": 2, "rope_weight": 0.08, "knots": 2, "max_count": 5,
        "winds": (35, 55), "bag": 20, "safety": 1.5,
    }


def varied(rng):
    """A courtyard with other settings, no path, and room for bags so small that they hide little."""
    site = courtyard(rng)

    def fittings(most_area, most_weight):
        return [
            (rng.randint(4, site["height"]), rng.randint(1, most_area) / 10, rng.randint(1, most_weight))
            for _ in range(rng.randint(0, 3))
        ]

    return site | {
        "lamps": fittings(4, 25),
        "banners": fittings(25, 3),
        "path": [],
        "spots": {name: (*spot[:2], 9999) for name, spot in site["spots"].items()},
        "safe_load": 800,
        "max_lean": rng.choice([0.5, 3, 8]),
        "knots": rng.choice([0, 1.25, 3]),
        "max_count": rng.randint(3, 6),
        "winds": (rng.randint(15, 45), rng.randint(45, 90)),
        "bag": rng.choice([1, 2.5]),
        "safety": rng.choice([1, 1.5, 2.25]),
    }


def sagging(rng):
    """A light mast on heavy ropes, whose weight counts for much beside their tension."""
    return courtyard(rng) | {
        "weight": rng.randint(10, 60),
        "banners": [(5, rng.randint(1, 3), 1)],
        "stretch": rng.choice([0.05, 0.3, 4]),
        "rope_weight": rng.choice([0.2, 0.5]),
        "winds": (rng.randint(10, 30), rng.randint(30, 60)),
    }


def cramped_ring(rng, count):
    """Some of these spots have little room."""

    def room():
        return rng.randint(5, 30) if rng.random() < 0.4 else 9999

    return ring(rng, count, room, scatter=0.8, farthest=13, digits=1)


def crowded(rng):
    """Three to five ropes, little room at some spots, and a path that bends near the pole."""
    height, count, banners = rng.randint(6, 12), rng.randint(4, 10), rng.randint(20, 45)
    return {
        "height": height,
        "collar": round(height * rng.uniform(0.6, 0.9), 1),
        "weight": rng.randint(20, 150),
        "max_lean": rng.choice([1, 2, 3, 3, 8]),
        "lamps": [
            (height - 0.25, rng.randint(1, 5) / 10, rng.randint(3, 30)) for _ in range(rng.randint(0, 2))
        ],
        "banners": [
            (round(height * rng.uniform(0.5, 0.9), 1), rng.randint(5, 30) / 10, 1)
            for _ in range(rng.randint(1, 3))
        ],
        "stretch": rng.choice([0.3, 1.5, 4, 10]),
        "safe_load": rng.choice([200, 350, 800]),
        "max_count": rng.randint(3, 5),
        "winds": (banners, banners + rng.randint(0, 40)),
        "bag": rng.choice([15, 25, 40]),
        "headroom": rng.choice([2.5, 2.5, 3.5]),
        "path": [place(rng.uniform(0, math.tau), radius, 1) for radius in (14, 2.5, 14)],
        "spots": cramped_ring(rng, count),
        "rope_weight": 0.1, "knots": 2, "safety": 1.5,
    }


def ranged(site, rng):
    return site | {"tolerance": rng.choice([1, 5, 10, 20, 20, 30, 50])}


def named(site, rng):
    """Adds use lines, for up to three of the site's spots, or for one and some new ones beside it."""
    if rng.random() < 0.5:
        return site | {"use": rng.sample(list(site["spots"]), rng.choice([1, 1, 2, 2, 3]))}

    name = rng.choice(list(site["spots"]))
    spot, friction, _ = site["spots"][name]
    beside = {}
    for i, farther in enumerate([1.2, 0.8][: rng.randint(1, 2)]):
        at = complex(*spot) * complex(farther, rng.choice([0, 0.03, 0.2]) * rng.uniform(-1, 1))
        beside[f"b{i}"] = (round(at.real, 2), round(at.imag, 2)), friction, rng.choice([4, 6, 9999, 9999])
    return site | {"spots": site["spots"] | beside, "use": [name, *beside], "max_count": 3 + len(beside)}


def six_named(rng):
    site = crowded(rng) | {"path": [], "spots": cramped_ring(rng, 6), "max_count": 6}
    return site | {"use": list(site["spots"])}


def two_named_of_many(rng):
    site = crowded(rng) | {"path": [], "spots": cramped_ring(rng, rng.randint(15, 30)), "max_count": 5}
    return site | {"use": rng.sample(list(site["spots"]), 2)}


def thirty_spots(rng, room):
    """With no path, every spot is usable."""
    site = crowded(rng) | {"path": [], "max_count": 4}
    return site | {"spots": ring(rng, 30, lambda: room, scatter=0.5, farthest=13, digits=2)}


def drawn(count):
    sites = {"top-heavy": TOP_HEAVY, "bannerless": TOP_HEAVY | {"banners": []}}
    sites |= {f"courtyard {seed}": courtyard(random.Random(seed)) for seed in range(count)}
    sites |= {f"varied {seed}": varied(random.Random(-1 - seed)) for seed in range(count * 2 // 3)}
    sites |= {f"sagging {seed}": sagging(random.Random(seed + 0.5)) for seed in range(count // 2)}
    sites |= {f"crowded {seed}": crowded(random.Random(seed)) for seed in range(count // 2)}
    return sites


def site_text(site):
    lines = [
        f"pole height={site['height']} collar={site['collar']} diameter=0.1"
        f" weight={site['weight']} max-lean={site['max_lean']}",
        f"rope stretch={site['stretch']} at=200 safe-load={site['safe_load']} diameter={DIAMETER}"
        f" weight={site['rope_weight']} knots={site['knots']} max-count={site['max_count']}"
        f" tolerance={site.get('tolerance', 0)}",
        "wind banners={} storm={}".format(*site["winds"]),
        f"sandbag weight={site['bag']} safety={site['safety']}",
    ]
    for kind in ("lamp", "banner"):
        for height, area, weight in site[kind + "s"]:
            lines.append(f"{kind} height={height} area={area} weight={weight}")
    if site["path"]:
        places = " ".join(f"{x},{y}" for x, y in site["path"])
        lines.append(f"path width={PATH_WIDTH} headroom={site['headroom']} {places}")
    for name, ((x, y), friction, most) in site["spots"].items():
        lines.append(f"anchor {name} {x},{y} friction={friction} max-bags={most}")
    lines += [f"use {name}" for name in site.get("use", [])]
    return "\n".join(lines)
