"""A rigged pole whose ropes hang as exact elastic catenaries, under their weight and the wind.

It makes none of the program's approximations, so it judges whether a plan is safe, and not whether
its figures follow the program's formulas. Vectors are tuples of east, north and up.
"""
import math
from collections import namedtuple

from model import DIAMETER, pressure, settle, unit_vector

# `pull` is the rope's force on its anchor, and `tension` is the most that any part of it carries.
Hanging = namedtuple("Hanging", "pull tension points")
ZERO = (0, 0, 0)


def plus(a, b, times):
    return a[0] + times * b[0], a[1] + times * b[1], a[2] + times * b[2]


def split(vector, load):
    """Its parts across and against the load, and then those two directions."""
    up = plus(ZERO, load, -1 / math.hypot(*load))
    rise = sum(a * b for a, b in zip(vector, up))
    level = plus(vector, up, -rise)
    run = math.hypot(*level)
    return run, rise, plus(ZERO, level, 1 / run), up


def bisect(is_past, low, high):
    for _ in range(50):
        middle = (low + high) / 2
        low, high = (low, middle) if is_past(middle) else (middle, high)
    return low


def pull_on_anchor(chord, load, length, stiffness):
    """`load` is the force on each meter. The rope's slope runs from sinh(m - z) to sinh(m + z)."""
    run, rise, across, up = split(chord, load)
    total = math.hypot(*load) * length

    def shape(z):
        tanh_m = rise / (length * (1 + total / (2 * stiffness * math.tanh(z))))
        return tanh_m, total * math.sqrt(max(1 - tanh_m**2, 0)) / (2 * math.sinh(z))

    def reach(z):
        return shape(z)[1] * length * (1 / stiffness + 2 * z / total)

    z = math.exp(bisect(lambda log_z: reach(math.exp(log_z)) < run, -15, 3))
    tanh_m, level = shape(z)
    return plus(plus(ZERO, across, level), up, level * math.sinh(math.atanh(tanh_m) - z))


def hang(anchor, pull, load, length, stiffness):
    level, first, across, up = split(pull, load)
    weight, points = math.hypot(*load), []
    for along in (length * i / 100 for i in range(101)):
        last = first + weight * along
        run = level * along / stiffness
        run += level * (math.asinh(last / level) - math.asinh(first / level)) / weight
        rise = (first + last) * along / (2 * stiffness)
        rise += (math.hypot(level, last) - math.hypot(level, first)) / weight
        points.append(plus(plus(anchor, across, run), up, rise))
    return Hanging(pull, math.hypot(level, max(abs(first), abs(last))), points)


class Mast:
    def __init__(self, site, tensions):
        """Rigs it as a volunteer would, by the pull at each anchor with the pole upright."""
        self.site, self.stiffness = site, 200 / (site["stretch"] / 100)
        self.anchors = [(*site["spots"][name][0], 0) for name in tensions]
        self.lengths = list(map(self.length_for, self.anchors, tensions.values()))

    def length_for(self, anchor, tension):
        chord, weight = plus((0, 0, self.site["collar"]), anchor, -1), self.site["rope_weight"]

        def pull(length):
            return pull_on_anchor(chord, (0, 0, -weight), length, self.stiffness)

        def is_too_long(length):
            force = pull(length)
            return math.hypot(*force) < tension or force[2] < 0

        length = bisect(is_too_long, math.hypot(*chord) / 2, 2 * math.hypot(*chord))
        assert math.hypot(*pull(length)) < tension + 1e-3, f"at {tension} kg it lies on the ground"
        return length

    def rest(self, wind):
        """Lets the pole go from upright, and returns its lean and how each rope hangs."""
        site, height = self.site, self.site["collar"]
        loads = [(site["height"] / 2, site["height"] * 0.1, site["weight"]), *site["lamps"]]
        loads += site["banners"] * wind.has_banners
        push = -unit_vector(wind.bearing) * pressure(wind.speed)
        on_rope = (push.real * DIAMETER, push.imag * DIAMETER, -site["rope_weight"])

        def pulls(tilt):
            collar = plus(ZERO, (tilt.real, tilt.imag, math.sqrt(1 - abs(tilt) ** 2)), height)
            return [
                pull_on_anchor(plus(collar, anchor, -1), on_rope, length, self.stiffness)
                for anchor, length in zip(self.anchors, self.lengths)
            ]

        def moment(tilt):
            level = push * sum(at * area for at, area, _ in loads)
            down = sum(at * weight for at, _, weight in loads)
            for pull, length in zip(pulls(tilt), self.lengths):
                x, y, z = plus(pull, on_rope, -length)
                level, down = level - height * complex(x, y), down + height * z
            return level + down * tilt / math.sqrt(1 - abs(tilt) ** 2)

        tilt = settle(moment, 0)
        return math.degrees(math.asin(abs(tilt))), [
            hang(anchor, pull, on_rope, length, self.stiffness)
            for anchor, pull, length in zip(self.anchors, pulls(tilt), self.lengths)
        ]
