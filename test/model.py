"""A model of a rigged pole that shares no code with the program.

It follows the rules in NOTES.md and README.md, so it can check each printed figure. Its ropes pull as
parabolas do, and hang over the path as catenaries. Level vectors are complex numbers,
east + north * 1j.
"""
import math
from collections import namedtuple
from fractions import Fraction

DIAMETER, PATH_WIDTH = 0.012, 1.5
PULL_MARGIN, LEAN_MARGIN = 1.02, 1.1
FALLEN_TILT = 0.8

# `allowance` multiplies the wind's push, as NOTES.md describes.
Wind = namedtuple("Wind", "speed has_banners bearing allowance", defaults=[1])
Rope = namedtuple("Rope", "anchor span length")
Rest = namedtuple("Rest", "lean collar tensions peaks ballasts down sideways")


def unit_vector(bearing):
    return complex(math.sin(math.radians(bearing)), math.cos(math.radians(bearing)))


def pressure(speed):
    return 1.3 * 0.5 * 1.225 * (speed / 3.6) ** 2 / 9.80665


def settle(moment, start):
    """Newton's method in short steps, turned downhill wherever the pole is unstable."""
    tilt = start + 1e-7 + 2e-7j
    for _ in range(500):
        here = moment(tilt)
        east, north = ((here - moment(tilt + nudge)) / 1e-8 for nudge in (1e-8, 1e-8j))
        xx, xy, yy = east.real, (east.imag + north.real) / 2, north.imag
        weakest = (xx + yy) / 2 - math.hypot((xx - yy) / 2, xy)
        xx, yy = xx - 2 * min(weakest, 0), yy - 2 * min(weakest, 0)
        step = complex(yy * here.real - xy * here.imag, xx * here.imag - xy * here.real)
        step /= xx * yy - xy * xy
        if weakest > 0 and abs(step) < 1e-9:
            return tilt + step
        step *= min(1, 0.005 / abs(step))
        while (moment(tilt + step) / step).real < -0.3 * (here / step).real:
            step /= 2
        tilt += step
        if abs(tilt) > FALLEN_TILT:
            return tilt
    raise AssertionError("it finds no rest")


def parabola_tension(span, length, stiffness, bowing):
    """Solves length × (1 + T / stiffness) = span + bowing / T², coming down from too high a T."""
    give = length / stiffness
    tension = max(span - length, 0) / give + (bowing / give) ** (1 / 3)
    while True:
        excess = length - span + give * tension
        step = (excess * tension**2 - bowing) / (2 * excess * tension + give * tension**2)
        tension -= step
        if step < 1e-9 * tension:
            return tension


def rope_points(anchor, collar, length):
    """Points along a rope, which is straight if it's tight and a catenary if it's slack."""
    run, rise = math.dist(anchor[:2], collar[:2]), collar[2]
    shares = [i / 100 for i in range(101)]
    heights = [share * rise for share in shares]
    if length > math.hypot(run, rise) + 1e-9:
        low, high = 1e-9, 20
        for _ in range(60):
            z = (low + high) / 2
            is_long = math.sinh(z) / z > math.sqrt(length**2 - rise**2) / run
            low, high = (low, z) if is_long else (z, high)
        start = math.atanh(rise / length) - z
        heights = [run / (2 * z) * (math.cosh(start + 2 * z * s) - math.cosh(start)) for s in shares]
    return [
        (complex(*anchor[:2]) * (1 - share) + complex(*collar[:2]) * share, height)
        for share, height in zip(shares, heights)
    ]


def is_over_path(point, path, margin=0):
    for a, b in zip(path, path[1:]):
        a, b = complex(*a), complex(*b)
        share = min(max(((point - a) / (b - a)).real, 0), 1)
        if abs(point - a - share * (b - a)) <= PATH_WIDTH / 2 + margin:
            return True
    return False


def least_tension(site, name):
    """A rope of weight W across a span S sags by W × S / (8 × T), which may be collar / 8."""
    weight, collar, x, y = (
        Fraction(str(number)) for number in (site["rope_weight"], site["collar"], *site["spots"][name][0])
    )
    return math.ceil(weight * (x * x + y * y + collar * collar) / collar)


class Mast:
    def __init__(self, site, tensions):
        """`tensions` has the initial tension for each anchor's name."""
        self.site = site
        self.stiffness = 200 / (site["stretch"] / 100)
        self.frictions = [site["spots"][name][1] for name in tensions]
        self.ropes = []
        for name, tension in tensions.items():
            anchor = (*site["spots"][name][0], 0)
            span = math.dist(anchor, (0, 0, site["collar"]))
            half_weight = site["rope_weight"] * span / 2
            slope = math.asin(site["collar"] / span)
            droop = math.asin(half_weight * math.cos(slope) / tension)  # at the anchor
            middle = tension * math.cos(droop) + half_weight * math.sin(slope)
            hanging = span * (1 + (half_weight * math.cos(slope) / middle) ** 2 / 6)
            self.ropes.append(Rope(anchor, span, hanging / (1 + middle / self.stiffness)))

    def loads(self, has_banners):
        """The height, area and weight of each thing that the pole carries."""
        site = self.site
        loads = [(site["height"] / 2, site["height"] * 0.1, site["weight"]), *site["lamps"]]
        for rope in self.ropes:
            half = rope.span / 2
            loads.append((site["collar"], half * DIAMETER, half * site["rope_weight"]))
        return loads + site["banners"] * has_banners

    def rest(self, wind, side):
        """Lets the pole go upright if `side` is 0, or at its lean limit across the wind."""
        across = -1j * unit_vector(wind.bearing)
        return self.settle(wind, side * across * math.sin(math.radians(self.site["max_lean"])))

    def rest_as_it_rises(self, wind):
        """Raises the wind in ever smaller steps, since `rest` can step out of a very narrow dip."""
        tilt = 0j
        for left in (0.7**step for step in range(1, 25)):
            rest = self.settle(wind._replace(speed=wind.speed * (1 - left)), tilt)
            tilt = complex(*rest.collar[:2]) / self.site["collar"]
        return self.settle(wind, tilt)

    def settle(self, wind, start):
        site, stiffness, loads = self.site, self.stiffness, self.loads(wind.has_banners)
        push = -unit_vector(wind.bearing) * pressure(wind.speed) * wind.allowance
        push_moment = push * sum(height * area for height, area, _ in loads)
        weight_moment = sum(height * weight for height, _, weight in loads)
        height = site["collar"]
        on_rope = (push.real * DIAMETER, push.imag * DIAMETER, -site["rope_weight"])
        bowings = []
        for (x, y, _), span, _ in self.ropes:
            along = height * on_rope[2] - x * on_rope[0] - y * on_rope[1]
            bowings.append(span * ((math.hypot(*on_rope) * span) ** 2 - along**2) / 24)

        def collar_at(tilt):
            return height * tilt.real, height * tilt.imag, height * math.sqrt(1 - abs(tilt) ** 2)

        def pulls(tilt):
            """Each rope's span and tension, and its pulls on the collar, down and level."""
            collar = collar_at(tilt)
            for (anchor, _, length), bowing in zip(self.ropes, bowings):
                span = math.dist(anchor, collar)
                tension = parabola_tension(span, length, stiffness, bowing)
                outward = complex(*anchor[:2]) - height * tilt
                yield span, tension, tension * collar[2] / span, tension * outward / span

        def moment(tilt):
            level, down = push_moment, weight_moment
            for _, _, lift, slide in pulls(tilt):
                level, down = level + height * slide, down + height * lift
            return level + down * tilt / math.sqrt(1 - abs(tilt) ** 2)

        tilt = settle(moment, start)
        down = sum(weight for _, _, weight in loads)
        sideways = push * sum(area for _, area, _ in loads)
        tensions, peaks, ballasts = [], [], []
        for (span, tension, lift, slide), friction in zip(pulls(tilt), self.frictions):
            drag = abs(push) * DIAMETER * span / 2
            up, along = PULL_MARGIN * lift + drag, PULL_MARGIN * abs(slide) + drag
            up, along = (math.ceil(1000 * pull) / 1000 for pull in (up, along))  # whole grams
            tensions.append(tension)
            peaks.append(PULL_MARGIN * tension + drag + site["rope_weight"] * span / 2)
            ballasts.append(site["safety"] * (up + along / friction))
            down += lift
            sideways += slide
        lean = math.degrees(math.asin(abs(tilt)))
        return Rest(lean, collar_at(tilt), tensions, peaks, ballasts, down, abs(sideways))

    def heights_over_path(self, rest):
        """Each sampled height of a rope over the path, and whether it's longer than its span."""
        for rope, tension in zip(self.ropes, rest.tensions):
            stretched = rope.length * (1 + tension / self.stiffness)
            for point, height in rope_points(rope.anchor, rest.collar, stretched):
                if is_over_path(point, self.site["path"]):
                    yield height, rope.length > math.dist(rope.anchor, rest.collar)
