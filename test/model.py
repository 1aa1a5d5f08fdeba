"""A model of a rigged pole that shares no code with the program.

It minimizes the pole's energy with no derivatives, and hangs slack ropes as catenaries. Level
vectors are complex numbers, east + north * 1j.
"""
import math
from collections import namedtuple

DIAMETER, PATH_WIDTH = 0.012, 1.5

# `allowance` multiplies the wind's push on the pole, as NOTES.md describes.
Wind = namedtuple("Wind", "speed has_banners bearing allowance", defaults=[1])
Rope = namedtuple("Rope", "anchor span length")
Rest = namedtuple("Rest", "lean collar tensions ballasts down sideways")


def unit_vector(bearing):
    return complex(math.sin(math.radians(bearing)), math.cos(math.radians(bearing)))


def pressure(speed):
    return 1.3 * 0.5 * 1.225 * (speed / 3.6) ** 2 / 9.80665


def minimize(energy, best, first_step):
    """Nelder and Mead's method, started again from its answer in case the triangle collapsed."""
    for size in (first_step, first_step / 10):
        corners = [(energy(p), p) for p in (best, best + size, best + size * 1j)]
        for _ in range(400):
            corners.sort(key=lambda corner: corner[0])
            (_, best), (_, second), (worst_energy, worst) = corners
            if abs(best - worst) < 1e-10:
                break
            middle = (best + second) / 2
            tries = [middle + reach * (middle - worst) for reach in (2, 1, -0.5)]
            new = min(((energy(p), p) for p in tries), key=lambda corner: corner[0])
            if new[0] < worst_energy:
                corners[2] = new
            else:
                corners[1:] = [(energy(p), p) for p in (middle, (best + worst) / 2)]
    return best


def rope_points(anchor, collar, length):
    """Points along a rope, which is straight if it's tight and a catenary if it's slack."""
    run, rise = math.dist(anchor[:2], collar[:2]), collar[2]
    shares = [i / 100 for i in range(101)]
    heights = [share * rise for share in shares]
    if length > math.hypot(run, rise) + 1e-9:
        low, high = 1e-9, 20
        for _ in range(60):
            z = (low + high) / 2
            is_long = math.sinh(z) / z > math.sqrt(length**2 - rise**2) / run
            low, high = (low, z) if is_long else (z, high)
        start = math.atanh(rise / length) - z
        heights = [run / (2 * z) * (math.cosh(start + 2 * z * s) - math.cosh(start)) for s in shares]
    return [
        (complex(*anchor[:2]) * (1 - share) + complex(*collar[:2]) * share, height)
        for share, height in zip(shares, heights)
    ]


def is_over_path(point, path):
    for a, b in zip(path, path[1:]):
        a, b = complex(*a), complex(*b)
        share = min(max(((point - a) / (b - a)).real, 0), 1)
        if abs(point - a - share * (b - a)) <= PATH_WIDTH / 2:
            return True
    return False


class Mast:
    def __init__(self, site, tensions):
        """`tensions` has the initial tension for each anchor's name."""
        self.site = site
        self.stiffness = 200 / (site["stretch"] / 100)
        self.frictions = [site["spots"][name][1] for name in tensions]
        self.ropes = []
        for name, tension in tensions.items():
            anchor = (*site["spots"][name][0], 0)
            span = math.dist(anchor, (0, 0, site["collar"]))
            self.ropes.append(Rope(anchor, span, span / (1 + tension / self.stiffness)))

    def loads(self, has_banners):
        """The height, area and weight of each thing that the pole carries."""
        site = self.site
        loads = [(site["height"] / 2, site["height"] * 0.1, site["weight"]), *site["lamps"]]
        for rope in self.ropes:
            half = rope.span / 2
            loads.append((site["collar"], half * DIAMETER, half * site["rope_weight"]))
        return loads + site["banners"] * has_banners

    def rest(self, wind, side):
        """Lets the pole go upright if `side` is 0, or at its lean limit across the wind."""
        across = -1j * unit_vector(wind.bearing)
        return self.settle(wind, side * across * math.sin(math.radians(self.site["max_lean"])), 1e-3)

    def rest_as_it_rises(self, wind):
        """Raises the wind in ever smaller steps, since `rest` can step out of a very narrow dip."""
        tilt = 0j
        for left in (0.7**step for step in range(1, 25)):
            rest = self.settle(wind._replace(speed=wind.speed * (1 - left)), tilt, 1e-3 * left)
            tilt = complex(*rest.collar[:2]) / self.site["collar"]
        return self.settle(wind, tilt, 1e-3 * left)

    def settle(self, wind, start, first_step):
        site, stiffness, loads = self.site, self.stiffness, self.loads(wind.has_banners)
        push = -unit_vector(wind.bearing) * pressure(wind.speed) * wind.allowance
        push_moment = push * sum(height * area for height, area, _ in loads)
        weight_moment = sum(height * weight for height, _, weight in loads)
        height = site["collar"]

        def collar_at(tilt):
            return height * tilt.real, height * tilt.imag, height * math.sqrt(1 - abs(tilt) ** 2)

        def energy(tilt):
            if abs(tilt) > 0.9:
                return math.inf
            x, y, z = collar = collar_at(tilt)
            total = weight_moment * (z - height) - push_moment.real * x - push_moment.imag * y
            total /= height
            for anchor, _, length in self.ropes:
                stretch = math.dist(anchor, collar) - length
                if stretch > 0:
                    total += stiffness / length * stretch * stretch / 2
            return total

        tilt = minimize(energy, start, first_step)
        collar = collar_at(tilt)
        down = sum(weight for _, _, weight in loads)
        sideways = push * sum(area for _, area, _ in loads)
        tensions, ballasts = [], []
        for (anchor, _, length), friction in zip(self.ropes, self.frictions):
            span = math.dist(anchor, collar)
            tension = stiffness * max(span / length - 1, 0)
            lift = tension * collar[2] / span
            slide = tension * (complex(*anchor[:2]) - complex(*collar[:2])) / span
            drag = pressure(wind.speed) * DIAMETER * span / 2
            tensions.append(tension)
            ballasts.append(site["safety"] * (lift + drag + (abs(slide) + drag) / friction))
            down += lift
            sideways += slide
        lean = math.degrees(math.asin(abs(tilt)))
        return Rest(lean, collar, tensions, ballasts, down, abs(sideways))

    def heights_over_path(self, rest):
        """Each sampled height of a rope over the path, and whether that rope is slack."""
        for rope, tension in zip(self.ropes, rest.tensions):
            for point, height in rope_points(rope.anchor, rest.collar, rope.length):
                if is_over_path(point, self.site["path"]):
                    yield height, tension == 0
