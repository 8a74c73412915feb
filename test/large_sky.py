#!/usr/bin/env python3
"""Runs $PROGRAM on a star list as large as Hipparcos, and checks the rules in the SVG it prints.

The sky is worked out here by other formulas than the program's: the Earth rotation angle, and a
pole that moves at a steady rate. They agree to well under a unit for dates near 2000.
"""
import os
import random
import re
import subprocess
from collections import namedtuple
from datetime import datetime, timezone
from math import cos, dist, hypot, pi, radians, sin
from xml.etree import ElementTree

STAR_COUNT, SEGMENT_COUNT, RADIUS = 120_000, 2_000, 10_000
LATITUDE, LONGITUDE = -33.87, 151.21
TIME = datetime(2027, 1, 7, 12, 30, 15, tzinfo=timezone.utc)
DAYS = (TIME - datetime(2000, 1, 1, 12, tzinfo=timezone.utc)).total_seconds() / 86_400

# A star that's this close to the horizon may be on either side of it.
UNSURE_HEIGHT = 1e-5

Star = namedtuple("Star", "name ra_text dec_text magnitude direction")


def east_north_up(ra, dec):
    x, y, z = cos(dec) * cos(ra), cos(dec) * sin(ra), sin(dec)
    tilt = radians(20.0419 * DAYS / 365.25 / 3600)
    x, z = x * cos(tilt) - z * sin(tilt), x * sin(tilt) + z * cos(tilt)
    turn = 2 * pi * (0.7790572732640 + 1.00273781191135448 * DAYS) + radians(LONGITUDE)
    outward, east = x * cos(turn) + y * sin(turn), y * cos(turn) - x * sin(turn)
    latitude = radians(LATITUDE)
    north = z * cos(latitude) - outward * sin(latitude)
    return east, north, z * sin(latitude) + outward * cos(latitude)


def on_chart(direction):
    east, north, up = direction
    scale = RADIUS / (hypot(*direction) + up)
    return -east * scale, -north * scale


def random_star(rng, name):
    ra, dec = rng.randrange(864_000), rng.randint(-324_000, 324_000)
    ra_text = f"{ra // 36_000:02}h{ra // 600 % 60:02}m{ra % 600 / 10:04.1f}s"
    sign, size = "-" if dec < 0 else "+", abs(dec)
    dec_text = f"{sign}{size // 3600:02}d{size // 60 % 60:02}m{size % 60:02}s"
    direction = east_north_up(radians(ra / 2400), radians(dec / 3600))
    return Star(name, ra_text, dec_text, rng.randint(-60, 120) / 10, direction)


def by_title(svg, group):
    """Returns a group's elements by the names that their titles start with."""
    return {each[0].text.split(":")[0]: each for each in svg.find(f".//*[@id='{group}']")}


def check_clipping(svg):
    title, clip, drawing = svg
    assert title.tag.endswith("title") and clip.tag.endswith("clipPath")
    assert [circle.attrib for circle in clip] == [{"r": str(RADIUS)}]
    assert drawing.attrib == {"clip-path": f"url(#{clip.get('id')})"}


def check_dots(svg, stars):
    dots = by_title(svg, "stars")
    sizes = set()
    for star in stars:
        dot, up = dots.get(star.name), star.direction[2]
        assert (dot is not None) == (up > 0) or abs(up) < UNSURE_HEIGHT, star
        if dot is None:
            continue
        x, y = int(dot.get("cx")), int(dot.get("cy"))
        assert x * x + y * y <= RADIUS * RADIUS, star
        assert dist((x, y), on_chart(star.direction)) < 2.5, star
        assert f"{star.ra_text} {star.dec_text}" in dot[0].text, star
        sizes.add((star.magnitude, float(dot.get("r"))))
    radii = [radius for _, radius in sorted(sizes)]
    assert radii == sorted(radii, reverse=True)


def horizon_between(above, below):
    for _ in range(50):
        middle = [(a + b) / 2 for a, b in zip(above, below)]
        above, below = (middle, below) if middle[2] >= 0 else (above, middle)
    return above


def check_lines(svg, segments):
    paths = by_title(svg, "figures")
    for name, (start, end) in segments.items():
        assert (name in paths) == (max(start.direction[2], end.direction[2]) > 0), name
        if name not in paths:
            continue
        points = [(int(x), int(y)) for x, y in re.findall(r"(-?\d+),(-?\d+)", paths[name].get("d"))]
        assert all(x * x + y * y <= RADIUS * RADIUS for x, y in points), name
        for point, star, other in (points[0], start, end), (points[-1], end, start):
            expected = star.direction
            if expected[2] < 0:
                assert hypot(*point) > RADIUS - 1, name
                expected = horizon_between(other.direction, star.direction)
            assert dist(point, on_chart(expected)) < 2.5, name


def main():
    rng = random.Random(1)
    stars = [random_star(rng, f"HIP {number}") for number in range(STAR_COUNT)]
    segments = {f"Figure {number}": rng.sample(stars, 2) for number in range(SEGMENT_COUNT)}
    with open("stars", "w") as file:
        file.writelines(f"{s.name} {s.ra_text} {s.dec_text} {s.magnitude}\n" for s in stars)
    with open("figures", "w") as file:
        file.writelines(f"{name}: {a.name}, {b.name}\n" for name, (a, b) in segments.items())

    command = [os.environ["PROGRAM"], "stars", "figures", "--time", TIME.isoformat()]
    command += ["--lat", str(LATITUDE), "--lon", str(LONGITUDE)]
    svg = ElementTree.fromstring(subprocess.check_output(command, timeout=60))
    check_clipping(svg)
    check_dots(svg, stars)
    check_lines(svg, segments)


main()
