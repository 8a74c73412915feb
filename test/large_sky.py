#!/usr/bin/env python3
"""Runs $PROGRAM on a star list as large as Hipparcos, and checks the rules in the SVG it prints.

The sky is worked out here by other formulas than the program's: the Earth rotation angle, and the
leading terms of the pole's motion. They agree to well under a unit for dates near 2000.
"""
import os
import random
import re
import subprocess
from collections import namedtuple
from datetime import datetime, timezone
from math import atan2, cos, dist, hypot, pi, radians, sin
from xml.etree import ElementTree

STAR_COUNT, FIGURE_COUNT, RADIUS = 120_000, 2_000, 10_000
LATITUDE, LONGITUDE = -33.87, 151.21
TIME = datetime(2027, 1, 7, 12, 30, 15, tzinfo=timezone.utc)
DAYS = (TIME - datetime(2000, 1, 1, 12, tzinfo=timezone.utc)).total_seconds() / 86_400

# Its width was measured in a browser, in Liberation Sans.
TITLE = "Northern Sydney Astronomical Society's café night #2: Q&A for ages <12, Lane Cove, 11:30 pm"
TITLE_WIDTH = 9742

# A star that's this close to the horizon may be on either side of it.
UNSURE_HEIGHT = 1e-5

# How far a point may be from its place, and how much further a straight step may be from its arc.
POINT_ERROR, STEP_SAG = 2.5, 0.9

Star = namedtuple("Star", "name ra_text dec_text magnitude direction")


def east_north_up(ra, dec):
    x, y, z = cos(dec) * cos(ra), cos(dec) * sin(ra), sin(dec)
    tilt = radians(20.0419 * DAYS / 365.25 / 3600)
    x, z = x * cos(tilt) - z * sin(tilt), x * sin(tilt) + z * cos(tilt)
    swerve = radians(-22.4073 * (DAYS / 36_525) ** 2 / 3600)
    y, z = y * cos(swerve) - z * sin(swerve), y * sin(swerve) + z * cos(swerve)
    turn = 2 * pi * (0.7790572732640 + 1.00273781191135448 * DAYS) + radians(LONGITUDE)
    outward, east = x * cos(turn) + y * sin(turn), y * cos(turn) - x * sin(turn)
    latitude = radians(LATITUDE)
    north = z * cos(latitude) - outward * sin(latitude)
    return east, north, z * sin(latitude) + outward * cos(latitude)


def on_chart(direction):
    east, north, up = direction
    scale = RADIUS / (hypot(*direction) + up)
    return -east * scale, -north * scale


def in_sky(point):
    east, north = -point[0] / RADIUS, -point[1] / RADIUS
    squared = east * east + north * north
    return [each / (1 + squared) for each in (2 * east, 2 * north, 1 - squared)]


def dot_product(a, b):
    return a[0] * b[0] + a[1] * b[1] + a[2] * b[2]


def cross_product(a, b):
    return a[1] * b[2] - a[2] * b[1], a[2] * b[0] - a[0] * b[2], a[0] * b[1] - a[1] * b[0]


def unit(vector):
    return [each / hypot(*vector) for each in vector]


def random_star(rng, name):
    ra, dec = rng.randrange(864_000), rng.randint(-324_000, 324_000)
    ra_text = f"{ra // 36_000:02}h{ra // 600 % 60:02}m{ra % 600 / 10:04.1f}s"
    sign, size = "-" if dec < 0 else "+", abs(dec)
    dec_text = f"{sign}{size // 3600:02}d{size // 60 % 60:02}m{size % 60:02}s"
    direction = east_north_up(radians(ra / 2400), radians(dec / 3600))
    return Star(name, ra_text, dec_text, rng.randint(-60, 120) / 10, direction)


def random_figure(rng, stars):
    """Returns the stars of each stroke of the pen."""
    return [rng.sample(stars, rng.randint(2, 4)) for _ in range(rng.randint(1, 3))]


def by_tooltip(svg, group):
    """Returns a group's elements by the names that their tooltips start with."""
    elements = svg.find(f".//*[@id='{group}']")
    named = {each[0].text.split(":")[0]: each for each in elements}
    assert len(named) == len(elements), f"one of the {group} is drawn twice"
    return named


def check_clipping(svg):
    tab, clip, drawing = svg
    assert tab.tag.endswith("title") and clip.tag.endswith("clipPath")
    assert [circle.attrib for circle in clip] == [{"r": str(RADIUS)}]
    assert drawing.attrib == {"clip-path": f"url(#{clip.get('id')})"}


def check_dots(svg, stars):
    dots = by_tooltip(svg, "stars")
    sizes = set()
    for star in stars:
        dot, up = dots.get(star.name), star.direction[2]
        assert (dot is not None) == (up > 0) or abs(up) < UNSURE_HEIGHT, star
        if dot is None:
            continue
        x, y = int(dot.get("cx")), int(dot.get("cy"))
        assert x * x + y * y <= RADIUS * RADIUS, star
        assert dist((x, y), on_chart(star.direction)) < POINT_ERROR, star
        assert f"{star.ra_text} {star.dec_text}" in dot[0].text, star
        sizes.add((star.magnitude, float(dot.get("r"))))
    radii = [radius for _, radius in sorted(sizes)]
    assert radii == sorted(radii, reverse=True)


def horizon_between(above, below):
    for _ in range(50):
        middle = [(a + b) / 2 for a, b in zip(above, below)]
        above, below = (middle, below) if middle[2] >= 0 else (above, middle)
    return above


def paths_in(element):
    """Returns the points of each line that the pen draws without lifting."""
    data = element.get("d")
    assert re.fullmatch(r"(M-?\d+,-?\d+(L-?\d+,-?\d+)+)+", data), data
    paths = data.split("M")[1:]
    return [[tuple(map(int, point.split(","))) for point in path.split("L")] for path in paths]


def check_ends(name, points, start, end):
    for point, star, other in (points[0], start, end), (points[-1], end, start):
        expected = star
        if star[2] < 0:
            assert hypot(*point) > RADIUS - 1, name
            expected = horizon_between(other, star)
        assert dist(point, on_chart(expected)) < POINT_ERROR, name


def check_between_ends(name, points, start, end):
    """Checks that the ink keeps to the great circle, and only moves from `start` toward `end`."""
    # An angle is drawn no longer than the same arc of the rim.
    tolerance = (POINT_ERROR + STEP_SAG) / RADIUS
    pole = unit(cross_product(start, end))
    middle = unit([a + b for a, b in zip(start, end)])
    forward = cross_product(pole, middle)
    reached = -pi
    for (x, y), (next_x, next_y) in zip(points, points[1:]):
        for point in (x, y), ((x + next_x) / 2, (y + next_y) / 2), (next_x, next_y):
            direction = in_sky(point)
            assert abs(dot_product(direction, pole)) < tolerance, name
            along = atan2(dot_product(direction, forward), dot_product(direction, middle))
            assert along > reached - tolerance, name
            reached = max(reached, along)


def check_lines(svg, figures):
    outlines = by_tooltip(svg, "figures")
    for name, strokes in figures.items():
        segments = [(a.direction, b.direction) for each in strokes for a, b in zip(each, each[1:])]
        showing = [(start, end) for start, end in segments if max(start[2], end[2]) > 0]
        paths = paths_in(outlines.pop(name)) if name in outlines else []
        assert len(paths) == len(showing), name
        for points, (start, end) in zip(paths, showing):
            assert all(x * x + y * y <= RADIUS * RADIUS for x, y in points), name
            check_ends(name, points, start, end)
            check_between_ends(name, points, start, end)
    assert not outlines


def check_caption(svg):
    """Checks that the caption is in its usual place by the S, since this sky has no clear one."""
    lines = [(*map(each.get, "xy"), each.text) for each in svg.findall(".//*[@font-size='230']")]
    assert lines == [("0", "8522", "2027-01-07 12:30:15 UTC"), ("0", "8842", "33.87°S 151.21°E")]


def check_with_planets(svg, plain):
    """Checks that the stars and lines are untouched, and that crowding leaves no body unnamed."""
    for group in "stars", "figures":
        before, after = (each.find(f".//*[@id='{group}']") for each in (plain, svg))
        assert ElementTree.tostring(before) == ElementTree.tostring(after), group
    bodies = by_tooltip(svg, "bodies")
    names = svg.findall(".//*[@font-size='210']")
    assert bodies and [name.text for name in names] == list(bodies)
    for name in names:
        dot = bodies[name.text][1]
        center = int(dot.get("cx")), int(dot.get("cy"))
        assert dist(center, (int(name.get("x")), int(name.get("y")))) < 1000, name.text


def check_with_title(svg, plain):
    """Checks that a long title is whole and inside the rim, though this sky has no clear place."""
    for group in "stars", "figures":
        before, after = (each.find(f".//*[@id='{group}']") for each in (plain, svg))
        assert ElementTree.tostring(before) == ElementTree.tostring(after), group
    assert svg[0].text == f"{TITLE}: {plain[0].text}"
    lines = svg.findall(".//*[@font-size='230']")
    assert [line.text for line in lines][:3] == [TITLE, "2027-01-07 12:30:15 UTC", "33.87°S 151.21°E"]
    assert len(lines) == 4
    x, baseline = (abs(int(lines[0].get(each))) for each in "xy")
    assert hypot(x + TITLE_WIDTH / 2, baseline + 230) < RADIUS


def check_dense_patch():
    """Checks that names aren't compared in pairs, which would take minutes for these stars."""
    place = "06h00m00.0s +40d00m00s"
    with open("patch", "w") as file:
        file.writelines(f"HIP {number} {place} 1.0\n" for number in range(300_000))
        file.write(f"Brightest {place} 0.0\n")
    command = [os.environ["PROGRAM"], "patch", os.devnull, "--time", TIME.isoformat()]
    command += ["--lat", "90", "--lon", "0"]
    svg = ElementTree.fromstring(subprocess.check_output(command, timeout=60))
    assert [name.text for name in svg.findall(".//*[@font-size='190']")] == ["Brightest"]


def main():
    rng = random.Random(1)
    stars = [random_star(rng, f"HIP {number}") for number in range(STAR_COUNT)]
    figures = {f"Figure {number}": random_figure(rng, stars) for number in range(FIGURE_COUNT)}
    with open("stars", "w") as file:
        file.writelines(f"{s.name} {s.ra_text} {s.dec_text} {s.magnitude}\n" for s in stars)
    with open("figures", "w") as file:
        for name, strokes in figures.items():
            file.writelines(f"{name}: {', '.join(s.name for s in each)}\n" for each in strokes)

    command = [os.environ["PROGRAM"], "stars", "figures", "--time", TIME.isoformat()]
    command += ["--lat", str(LATITUDE), "--lon", str(LONGITUDE)]
    svg = ElementTree.fromstring(subprocess.check_output(command, timeout=60))
    check_clipping(svg)
    check_dots(svg, stars)
    check_lines(svg, figures)
    check_caption(svg)
    with_planets = subprocess.check_output(command + ["--planets"], timeout=60)
    check_with_planets(ElementTree.fromstring(with_planets), svg)
    with_title = subprocess.check_output(command + ["--planets", "--title", TITLE], timeout=60)
    check_with_title(ElementTree.fromstring(with_title), svg)
    check_dense_patch()


main()
