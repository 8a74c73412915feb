#!/usr/bin/env python3
"""Runs $PROGRAM with --planets at random sites and times, and checks the SVG that it prints.

The sky is worked out here by another theory than the program's: Schlyter's elements of date, with
the largest pulls of Jupiter and Saturn. That's good to about 0.05°, so a body may be 0.25° from it.
"""
import os
import random
import re
import subprocess
from datetime import datetime, timedelta, timezone
from math import acos, atan2, cos, degrees, dist, hypot, log10, radians, sin, sqrt
from xml.etree import ElementTree

CHART_COUNT, RADIUS, ERROR = 600, 10_000, 0.25
FIRST, END = datetime(1900, 1, 1, tzinfo=timezone.utc), datetime(2051, 1, 1, tzinfo=timezone.utc)
DAY_ZERO = datetime(1999, 12, 31, tzinfo=timezone.utc)
EARTH_RADIUS = 4.2635e-5  # in au

# The node, inclination, argument of perihelion, semi-major axis, eccentricity and mean anomaly, each
# with its change in a day. The Sun's and the Moon's orbits are around the Earth.
ELEMENTS = {
    "Sun": (0, 0, 0, 0, 282.9404, 4.70935e-5, 1, 0, 0.016709, -1.151e-9, 356.0470, 0.9856002585),
    "Moon": (125.1228, -0.0529538083, 5.1454, 0, 318.0634, 0.1643573223,
             60.2666, 0, 0.0549, 0, 115.3654, 13.0649929509),
    "Mercury": (48.3313, 3.24587e-5, 7.0047, 5e-8, 29.1241, 1.01444e-5,
                0.387098, 0, 0.205635, 5.59e-10, 168.6562, 4.0923344368),
    "Venus": (76.6799, 2.4659e-5, 3.3946, 2.75e-8, 54.8910, 1.38374e-5,
              0.72333, 0, 0.006773, -1.302e-9, 48.0052, 1.6021302244),
    "Mars": (49.5574, 2.11081e-5, 1.8497, -1.78e-8, 286.5016, 2.92961e-5,
             1.523688, 0, 0.093405, 2.516e-9, 18.6021, 0.5240207766),
    "Jupiter": (100.4542, 2.76854e-5, 1.3030, -1.557e-7, 273.8777, 1.64505e-5,
                5.20256, 0, 0.048498, 4.469e-9, 19.8950, 0.0830853001),
    "Saturn": (113.6634, 2.3898e-5, 2.4886, -1.081e-7, 339.3939, 2.97661e-5,
               9.55475, 0, 0.055546, -9.499e-9, 316.9670, 0.0334442282),
    "Uranus": (74.0005, 1.3978e-5, 0.7733, 1.9e-8, 96.6612, 3.0565e-5,
               19.18171, -1.55e-8, 0.047318, 7.45e-9, 142.5905, 0.011725806),
    "Neptune": (131.7806, 3.0173e-5, 1.77, -2.55e-7, 272.8461, -6.027e-6,
                30.05826, 3.313e-8, 0.008606, 2.15e-9, 260.2471, 0.005995147),
}

LIGHTS = [(0, "Daylight"), (-6, "Civil twilight"), (-12, "Nautical twilight"),
          (-18, "Astronomical twilight"), (-91, "Night")]


def sind(angle):
    return sin(radians(angle))


def cosd(angle):
    return cos(radians(angle))


def turned(x, y, angle):
    return x * cosd(angle) - y * sind(angle), x * sind(angle) + y * cosd(angle)


def unit(vector):
    return [each / hypot(*vector) for each in vector]


def angle_between(a, b):
    return degrees(acos(min(1, sum(p * q for p, q in zip(unit(a), unit(b))))))


def elements(name, day):
    return [start + rate * day for start, rate in zip(ELEMENTS[name][::2], ELEMENTS[name][1::2])]


def perturbations(name, day):
    """Returns what to add to a body's longitude, latitude and distance."""
    j, s, u = (elements(each, day)[5] for each in ("Jupiter", "Saturn", "Uranus"))
    if name == "Jupiter":
        return (-0.332 * sind(2 * j - 5 * s - 67.6) - 0.056 * sind(2 * j - 2 * s + 21)
                + 0.042 * sind(3 * j - 5 * s + 21) - 0.036 * sind(j - 2 * s) + 0.022 * cosd(j - s)
                + 0.023 * sind(2 * j - 3 * s + 52) - 0.016 * sind(j - 5 * s - 69)), 0, 0
    if name == "Saturn":
        return (0.812 * sind(2 * j - 5 * s - 67.6) - 0.229 * cosd(2 * j - 4 * s - 2)
                + 0.119 * sind(j - 2 * s - 3) + 0.046 * sind(2 * j - 6 * s - 69)
                + 0.014 * sind(j - 3 * s + 32),
                -0.020 * cosd(2 * j - 4 * s - 2) + 0.018 * sind(2 * j - 6 * s - 49), 0)
    if name == "Uranus":
        return (0.040 * sind(s - 2 * u + 6) + 0.035 * sind(s - 3 * u + 33)
                - 0.015 * sind(j - u + 20)), 0, 0
    if name == "Moon":
        node, _, perigee, _, _, m = elements("Moon", day)
        _, _, perihelion, _, _, sun = elements("Sun", day)
        d, f = m + perigee + node - sun - perihelion, m + perigee
        return (-1.274 * sind(m - 2 * d) + 0.658 * sind(2 * d) - 0.186 * sind(sun)
                - 0.059 * sind(2 * m - 2 * d) - 0.057 * sind(m - 2 * d + sun)
                + 0.053 * sind(m + 2 * d) + 0.046 * sind(2 * d - sun) + 0.041 * sind(m - sun)
                - 0.035 * sind(d) - 0.031 * sind(m + sun) - 0.015 * sind(2 * f - 2 * d),
                -0.173 * sind(f - 2 * d) - 0.055 * sind(m - f - 2 * d)
                - 0.046 * sind(m + f - 2 * d) + 0.033 * sind(f + 2 * d) + 0.017 * sind(2 * m + f),
                -0.58 * cosd(m - 2 * d) - 0.46 * cosd(2 * d))
    return 0, 0, 0


def from_earth(name, day):
    """Returns a body's position in au, in the frame of the day's ecliptic."""
    node, tilt, perihelion, axis, e, mean = elements(name, day)
    anomaly = mean
    for _ in range(20):
        anomaly = mean + degrees(e * sind(anomaly))
    x, y = turned(cosd(anomaly) - e, sqrt(1 - e * e) * sind(anomaly), perihelion)
    y, z = turned(y, 0, tilt)
    along, north, outward = perturbations(name, day)
    longitude = degrees(atan2(y, x)) + node + along
    latitude = degrees(atan2(z, hypot(x, y))) + north
    distance = (axis * hypot(x, y, z) + outward) * (EARTH_RADIUS if name == "Moon" else 1)
    position = *turned(distance * cosd(latitude), 0, longitude), distance * sind(latitude)
    center = (0, 0, 0) if name in ("Sun", "Moon") else from_earth("Sun", day)
    return [a + b for a, b in zip(center, position)]


def east_north_up(position, day, latitude, longitude):
    x, (y, z) = position[0], turned(position[1], position[2], 23.4393 - 3.563e-7 * day)
    outward, east = turned(x, y, -(98.9874 + 360.9856473520 * day + longitude))
    up, north = turned(outward, z, -latitude)
    return unit((east, north, up - EARTH_RADIUS))


def altitude(direction):
    return 90 - angle_between(direction, (0, 0, 1))


def on_chart(direction):
    east, north, up = unit(direction)
    return -east * RADIUS / (1 + up), -north * RADIUS / (1 + up)


def in_sky(x, y):
    return -2 * x * RADIUS, -2 * y * RADIUS, RADIUS * RADIUS - x * x - y * y


def older_magnitude(name, position, sun):
    """Returns the 1984 Almanac's magnitude, or None for a thin crescent, which that doesn't fit."""
    from_sun = [a - b for a, b in zip(position, sun)]
    a = angle_between(position, from_sun)
    rings = abs(cosd(angle_between(position, (*turned(sind(28.06), 0, 79.5), cosd(28.06)))))
    at_one_au = {
        "Mercury": -0.42 + 0.038 * a - 2.73e-4 * a**2 + 2e-6 * a**3 if 20 < a < 120 else None,
        "Venus": -4.40 + 0.0009 * a + 2.39e-4 * a**2 - 6.5e-7 * a**3 if a < 150 else None,
        "Mars": -1.52 + 0.016 * a,
        "Jupiter": -9.40 + 0.005 * a,
        "Saturn": -8.88 + 0.044 * a - 2.60 * rings + 1.25 * rings**2,
        "Uranus": -7.19,
        "Neptune": -6.87,
    }[name]
    return at_one_au and at_one_au + 5 * log10(hypot(*position) * hypot(*from_sun))


def check_bodies(drawn, texts, positions, directions):
    for name, direction in directions.items():
        assert (name in drawn) == (direction[2] > 0) or abs(altitude(direction)) < ERROR, name
        assert texts.count(name) == (name in drawn), name
        if name not in drawn:
            continue
        tooltip, dot = drawn[name][:2]
        assert angle_between(in_sky(int(dot.get("cx")), int(dot.get("cy"))), direction) < ERROR, name
        *magnitude, height, azimuth = map(float, re.findall(r"-?\d+\.\d", tooltip.text))
        told = *turned(0, cosd(height), -azimuth), sind(height)
        assert angle_between(told, direction) < ERROR + 0.07, tooltip.text
        assert len(magnitude) == (name not in ("Sun", "Moon")), tooltip.text
        if magnitude and (expected := older_magnitude(name, positions[name], positions["Sun"])):
            assert abs(magnitude[0] - expected) <= 0.3, (tooltip.text, expected)


def lit_fraction(moon, sun):
    return (1 - cosd(angle_between(moon, [a - b for a, b in zip(sun, moon)]))) / 2


def check_third_line(line, moon, sun, sun_altitude):
    light, percent, trend = re.fullmatch(r"(.+), Moon (\d+)% (waxing|waning)", line).groups()
    heights = sun_altitude - 0.05, sun_altitude + 0.05
    assert light in [next(word for low, word in LIGHTS if each >= low) for each in heights], line
    assert abs(int(percent) - 100 * lit_fraction(moon, sun)) < 0.6, line
    ahead = sind(degrees(atan2(moon[1], moon[0]) - atan2(sun[1], sun[0])))
    assert (trend == "waxing") == (ahead > 0) or abs(ahead) < sind(0.1), line


def check_lit_part(element, lit, moon, sun):
    """Checks the white part's area, and that its top is toward a step along the great circle."""
    _, disc, white, _ = element
    shape = r"M-360,0A360,360 0 0 1 360,0A360,(\d+) 0 0 ([01]) -360,0Z"
    bulge, is_downward = map(int, re.fullmatch(shape, white.get("d")).groups())
    assert abs(0.5 + (bulge if is_downward else -bulge) / 720 - lit) < 0.003

    place = r"translate\((.+),(.+)\) rotate\((.+)\)"
    x, y, turn = re.fullmatch(place, white.get("transform")).groups()
    assert (x, y) == (disc.get("cx"), disc.get("cy"))
    start, step = on_chart(moon), on_chart([m + s / 10_000 for m, s in zip(moon, sun)])
    toward_sun = unit([b - a for a, b in zip(start, step)])

    # An error in the Moon's place counts for more, the nearer it is to new or full.
    error = radians(0.1) / sind(angle_between(moon, sun)) + radians(0.2)
    assert dist(turned(0, -1, float(turn)), toward_sun) < error


def check_chart(latitude, longitude, time):
    command = [os.environ["PROGRAM"], "empty", "empty", "--planets", "--time", time.isoformat()]
    command += ["--lat", str(latitude), "--lon", str(longitude)]
    svg = ElementTree.fromstring(subprocess.check_output(command, timeout=60))
    elements = svg.find(".//*[@id='bodies']")
    drawn = {each[0].text.split(":")[0]: each for each in elements}
    assert len(drawn) == len(elements), "a body is drawn twice"
    texts = [each.text for each in svg.find(".//*[@id='labels']")]

    day = (time - DAY_ZERO).total_seconds() / 86_400
    positions = {name: from_earth(name, day) for name in ELEMENTS}
    directions = {name: east_north_up(at, day, latitude, longitude) for name, at in positions.items()}
    check_bodies(drawn, texts, positions, directions)
    check_third_line(texts[6], positions["Moon"], positions["Sun"], altitude(directions["Sun"]))
    if "Moon" in drawn:
        lit = lit_fraction(positions["Moon"], positions["Sun"])
        check_lit_part(drawn["Moon"], lit, directions["Moon"], directions["Sun"])


def main():
    open("empty", "w").close()
    rng = random.Random(1)
    for _ in range(CHART_COUNT):
        time = FIRST + timedelta(seconds=rng.randrange(int((END - FIRST).total_seconds())))
        case = round(rng.uniform(-90, 90), 2), round(rng.uniform(-180, 180), 2), time
        try:
            check_chart(*case)
        except AssertionError:
            print("failed at", *case)
            raise


main()
