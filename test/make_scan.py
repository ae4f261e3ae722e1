"""Writes a scan of a 30 x 20 x 40 m stope (24,000 m3) to standard output.

It follows README.md and shares no code with the program. The scanner is tilted, and each ring
starts at a different angle. An argument moves the stope that many meters up, for another scan.
"""
import sys
from math import cos, radians, sin

import scan_file

SCANNER = (512_000.0, 7_250_000.0, -800.0 + float(sys.argv[1] if sys.argv[1:] else 0))
LOW, HIGH = (-10.0, -8.0, -35.0), (20.0, 12.0, 5.0)  # the walls, from the scanner
YAW, PITCH, ROLL = 40.0, 12.5, -7.0
READINGS = 360


def turn(a, b, degrees):
    angle = radians(degrees)
    return a * cos(angle) - b * sin(angle), a * sin(angle) + b * cos(angle)


def millimeters_to_wall(polar, step):
    x, y = turn(sin(radians(polar)), 0.0, 360 * step / READINGS)
    z = cos(radians(polar))
    y, z = turn(y, z, ROLL)
    z, x = turn(z, x, PITCH)
    x, y = turn(x, y, YAW)
    exits = (max(low / d, high / d) for low, high, d in zip(LOW, HIGH, (x, y, z)) if d)
    return round(1000 * min(exits))


def thousandths(numbers):
    return [round(1000 * number) for number in numbers]


rings = []
for polar in range(181):
    start = polar * 7 % READINGS
    readings = [millimeters_to_wall(polar, start + i) for i in range(READINGS)]
    rings.append((polar * 10, start, scan_file.pack_ranges(readings)))
scan_file.write(sys.stdout.buffer, rings, thousandths(SCANNER), thousandths([YAW, PITCH, ROLL]))
