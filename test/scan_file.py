"""Packs a scan's bytes, for the scripts in test/ and slow/.

It follows the format in README.md, and shares no code with the program.
"""
import struct

MAX_READINGS = 65_535
MAX_SIZE = 472_121_400


def pack_ranges(millimeters):
    return struct.pack(f"<{len(millimeters)}I", *millimeters)


def write(out, rings, position=(0, 0, 0), tilt=(0, 0, 0)):
    """Writes a scan and returns its size. All the numbers are in the format's own units.

    Each ring is its polar angle, its start and its packed ranges. They're packed beforehand so that
    a large scan can use the same bytes for many rings.
    """
    readings_per_ring = len(rings[0][2]) // 4
    size = out.write(struct.pack("<4sHH3q3i", b"CAVS", 1, readings_per_ring, *position, *tilt))
    for polar, start, ranges in rings:
        size += out.write(struct.pack("<HH", polar, start) + ranges)
    return size + out.write(struct.pack("<4sII", b"CEND", size + 12, len(rings)))


def write_largest(out, patterns, position=(0, 0, 0)):
    """Writes the largest scan that the format allows.

    Its rings take their ranges from each of the patterns in turn, and each starts at another angle.
    """
    packed = [pack_ranges(pattern) for pattern in patterns]
    rings = [(polar, polar, packed[polar % len(packed)]) for polar in range(1801)]
    size = write(out, rings, position)
    assert size == MAX_SIZE, size
