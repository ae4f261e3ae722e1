"""Writes a plan of make_scan.py's stope to standard output, as an OBJ file.

make_plan.py [EAST [CELLS]] moves it that many meters east, and cuts each of its six sides into
CELLS by CELLS faces.
"""
import sys

EAST = float(sys.argv[1] if sys.argv[1:] else 0)
CELLS = int(sys.argv[2] if sys.argv[2:] else 1)
LOW, SIZE = (511_990.0 + EAST, 7_249_992.0, -835.0), (30.0, 20.0, 40.0)

numbers = {}


def corner(steps):
    if steps not in numbers:
        numbers[steps] = len(numbers) + 1
        print("v", *(f"{low + size * step / CELLS:.6f}" for low, size, step in zip(LOW, SIZE, steps)))
    return numbers[steps]


for axis in range(3):
    for side in (0, CELLS):
        for i in range(CELLS):
            for j in range(CELLS):
                square = [(side, i, j), (side, i + 1, j), (side, i + 1, j + 1), (side, i, j + 1)]
                face = [corner(steps[-axis:] + steps[:-axis]) for steps in square]
                print("f", *(face if side else reversed(face)))
