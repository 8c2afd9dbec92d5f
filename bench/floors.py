"""Writes the three large floors that the program is timed on: python3 bench/floors.py FOLDER"""
import math
import random
import sys


def desks(rng, side):
    """Four desks of 1,600 by 800 mm to each 10 m square, with one in five at a slant."""
    for x in range(0, side * 10000, 5000):
        for y in range(0, side * 10000, 5000):
            cx, cy = x + rng.randint(1300, 3700), y + rng.randint(1300, 3700)
            if rng.random() >= 0.2:
                yield f"furniture {cx - 800},{cy - 400} {cx + 800},{cy + 400}"
                continue
            turn = rng.uniform(0.1, math.pi - 0.1)
            cos, sin = math.cos(turn), math.sin(turn)
            yield "furniture " + " ".join(
                f"{round(cx + a * cos - b * sin)},{round(cy + a * sin + b * cos)}"
                for a, b in [(-800, -400), (800, -400), (800, 400), (-800, 400)]
            )


def hall(side, seed=1):
    """An open floor of side × side squares of 10 m, with stairs 50 m apart."""
    size = side * 10000
    lines = ["unit mm", f"floor 0,0 {size},{size}", "limit 45000", "limit-closed 60000", "grid 200"]
    stairs = [(x, y) for y in range(25000, size, 50000) for x in range(25000, size, 50000)]
    lines += [f"exit Stair {number + 1} {x},{y}" for number, (x, y) in enumerate(stairs)]
    return lines + list(desks(random.Random(seed), side))


def office(side, seed=1):
    """The same in rooms, with a 900 mm door in each wall between two of them."""
    rng, size = random.Random(seed + 1), side * 10000
    lines = hall(side, seed)
    for at in range(10000, size, 10000):
        for start in range(0, size, 10000):
            up, across = start + rng.randint(300, 8800), start + rng.randint(300, 8800)
            lines += [f"wall {at},{start} {at},{start + 10000}", f"door {at},{up} {at},{up + 900}"]
            lines += [f"wall {start},{at} {start + 10000},{at}", f"door {across},{at} {across + 900},{at}"]
    return lines


def rooms(side):
    """A name for each room of the office, and shorter limits for one in seven."""
    corners = [(x * 10000, y * 10000) for y in range(side) for x in range(side)]
    return [
        f"room Room {number + 1}: {x},{y} {x + 10000},{y + 10000}"
        + (" limit 20000 limit-closed 45000" if number % 7 == 0 else "")
        for number, (x, y) in enumerate(corners)
    ]


if __name__ == "__main__":
    for name, lines in [("office", office(50)), ("named", office(50) + rooms(50)), ("hall", hall(30))]:
        with open(f"{sys.argv[1]}/{name}.plan", "w") as file:
            file.write("\n".join(lines) + "\n")
