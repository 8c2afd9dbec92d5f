#!/usr/bin/env python3
"""Runs the built program, $PROGRAM, on large plans whose answers are known.

The plans that it's timed on come from bench/floors.py, and the others are made here."""
import hashlib
import math
import os
import re
import subprocess
import sys
import time

sys.dont_write_bytecode = True
sys.path.insert(0, os.path.join(os.path.dirname(os.path.abspath(__file__)), "..", "bench"))
import floors


def block_with_sealed_room(side):
    """A block of side × side rooms, each 10 m square, with two doors and four desks.

    One room in the top row has no doors."""
    size = side * 10000
    lines = [f"floor 0,0 {size},{size}", "limit 900000", "grid 200"]
    lines += ["exit W 0,5000", "exit S 15000,0", f"exit E {size},5000", f"exit N 5000,{size}"]
    for at in range(10000, size, 10000):
        lines += [f"wall {at},0 {at},{size}", f"wall 0,{at} {size},{at}"]
    for x in range(0, size, 10000):
        for y in range(0, size, 10000):
            if (x, y) == (size - 10000, size - 10000):
                continue
            shift = (x * 7 + y * 13) // 10000 % 8 * 1000
            if x > 0:
                lines.append(f"door {x},{y + 500 + shift} {x},{y + 1400 + shift}")
            if y > 0:
                lines.append(f"door {x + 8400 - shift},{y} {x + 9300 - shift},{y}")
            for left in (x + 2000, x + 6000):
                for bottom in (y + 2000, y + 6000):
                    lines.append(f"furniture {left},{bottom} {left + 1600},{bottom + 800}")
    return lines


def colonnade(side):
    """An open hall with side × side columns, where most corners can see each other."""
    size = side * 5000
    lines = [f"floor 0,0 {size},{size}", "limit 900000", "grid 200"]
    lines += ["exit W 0,100", f"exit E {size},100"]
    for x in range(2400, size, 5000):
        for y in range(2400, size, 5000):
            lines.append(f"furniture {x},{y} {x + 200},{y + 200}")
    return lines


def switchback(count):
    """Walls from the bottom and the top in turn, across the whole range of coordinates."""
    far, step = 10**9, 2 * 10**9 // (count + 1)
    lines = [f"floor {-far},{-far} {far},{far}", f"limit {10**12}", f"grid {step}"]
    lines.append(f"exit Only {-far},0")
    for number in range(1, count + 1):
        x, sign = -far + number * step, (-1) ** number
        lines.append(f"wall {x},{sign * far} {x},{-sign * far // 2}")
    return lines


def run(lines, *options, is_drawn=False):
    """Runs the program on a plan that it can check, and returns its exit code, report and picture."""
    command = [os.environ["PROGRAM"], *options] + (["--svg", "floor.svg"] if is_drawn else [])
    done = subprocess.run(command, input="\n".join(lines).encode(), capture_output=True, timeout=30)
    assert done.stderr == b"", done.stderr
    svg = None
    if is_drawn:
        with open("floor.svg", "rb") as picture:
            svg = picture.read().decode()
        os.remove("floor.svg")
    return done.returncode, done.stdout.decode(), svg


def check(name, lines):
    """Returns the exit code, and the limit, longest, over limit and unreachable of each check."""
    start = time.monotonic()
    code, report, _ = run(lines, "--summary")
    output = report.splitlines()
    print(f"{name}: {time.monotonic() - start:.2f} s. {output[-1]}")
    return code, [row.split()[-5:-1] for row in output[1:-2]]


def check_rooms(side):
    """Names every room of the office floor, and compares their rows with the floor's."""
    start = time.monotonic()
    code, report, _ = run(floors.office(side) + floors.rooms(side))
    print(f"{side * side} named rooms: {time.monotonic() - start:.2f} s")
    assert code == 1, code
    *lists, by_room, by_check, _ = report.split("\n\n")
    rooms, checks = ([row.split() for row in table.splitlines()[1:]] for table in (by_room, by_check))
    assert [row[1] for row in rooms] == [str(row // 2 + 1) for row in range(2 * side * side)]
    assert len(lists) == len(checks) + sum(row[-1] == "FAIL" and row[-4] != "-" for row in rooms)

    # No point of the grid is on a room's outline, so each is in exactly one room.
    assert checks[0][-5] == "20000-45000", checks[0]
    assert int(checks[0][-4]) == max(int(row[-4]) for row in rooms[::2])
    assert int(checks[0][-3]) == sum(int(row[-3]) for row in rooms[::2])

    # The rooms change no walk.
    _, unnamed = check("the same with no names", floors.office(side))
    assert [(row[-4], row[-2]) for row in checks] == [(row[1], row[3]) for row in unnamed]


def check_metres(lines):
    """Compares the report and the picture in metres with those in millimetres, converted here."""

    def written(*options):
        code, report, svg = run(lines, *options, is_drawn=True)
        assert code == 1, code
        return re.sub(" +", " ", report), svg

    def walk(number):
        return "-" if number == "-" else f"{math.ceil(int(number) / 100) / 10:.1f}"

    def exact(numbers):
        return "-".join(str(int(number) / 1000) for number in numbers.split("-"))

    def convert(text):
        *pieces, rest = text.split(" mm")
        for index, piece in enumerate(pieces):
            before, number = re.fullmatch(r"(.*[ >])([\d-]+)", piece, re.S).groups()
            pieces[index] = before + (exact if before.endswith(("limit ", "sampled, ")) else walk)(number)
        return " m".join(pieces + [rest])

    report, svg = map(convert, written())
    row = r"(\S+) (\S+)( \d+ \d+ (?:pass|FAIL)\n)"
    report = re.sub(row, lambda cells: f"{exact(cells[1])} {walk(cells[2])}{cells[3]}", report)
    assert written("--metres") == (report, svg)


def digests(lines):
    """Returns the start of the SHA-256 of the full report, and of the picture."""
    code, report, svg = run(lines, is_drawn=True)
    assert code == 1 and run(lines) == (code, report, None)
    return [hashlib.sha256(output.encode()).hexdigest()[:16] for output in (report, svg)]


if __name__ == "__main__":
    code, rows = check("900 rooms", block_with_sealed_room(30))
    assert code == 1 and [row[2:] for row in rows] == [["0", "2500"]] * 5, rows
    assert all(int(row[1]) >= int(rows[0][1]) for row in rows), rows

    # With one exit closed, the longest walk is the hall's diagonal, and a little for the columns.
    code, rows = check("900 columns", colonnade(30))
    diagonal = math.hypot(149900, 149800)
    assert code == 0 and all(diagonal <= int(row[1]) <= diagonal + 100 for row in rows[1:]), rows

    # The longest walk is to the first wall's end, then from end to end, and on to the far corner.
    code, rows = check("799 switchbacks", switchback(799))
    step = 2_500_000
    walk = math.hypot(step, 5e8) + 798 * math.hypot(step, 1e9) + math.hypot(step / 2, 15e8 - step / 2)
    assert code == 1 and 0 <= int(rows[0][1]) - walk < 2, (rows, walk)
    assert rows[1][1:] == ["-", "0", "640000"], rows

    # A drawing often has a stray mark, far from the floor. It costs nothing, and changes nothing.
    stray = "furniture 500000000,400000000 500001000,400001000"
    assert check("a stray mark", floors.office(30) + [stray]) == check("none", floors.office(30))

    check_rooms(50)
    check_metres(floors.office(50) + floors.rooms(50))

    # These are what the program wrote before it was tuned, when it tested each point's lines singly.
    assert digests(floors.office(50)) == ["4d630673506a0751", "e8c1d4ae1a53345b"]
    assert digests(floors.hall(30)) == ["cac0842eb823a9b8", "d66073c98d5aeb90"]
