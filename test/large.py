#!/usr/bin/env python3
# Scores a large two-sided contest with the built program, $PROGRAM, and compares the standings with
# ones that are worked out here. The arguments are the number of rounds and the number of people.
import os
import random
import subprocess
import sys

ROUNDS, PEOPLE = map(int, sys.argv[1:]) if sys.argv[1:] else (10, 30)
WIDTH = 14
rng = random.Random(1)


def play(rounds_filled, favorite):
    """Returns the entrants of each round. None is a line that's still blank."""
    rounds = [list(range(2**ROUNDS))]
    for number in range(1, ROUNDS + 1):
        pairs = zip(rounds[-1][::2], rounds[-1][1::2])
        rounds.append([
            None if number > rounds_filled else pair[rng.random() > favorite] for pair in pairs
        ])
    return rounds


def draw(rounds, is_bare, is_seeded):
    """Draws with dashes and pluses, or with underscores, bare corners and a short stem. If there are
    seeds, they're in the margins, and the entrants' names are above their lines."""
    middle = WIDTH * ROUNDS
    stem_top = 2 ** (ROUNDS - 1) if is_bare else 1
    canvas = [[" "] * (2 * middle + 1) for _ in range(2**ROUNDS + 1)]
    for number, entrants in enumerate(rounds[:-1]):
        half = len(entrants) // 2
        for at, entrant in enumerate(entrants):
            row = 1 + 2**number + (at % half) * 2 ** (number + 1)
            name = "" if entrant is None else f"T{entrant}" if number else f"Team {entrant}"
            is_left = at < half
            start = number * WIDTH + 1 if is_left else 2 * middle - (number + 1) * WIDTH + 1
            canvas[row][start : start + WIDTH - 1] = name.center(WIDTH - 1, "_" if is_bare else "-")
            if is_seeded and number == 0:
                seed, line = 1 + at % 16, ("_" if is_bare else "-") * (WIDTH - 4)
                canvas[row - 1][start : start + WIDTH - 1] = name.center(WIDTH - 1)
                canvas[row][start : start + WIDTH - 1] = f"{seed:2} {line}" if is_left else f"{line} {seed:<2}"
            inner = start + WIDTH - 1 if is_left else start - 1
            if half == 1:
                bars = range(stem_top, row)
            elif at % 2 == 0:
                bars = range(row, row + 2 ** (number + 1))
            else:
                bars = []
            for bar in bars:
                canvas[bar][inner] = "|"
            canvas[row][inner] = "+" if not is_bare else " " if half > 1 and at % 2 == 0 else "|"
    champion = "" if rounds[-1][0] is None else f"T{rounds[-1][0]}"
    canvas[stem_top - 1][middle - 5 : middle + 6] = champion.center(11, "_")
    return "".join("".join(row).rstrip() + "\n" for row in canvas)


def save(name, rounds, is_bare, is_seeded=False):
    with open(name, "w") as file:
        file.write(draw(rounds, is_bare, is_seeded))


played = ROUNDS // 2
results = play(played, 0.9)
save("results.txt", results, is_bare=True)

expected = {}
for person in range(PEOPLE):
    picks = play(ROUNDS, 0.8)
    save(f"p{person}.txt", picks, is_bare=person % 2 == 1, is_seeded=person % 3 == 2)
    points = remaining = 0
    for number in range(1, ROUNDS + 1):
        for pick, winner in zip(picks[number], results[number]):
            if pick == winner:
                points += 2 ** (number - 1)
            elif winner is None and pick in results[played]:
                remaining += 2 ** (number - 1)
    expected[f"p{person}"] = (points, remaining)

command = [os.environ["PROGRAM"], "score", "results.txt", *(f"{name}.txt" for name in expected)]
output = subprocess.run(command, check=True, stdout=subprocess.PIPE, text=True).stdout
rows = []
for name, (points, remaining) in expected.items():
    rank = 1 + sum(other > points for other, _ in expected.values())
    rows.append((rank, name, points, remaining, points + remaining))
rows.sort(key=lambda row: (row[0], -row[3], row[1]))
assert [line.split() for line in output.splitlines()[3:]] == [list(map(str, row)) for row in rows], output
