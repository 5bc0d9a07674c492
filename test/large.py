#!/usr/bin/env python3
# Scores a large two-sided contest with the built program, $PROGRAM, and compares the standings with
# ones that are worked out here. It does that again with an upset bonus, and with nicknames, and lists
# the unknown names. The arguments are the number of rounds and the number of people.
import os
import random
import subprocess
import sys

ROUNDS, PEOPLE = map(int, sys.argv[1:]) if sys.argv[1:] else (10, 30)
WIDTH = 14
BONUS = 7
rng = random.Random(1)


def play(rounds_filled, favorite):
    """Returns the entrants of each round. None is a line that's still blank."""
    rounds = [list(range(2**ROUNDS))]
    for number in range(1, ROUNDS + 1):
        pairs = zip(rounds[-1][::2], rounds[-1][1::2])
        rounds.append([
            None if number > rounds_filled else pair[rng.random() > favorite] for pair in pairs
        ])
    return rounds


def draw(rounds, is_bare, is_seeded, nicknamed, seeds):
    """Draws with dashes and pluses, or with underscores, bare corners and a short stem. If there are
    seeds, they're in the margins, and the entrants' names are above their lines. Winners who
    are in `nicknamed` are written by their nicknames. Entrants who are in `seeds` have theirs in
    their names."""

    def winner(entrant):
        return "" if entrant is None else f"Club {entrant}" if entrant in nicknamed else f"T{entrant}"

    middle = WIDTH * ROUNDS
    stem_top = 2 ** (ROUNDS - 1) if is_bare else 1
    canvas = [[" "] * (2 * middle + 1) for _ in range(2**ROUNDS + 1)]
    for number, entrants in enumerate(rounds[:-1]):
        half = len(entrants) // 2
        for at, entrant in enumerate(entrants):
            row = 1 + 2**number + (at % half) * 2 ** (number + 1)
            name = winner(entrant) if number else f"Team {entrant}"
            if number == 0 and entrant in seeds:
                name = f"{seeds[entrant]} {name}"
            is_left = at < half
            start = number * WIDTH + 1 if is_left else 2 * middle - (number + 1) * WIDTH + 1
            canvas[row][start : start + WIDTH - 1] = name.center(WIDTH - 1, "_" if is_bare else "-")
            if is_seeded and number == 0:
                seed, line = 1 + at % 16, ("_" if is_bare else "-") * (WIDTH - 4)
                canvas[row - 1][start : start + WIDTH - 1] = name.center(WIDTH - 1)
                canvas[row][start : start + WIDTH - 1] = f"{seed:2} {line}" if is_left else f"{line} {seed:<2}"
            inner = start + WIDTH - 1 if is_left else start - 1
            if half == 1:
                bars = range(stem_top, row)
            elif at % 2 == 0:
                bars = range(row, row + 2 ** (number + 1))
            else:
                bars = []
            for bar in bars:
                canvas[bar][inner] = "|"
            canvas[row][inner] = "+" if not is_bare else " " if half > 1 and at % 2 == 0 else "|"
    champion = winner(rounds[-1][0])
    canvas[stem_top - 1][middle - 5 : middle + 6] = champion.center(11, "_")
    return "".join("".join(row).rstrip() + "\n" for row in canvas)


def save(name, rounds, is_bare, is_seeded=False, nicknamed=(), seeds=()):
    with open(name, "w") as file:
        file.write(draw(rounds, is_bare, is_seeded, nicknamed, seeds))


def run(*arguments, stderr=""):
    done = subprocess.run([os.environ["PROGRAM"], *arguments], capture_output=True, text=True)
    assert (done.returncode, done.stderr) == (0, stderr), done.stderr
    return done.stdout


def unknown_lines(rounds, nicknamed, number, at):
    """Yields each nicknamed winner, and the two who met, where both were written by name."""
    if number == 0:
        return
    yield from unknown_lines(rounds, nicknamed, number - 1, 2 * at)
    yield from unknown_lines(rounds, nicknamed, number - 1, 2 * at + 1)
    pair = rounds[number - 1][2 * at : 2 * at + 2]
    if rounds[number][at] in nicknamed and (number == 1 or nicknamed.isdisjoint(pair)):
        yield rounds[number][at], pair


def bonuses(picks):
    """Returns the number of called upsets that have happened, and the number that still can."""
    happened = possible = 0
    for number in range(1, ROUNDS + 1):
        for at, pick in enumerate(picks[number]):
            pair = set(picks[number - 1][2 * at : 2 * at + 2])
            (opponent,) = pair - {pick}
            if seeds.get(pick, 100) <= seeds.get(opponent, 100):
                continue
            if number > played:
                possible += pair <= still_in
            elif pick == results[number][at]:
                happened += pair == set(results[number - 1][2 * at : 2 * at + 2])
    return happened, possible


def check_standings(output, scores):
    rows = []
    for name, (points, remaining) in scores.items():
        rank = 1 + sum(other > points for other, _ in scores.values())
        rows.append((rank, name, points, remaining, points + remaining))
    rows.sort(key=lambda row: (row[0], -row[3], row[1]))
    assert [line.split() for line in output.splitlines()[3:]] == [list(map(str, row)) for row in rows], output


played = ROUNDS // 2
results = play(played, 0.9)
save("results.txt", results, is_bare=True)
still_in = set(results[played])
seeds = {entrant: 1 + entrant * 7 % 12 for entrant in results[0] if entrant % 5}
save("seeded.txt", results, is_bare=True, seeds=seeds)

os.mkdir("nicknamed")
expected, with_bonus, unknown = {}, {}, {}
for person in range(PEOPLE):
    picks = play(ROUNDS, 0.8)
    save(f"p{person}.txt", picks, is_bare=person % 2 == 1, is_seeded=person % 3 == 2)
    nicknamed = set(random.Random(person).sample(range(2**ROUNDS), 2**ROUNDS // 2))
    save(f"nicknamed/p{person}.txt", picks, person % 2 == 1, person % 3 == 2, nicknamed)
    for entrant, pair in unknown_lines(picks, nicknamed, ROUNDS, 0):
        people, could_be = unknown.setdefault(entrant, (set(), set()))
        people.add(person)
        could_be.update(pair)
    points = remaining = 0
    for number in range(1, ROUNDS + 1):
        for pick, winner in zip(picks[number], results[number]):
            if pick == winner:
                points += 2 ** (number - 1)
            elif winner is None and pick in still_in:
                remaining += 2 ** (number - 1)
    expected[f"p{person}"] = (points, remaining)
    happened, possible = bonuses(picks)
    with_bonus[f"p{person}"] = (points + BONUS * happened, remaining + BONUS * possible)

entries = [f"{name}.txt" for name in expected]
output = run("score", "results.txt", *entries)
check_standings(output, expected)
unseeded = ", ".join(f"Team {entrant}" for entrant in results[0] if entrant not in seeds)
warning = f"bracket: no seed for {unseeded}\n"
check_standings(run("score", "seeded.txt", *entries, "--upset-bonus", str(BONUS), stderr=warning), with_bonus)

# Everyone has a nickname of their own and a shared one, and half of the lines are for other years.
with open("nicknames.txt", "w") as file:
    file.writelines(f"Team {at} = Tigers, Club {at}\n" for at in range(2 ** (ROUNDS + 1)))
entries = [f"nicknamed/{name}.txt" for name in expected]
assert run("score", "results.txt", *entries, "--nicknames", "nicknames.txt") == output
assert run("unknown", "results.txt", *entries, "--nicknames", "nicknames.txt") == "No unknown names\n"

listed = run("unknown", "results.txt", *entries)
assert [" ".join(line.split()) for line in listed.splitlines()[1:]] == [
    f"Club {entrant} {len(people)} " + " or ".join(f"Team {at}" for at in sorted(could_be))
    for entrant, (people, could_be) in sorted(unknown.items(), key=lambda row: -len(row[1][0]))
], listed
