#!/usr/bin/env python3
"""Plays whole games with the built program through pipes, a line at a time. Everything that it
printed is then checked against the beams that it uncovers at the end."""
import os
import random
import re
import subprocess

HOUSES = {"cottage": (11, "ABC", 5), "townhouse": (11, "AB", 6), "manor": (15, "AB", 8)}
BOARD = r"\d+[LMR]"

# Long runs over the same treads leave the notebook the most to keep track of.
HARDEST_RUNS = [
    [f"{tread}{side}" for tread in range(start, start + 10, 2)] for start in (3, 4) for side in "LMR"
] + ["4L 6L 7M 9M 11M".split(), "3R 5R 7R 8M 10M".split()]


def tread(board):
    return int(board[:-1])


def in_stride(a, b):
    rise = abs(tread(a) - tread(b))
    return rise > 0 and rise + abs("LMR".index(a[-1]) - "LMR".index(b[-1])) <= 2


def random_run(treads, rng):
    boards = [f"{number}{side}" for number in range(1, treads + 1) for side in "LMR"]
    run = [rng.choice(boards)]
    for _ in range(rng.randint(1, 4)):
        run.append(rng.choice([board for board in boards if in_stride(run[-1], board)]))
    return run


def read_reply(game):
    reply = ""
    while (line := game.stdout.readline()) and not line.startswith("["):
        assert line.endswith("\n") and len(line) <= 81, line
        reply += line
    return reply


def ask(game, *words):
    print(*words, file=game.stdin, flush=True)
    return read_reply(game)


def uncovered_beams(night, treads, letters):
    beams = {}
    for number, row in re.findall(r"^ +(\d+) ([][ABC ]+)$", night, re.M):
        row = re.findall("[ABC]", row)
        assert set(row) == set(letters)
        beams.update((number + side, beam) for side, beam in zip("LMR", row))
    assert len(beams) == 3 * treads
    return beams


def printed_marks(replies, notes):
    """Returns whether each marked pair is safe. The replies and the chart have to agree."""
    announced, charted = {}, {}
    for reply in replies:
        for part in reply.split("Proved ")[1:]:
            for pair in re.findall(f"({BOARD})-({BOARD})", part):
                announced[pair] = part.startswith("safe")
    for low, cell in re.findall(rf"\[({BOARD})\]([^|\n]*)", notes):
        for sign, high in re.findall(f"([+x])({BOARD})", cell):
            charted[low, high] = sign == "+"
    assert announced == charted
    return charted


def play(house, seed, runs):
    print(house, seed)
    treads, letters, _ = HOUSES[house]
    climb = [f"{number}M" for number in range(2, treads, 2)]
    command = [os.environ["PROGRAM"], "--house", house, "--seed", str(seed)]
    with subprocess.Popen(command, stdin=subprocess.PIPE, stdout=subprocess.PIPE, text=True) as game:
        read_reply(game)
        replies = [ask(game, "try", *run) for run in runs]
        assert "tiptoe" not in ask(game, "try 1L 2L")
        notes = ask(game, "notes")
        night = ask(game, "climb", *climb)
    assert game.returncode == 0

    beams = uncovered_beams(night, treads, letters)

    def creaks(boards):
        return sum(beams[a] == beams[b] for a, b in zip(boards, boards[1:]))

    for run, reply in zip(runs, replies):
        assert (f"You hear {creaks(run)} creak" if creaks(run) else "Not a sound") in reply
    for pair, is_safe in printed_marks(replies, notes).items():
        assert is_safe == (creaks(pair) == 0)

    assert night.count("CREAK") == creaks(climb)
    assert ("GROUNDED" in night) == (creaks(climb) > 0)
    if creaks(climb):
        way_up = night.splitlines()[-1].split()
        assert creaks(way_up) == 0 and tread(way_up[0]) <= 2 and tread(way_up[-1]) >= treads - 1
        assert all(tread(a) < tread(b) and in_stride(a, b) for a, b in zip(way_up, way_up[1:]))


for house, (treads, _, trials) in HOUSES.items():
    for seed in range(40):
        rng = random.Random(seed)
        play(house, seed, [random_run(treads, rng) for _ in range(trials)])

play("manor", 140, HARDEST_RUNS)
