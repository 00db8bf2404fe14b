#!/usr/bin/env python3
"""Plays whole games with the built program through pipes, a line at a time. Everything that it
printed is then checked against the beams that it uncovers at the end."""
import functools
import itertools
import os
import random
import re
import subprocess

HOUSES = {"cottage": (11, "ABC", 5), "townhouse": (11, "AB", 6), "manor": (15, "AB", 8)}
BOARD = r"\d+[LMR]"
IS_SAFE = {"Proved safe": True, "Proved creaky": False, "Not proved": None}
HIDDEN_CREAK = "At least one of the unproved steps must creak."

# Long runs over the same treads leave the notebook the most to keep track of.
HARDEST_RUNS = [
    [f"{tread}{side}" for tread in range(start, start + 10, 2)] for start in (3, 4) for side in "LMR"
] + ["4L 6L 7M 9M 11M".split(), "3R 5R 7R 8M 10M".split()]


def tread(board):
    return int(board[:-1])


def in_stride(a, b):
    rise = abs(tread(a) - tread(b))
    return rise > 0 and rise + abs("LMR".index(a[-1]) - "LMR".index(b[-1])) <= 2


def all_boards(treads):
    return [f"{number}{side}" for number in range(1, treads + 1) for side in "LMR"]


def random_run(treads, rng):
    boards = all_boards(treads)
    run = [rng.choice(boards)]
    for _ in range(rng.randint(1, 4)):
        run.append(rng.choice([board for board in boards if in_stride(run[-1], board)]))
    return run


def read_reply(game):
    reply = ""
    while (line := game.stdout.readline()) and not line.startswith("["):
        assert line.endswith("\n") and len(line) <= 81, line
        reply += line
    return reply


def ask(game, *words):
    print(*words, file=game.stdin, flush=True)
    return read_reply(game)


def uncovered_beams(night, treads, letters):
    beams = {}
    for number, row in re.findall(r"^ +(\d+) ([][ABC ]+)$", night, re.M):
        row = re.findall("[ABC]", row)
        assert set(row) == set(letters)
        beams.update((number + side, beam) for side, beam in zip("LMR", row))
    assert len(beams) == 3 * treads
    return beams


def listed_steps(reply):
    """Returns each pair that the reply lists, with the heading that it's under."""
    parts = re.split("(Proved safe|Proved creaky|Not proved):", reply)
    return [
        (pair, heading)
        for heading, pairs in zip(parts[1::2], parts[2::2])
        for pair in re.findall(f"({BOARD})-({BOARD})", pairs)
    ]


def printed_marks(replies, notes, treads):
    """Returns whether each marked pair is safe. The replies and the chart have to agree."""
    announced = {}
    for reply in replies:
        for pair, heading in listed_steps(reply):
            assert pair not in announced
            announced[pair] = IS_SAFE[heading]

    boards = all_boards(treads)
    cells = re.findall(rf"\[({BOARD})\]([^|\n]*)", notes)
    assert sorted(low for low, _ in cells) == sorted(boards)
    charted = {}
    for low, cell in cells:
        above = [high for high in boards if tread(high) > tread(low) and in_stride(low, high)]
        assert len(cell.split()) == len(above)
        for high, slot in zip(above, cell.split()):
            assert slot in (f"+{high}", f"x{high}", ".")
            if slot != ".":
                charted[low, high] = slot[0] == "+"
    assert announced == charted
    return charted


def could_happen(totals, treads, letters):
    """Says whether some way of laying the beams gives each (boards, creaks) its total."""
    rows = [row for row in itertools.product(letters, repeat=3) if set(row) == set(letters)]
    ends = [max(map(tread, boards)) for boards, _ in totals]

    @functools.cache
    def can_finish(number, last_rows, owed):
        if any(left < 0 or (left > 0 and end < number) for left, end in zip(owed, ends)):
            return False
        if number > treads:
            return True
        for row in rows:
            laid = (*last_rows, row)

            def beam(board):
                return laid[tread(board) - number - 1]["LMR".index(board[-1])]

            heard = [
                sum(
                    max(tread(a), tread(b)) == number and beam(a) == beam(b)
                    for a, b in zip(boards, boards[1:])
                )
                for boards, _ in totals
            ]
            if can_finish(number + 1, laid[-2:], tuple(a - b for a, b in zip(owed, heard))):
                return True
        return False

    return can_finish(1, (), tuple(creaks for _, creaks in totals))


def check_plan(review, steps, marks, could_be_silent):
    listed = [(pair, IS_SAFE[heading]) for pair, heading in listed_steps(review)]
    known = [marks.get(step) for step in steps]
    assert sorted(listed) == sorted(zip(steps, known))
    assert ("sure to be silent" in review) == all(known)
    assert ("would creak" in review) == (not could_be_silent)
    assert ("a gamble" in review) == (could_be_silent and not all(known))
    is_hidden = not could_be_silent and False not in known
    assert review.rstrip().endswith("\n" + HIDDEN_CREAK) == is_hidden
    assert review.count(HIDDEN_CREAK) == is_hidden


def check_story(night, climb, is_heard):
    places = ["hall", *climb, "landing"]
    assert re.findall(r"^  (\w+)-(\w+) ", night, re.M) == list(zip(places, places[1:]))
    assert ("You slip into your room" in night) != is_heard
    assert ("what time do you call this" in night) == is_heard

    bracketed = [
        number + "LMR"[row.index("[") // 3]
        for number, row in re.findall(r"^ +(\d+)  (.*\[.*)$", night, re.M)
    ]
    assert bracketed == climb[::-1] and night.count("[") == len(climb)


def play(house, seed, runs, climb):
    """Returns the first word of the verdict, and a silent climb."""
    print(house, seed)
    treads, letters, _ = HOUSES[house]
    command = [os.environ["PROGRAM"], "--house", house, "--seed", str(seed)]
    with subprocess.Popen(command, stdin=subprocess.PIPE, stdout=subprocess.PIPE, text=True) as game:
        read_reply(game)
        replies = [ask(game, "try", *run) for run in runs]
        assert "tiptoe" not in ask(game, "try 1L 2L")
        notes = ask(game, "notes")
        review = ask(game, "plan", *climb)
        night = ask(game, "climb", *climb)
    assert game.returncode == 0

    beams = uncovered_beams(night, treads, letters)

    def creaks(boards):
        return sum(beams[a] == beams[b] for a, b in zip(boards, boards[1:]))

    for run, reply in zip(runs, replies):
        assert (f"You hear {creaks(run)} creak" if creaks(run) else "Not a sound") in reply
    assert re.findall(r"^Trial (\d+: .*) creaks?$", notes, re.M) == [
        f"{number}: {' '.join(run)}, {creaks(run)}" for number, run in enumerate(runs, 1)
    ]
    marks = printed_marks(replies, notes, treads)
    for pair, is_safe in marks.items():
        assert is_safe == (creaks(pair) == 0)

    steps = list(zip(climb, climb[1:]))
    totals = [(run, creaks(run)) for run in runs]
    check_plan(review, steps, marks, could_happen(totals + [(climb, 0)], treads, letters))

    check_story(night, climb, is_heard=creaks(climb) > 0)
    assert re.findall(f"({BOARD})-({BOARD}) +CREAK", night) == list(filter(creaks, steps))
    assert night.count("CREAK") == creaks(climb)
    assert ("GROUNDED" in night) == (creaks(climb) > 0)
    if creaks(climb):
        way_up = re.search("would have been silent:\n(.*)", night)[1].split()
        assert creaks(way_up) == 0 and tread(way_up[0]) <= 2 and tread(way_up[-1]) >= treads - 1
        assert all(tread(a) < tread(b) and in_stride(a, b) for a, b in zip(way_up, way_up[1:]))
        return "GROUNDED", way_up

    if left_to_luck := sum(step not in marks for step in steps):
        assert f"UNHEARD. A silent climb, with {left_to_luck} step" in night
        return "UNHEARD", climb

    assert "FLAWLESS" in night
    return "FLAWLESS", climb


def up_the_middle(treads):
    return [f"{number}M" for number in range(2, treads, 2)]


for house, (treads, _, trials) in HOUSES.items():
    verdicts = set()
    for seed in range(40):
        rng = random.Random(seed)
        runs = [random_run(treads, rng) for _ in range(trials)]
        verdict, way_up = play(house, seed, runs, up_the_middle(treads))
        verdicts.add(verdict)

        # Walking some of a climb can rule it out, without showing which step creaks.
        start = rng.randrange(2)
        part = up_the_middle(treads)[start : start + rng.randint(3, 5)]
        play(house, seed, [part] + runs[1:], up_the_middle(treads))

        # Play again with the silent climb, after walking none of it, some or all.
        rehearsal = [way_up[at : at + 5] for at in range(0, len(way_up) - 1, 4)][: seed % 4]
        verdict, _ = play(house, seed, (rehearsal + runs)[:trials], way_up)
        assert verdict != "GROUNDED"
        verdicts.add(verdict)
    assert verdicts == {"GROUNDED", "UNHEARD", "FLAWLESS"}

play("manor", 140, HARDEST_RUNS, up_the_middle(15))
