#!/usr/bin/env python3
"""Plays whole games with the built program through pipes, a line at a time. Everything that it
printed is then checked against the beams that it uncovers at the end."""
import collections
import dataclasses
import functools
import itertools
import math
import os
import random
import re
import subprocess
from fractions import Fraction

HOUSES = {"cottage": (11, "ABC", 5), "townhouse": (11, "AB", 6), "manor": (15, "AB", 8)}
BOARD = r"\d+[LMR]"
IS_SAFE = {"Proved safe": True, "Proved creaky": False, "Not proved": None}
HIDDEN_CREAK = "At least one of the unproved steps must creak."

# Long runs over the same treads leave the notebook the most to keep track of.
HARDEST_RUNS = [
    [f"{tread}{side}" for tread in range(start, start + 10, 2)] for start in (3, 4) for side in "LMR"
] + ["4L 6L 7M 9M 11M".split(), "3R 5R 7R 8M 10M".split()]


def tread(board):
    return int(board[:-1])


def in_stride(a, b):
    rise = abs(tread(a) - tread(b))
    return rise > 0 and rise + abs("LMR".index(a[-1]) - "LMR".index(b[-1])) <= 2


def all_boards(treads):
    return [f"{number}{side}" for number in range(1, treads + 1) for side in "LMR"]


def random_run(treads, rng):
    boards = all_boards(treads)
    run = [rng.choice(boards)]
    for _ in range(rng.randint(1, 4)):
        run.append(rng.choice([board for board in boards if in_stride(run[-1], board)]))
    return run


def random_beams(treads, letters, rng):
    rows = [rng.sample(letters.ljust(3, rng.choice(letters)), 3) for _ in range(treads)]
    return ",".join("".join(rng.choice([beam, beam.lower()]) for beam in row) for row in rows)


def read_reply(game):
    reply = ""
    while (line := game.stdout.readline()) and not line.startswith("["):
        assert line.endswith("\n") and len(line) <= 81, line
        reply += line
    return reply


def ask(game, *words):
    print(*words, file=game.stdin, flush=True)
    return read_reply(game)


def uncovered_beams(night, treads, letters):
    beams = {}
    for number, row in re.findall(r"^ +(\d+) ([][ABC ]+)$", night, re.M):
        row = re.findall("[ABC]", row)
        assert set(row) == set(letters)
        beams.update((number + side, beam) for side, beam in zip("LMR", row))
    assert len(beams) == 3 * treads
    return beams


def count_creaks(beams, boards):
    return sum(beams[a] == beams[b] for a, b in zip(boards, boards[1:]))


def named_route(reply):
    return re.findall(BOARD, reply.splitlines()[0])


def listed_steps(reply):
    """Returns each pair that the reply lists, with the heading that it's under."""
    parts = re.split("(Proved safe|Proved creaky|Not proved):", reply)
    return [
        (pair, heading)
        for heading, pairs in zip(parts[1::2], parts[2::2])
        for pair in re.findall(f"({BOARD})-({BOARD})", pairs)
    ]


def printed_marks(replies, notes, treads):
    """Returns whether each marked pair is safe. The replies and the chart have to agree."""
    announced = {}
    for reply in replies:
        for pair, heading in listed_steps(reply):
            assert pair not in announced
            announced[pair] = IS_SAFE[heading]

    boards = all_boards(treads)
    cells = re.findall(rf"\[({BOARD})\]([^|\n]*)", notes)
    assert sorted(low for low, _ in cells) == sorted(boards)
    charted = {}
    for low, cell in cells:
        above = [high for high in boards if tread(high) > tread(low) and in_stride(low, high)]
        assert len(cell.split()) == len(above)
        for high, slot in zip(above, cell.split()):
            assert slot in (f"+{high}", f"x{high}", ".")
            if slot != ".":
                charted[low, high] = slot[0] == "+"
    assert announced == charted
    return charted


@functools.cache
def creaks_by_window(steps, letters):
    """Counts these steps' creaks for each of the 6 * 6 * 6 ways to lay three treads. A step is two
    places in a list of those treads' nine boards."""
    rows = [row for row in itertools.product(letters, repeat=3) if set(row) == set(letters)]
    windows = [sum(window, ()) for window in itertools.product(rows, repeat=3)]
    return [sum(beams[a] == beams[b] for a, b in steps) for beams in windows]


def steps_onto(number, boards):
    places = [3 * (tread(board) - number + 2) + "LMR".index(board[-1]) for board in boards]
    return tuple(step for step in zip(places, places[1:]) if 6 <= max(step) < 9)


def count_ways(totals, treads, letters):
    """Counts the ways of laying the beams that give each (boards, creaks) its total."""
    ends = [max(map(tread, boards)) for boards, _ in totals]

    # The ways so far, by the creaks that are still owed, and then by the last two rows.
    ways = {tuple(creaks for _, creaks in totals): [1] + [0] * 35}
    for number in range(1, treads + 1):
        counts = [creaks_by_window(steps_onto(number, boards), letters) for boards, _ in totals]
        windows = collections.defaultdict(list)
        for window, heard in enumerate(zip(*counts)):
            windows[heard].append(window)

        below, ways = ways, collections.defaultdict(lambda: [0] * 36)
        for (owed, before), heard in itertools.product(below.items(), windows):
            left = tuple(a - b for a, b in zip(owed, heard))
            if all(creaks == 0 or (creaks > 0 and end > number) for creaks, end in zip(left, ends)):
                after = ways[left]
                for window in windows[heard]:
                    after[window % 36] += before[window // 6]
    return sum(map(sum, ways.values()))


def percent(share):
    nearest = math.floor(100 * share + Fraction(1, 2))
    if 0 < share < 1 and nearest in (0, 100):
        return "over 99%" if nearest else "under 1%"
    return f"{nearest}%"


def is_climb(boards, treads):
    goes_up = all(tread(a) < tread(b) and in_stride(a, b) for a, b in zip(boards, boards[1:]))
    return goes_up and tread(boards[0]) <= 2 and treads - 1 <= tread(boards[-1]) <= treads


def check_plan(review, climb, marks, odds):
    steps = list(zip(climb, climb[1:]))
    could_be_silent = odds > 0
    listed = [(pair, IS_SAFE[heading]) for pair, heading in listed_steps(review)]
    known = [marks.get(step) for step in steps]
    assert sorted(listed) == sorted(zip(steps, known))
    assert ("sure to be silent" in review) == all(known)
    assert ("would creak" in review) == (not could_be_silent)
    assert ("a gamble" in review) == (could_be_silent and not all(known))
    is_hidden = not could_be_silent and False not in known
    assert review.rstrip().endswith("\n" + HIDDEN_CREAK) == is_hidden
    assert review.count(HIDDEN_CREAK) == is_hidden
    chance = f"\nIt's silent in {percent(odds)} of the ways that the beams could lie."
    assert review.rstrip().endswith(chance) == ("a gamble" in review) == ("%" in review)


def check_hint(hint, route, share):
    """Checks the replies to `hint` and `route`, while a trial was left."""
    best = named_route(route)
    if "sure to be silent" in route:
        assert hint == "You need no more trials. Type route to see your climb.\n\n"
        return
    first, *lines = hint.rstrip().splitlines()
    run = re.findall(BOARD, first)
    assert 2 <= len(run) <= 5
    assert all(abs(best.index(a) - best.index(b)) == 1 for a, b in zip(run, run[1:]))
    assert len(lines) > 1 and lines == [
        f"  {total} creak{'s' * (total != 1)}: {percent(odds)}"
        for total in range(len(run))
        if (odds := share(run, total))
    ]


def ways_to_paste(route):
    """Returns the best route as it's printed, and written out as its steps."""
    boards = named_route(route)
    steps = " ".join(f"{a}-{b}" for a, b in zip(boards, boards[1:]))
    return [route.splitlines()[0].removeprefix("Your best route is "), steps]


def check_pasting(route, pasted_plans):
    review = route.split("\n", 1)[1]
    assert pasted_plans == [review, review]


def check_lesson(night, odds, best, best_odds, took_hint):
    assert best_odds >= odds
    assert night.split("\n\n")[-1].splitlines() == [
        f"By your notes, your climb was silent in {percent(odds)} of the ways.",
        "No climb had better odds."
        if odds == best_odds
        else f"The best route had {percent(best_odds)}: {' '.join(best)}",
    ] + ["You took 1 hint."] * took_hint


def check_story(night, climb, is_heard):
    places = ["hall", *climb, "landing"]
    assert re.findall(r"^  (\w+)-(\w+) ", night, re.M) == list(zip(places, places[1:]))
    assert ("You slip into your room" in night) != is_heard
    assert ("what time do you call this" in night) == is_heard

    bracketed = [
        number + "LMR"[row.index("[") // 3]
        for number, row in re.findall(r"^ +(\d+)  (.*\[.*)$", night, re.M)
    ]
    assert bracketed == climb[::-1] and night.count("[") == len(climb)


def shortest_silent_climb(beams, treads):
    boards = all_boards(treads)
    climbs = [[board] for board in boards if tread(board) <= 2]

    # They all grow a board at a time, and stay in the order that breaks ties.
    while climbs and not any(is_climb(climb, treads) for climb in climbs):
        climbs = [
            climb + [board]
            for climb in climbs
            for board in boards[3 * tread(climb[-1]) :]
            if in_stride(climb[-1], board) and beams[climb[-1]] != beams[board]
        ]
    return next(climb for climb in climbs if is_climb(climb, treads))


@dataclasses.dataclass
class Replies:
    trials: list[str]
    hint: str  # before the last trial
    hinted_route: str  # the best route at that time
    extra_trial: str  # one more than the house allows
    notes: str
    plan: str
    route: str
    pasted_plans: list[str]
    night: str


def drive(house, origin, runs, climb):
    """Types one game's lines, and returns the replies."""
    option = "--beams" if isinstance(origin, str) else "--seed"
    command = [os.environ["PROGRAM"], "--house", house, option, str(origin)]
    with subprocess.Popen(command, stdin=subprocess.PIPE, stdout=subprocess.PIPE, text=True) as game:
        read_reply(game)
        trials = [ask(game, "try", *run) for run in runs[:-1]]
        hint, hinted_route = ask(game, "hint"), ask(game, "route")
        trials.append(ask(game, "try", *runs[-1]))
        extra_trial = ask(game, "try 1L 2L")
        notes = ask(game, "notes")
        plan = ask(game, "plan", *climb)
        route = ask(game, "route")
        pasted_plans = [ask(game, "plan", pasted) for pasted in ways_to_paste(route)]
        night = ask(game, "climb", *climb)
    assert game.returncode == 0
    return Replies(trials, hint, hinted_route, extra_trial, notes, plan, route, pasted_plans, night)


def check_totals(replies, runs, beams):
    totals = [count_creaks(beams, run) for run in runs]
    for total, reply in zip(totals, replies.trials):
        assert (f"You hear {total} creak" if total else "Not a sound") in reply
    assert "tiptoe" not in replies.extra_trial
    assert re.findall(r"^Trial (\d+: .*) creaks?$", replies.notes, re.M) == [
        f"{number}: {' '.join(run)}, {total}"
        for number, (run, total) in enumerate(zip(runs, totals), 1)
    ]


def check_marks(marks, beams):
    for pair, is_safe in marks.items():
        assert is_safe == (count_creaks(beams, pair) == 0)


def shares_after(runs, beams, house):
    """Returns a function from some boards and a total to the share of the ways that give it."""
    treads, letters, _ = HOUSES[house]
    totals = [(run, count_creaks(beams, run)) for run in runs]
    ways = count_ways(totals, treads, letters)
    return lambda *heard: Fraction(count_ways(totals + [heard], treads, letters), ways)


def check_odds(replies, climb, marks, share, treads):
    best = named_route(replies.route)
    assert is_climb(best, treads)
    odds, best_odds = share(climb, 0), share(best, 0)
    check_plan(replies.plan, climb, marks, odds)
    check_plan(replies.route, best, marks, best_odds)
    check_lesson(replies.night, odds, best, best_odds, took_hint="You could try" in replies.hint)


def check_creaks_at_night(night, climb, beams):
    creaky = [step for step in zip(climb, climb[1:]) if count_creaks(beams, step)]
    assert re.findall(f"({BOARD})-({BOARD}) +CREAK", night) == creaky
    assert night.count("CREAK") == len(creaky)


def check_ending(night, climb, marks, beams, treads):
    """Returns the first word of the verdict, and a silent climb."""
    is_heard = count_creaks(beams, climb) > 0
    assert ("GROUNDED" in night) == is_heard
    if is_heard:
        way_up = re.search("would have been silent:\n(.*)", night)[1].split()
        assert count_creaks(beams, way_up) == 0 and is_climb(way_up, treads)
        return "GROUNDED", way_up

    if unproved := sum(step not in marks for step in zip(climb, climb[1:])):
        assert f"UNHEARD. A silent climb, with {unproved} step" in night
        return "UNHEARD", climb

    assert "FLAWLESS" in night
    return "FLAWLESS", climb


def check_game(house, origin, runs, climb):
    """The origin is a seed, or a value for --beams. Returns the first word of the verdict, and a
    silent climb."""
    print(house, origin)
    treads, letters, _ = HOUSES[house]
    replies = drive(house, origin, runs, climb)
    beams = uncovered_beams(replies.night, treads, letters)
    marks = printed_marks(replies.trials, replies.notes, treads)

    check_totals(replies, runs, beams)
    check_marks(marks, beams)
    check_hint(replies.hint, replies.hinted_route, shares_after(runs[:-1], beams, house))
    check_odds(replies, climb, marks, shares_after(runs, beams, house), treads)
    check_pasting(replies.route, replies.pasted_plans)
    check_story(replies.night, climb, is_heard=count_creaks(beams, climb) > 0)
    check_creaks_at_night(replies.night, climb, beams)
    verdict, way_up = check_ending(replies.night, climb, marks, beams, treads)
    if isinstance(origin, str):
        assert beams == dict(zip(all_boards(treads), origin.upper().replace(",", "")))
        assert verdict != "GROUNDED" or way_up == shortest_silent_climb(beams, treads)
    return verdict, way_up


def up_the_middle(treads):
    return [f"{number}M" for number in range(2, treads, 2)]


for house, (treads, letters, trials) in HOUSES.items():
    verdicts = set()
    for seed in range(40):
        rng = random.Random(seed)
        runs = [random_run(treads, rng) for _ in range(trials)]
        verdict, way_up = check_game(house, seed, runs, up_the_middle(treads))
        verdicts.add(verdict)

        # Walking some of a climb can rule it out, without showing which step creaks.
        start = rng.randrange(2)
        part = up_the_middle(treads)[start : start + rng.randint(3, 5)]
        check_game(house, seed, [part] + runs[1:], up_the_middle(treads))

        # Play again with the silent climb, after walking none of it, some or all.
        rehearsal = [way_up[at : at + 5] for at in range(0, len(way_up) - 1, 4)][: seed % 4]
        verdict, _ = check_game(house, seed, (rehearsal + runs)[:trials], way_up)
        assert verdict != "GROUNDED"
        verdicts.add(verdict)

        check_game(house, random_beams(treads, letters, rng), runs, up_the_middle(treads))
    assert verdicts == {"GROUNDED", "UNHEARD", "FLAWLESS"}

check_game("manor", 140, HARDEST_RUNS, up_the_middle(15))
