#!/usr/bin/env python3
"""Checks that replies come within two seconds, after the hardest trials that a search has found."""
import os
import resource
import subprocess

# Each is the option that gives a staircase in the manor, and eight trials.
AFTERNOONS = [
    # The most ways to tell apart.
    ("--seed 1145", """3L 5L 7L 9L 11L, 3M 5M 7M 9M 11M, 3R 5R 7R 9R 11R, 4L 6L 8L 10L 12L,
        4M 6M 8M 10M 12M, 4R 6R 8R 10R 12R, 5L 7L 9L 11L 13L, 5M 7M 9M 11M 13M"""),
    # Thousands of climbs are nearly as good as the best.
    ("--seed 24", """2M 1R 3R 2M 1R, 3M 5M 7M 9M 11M, 3R 5R 7R 9R 11R, 4L 6L 8L 10L 12L,
        4M 6M 8M 10M 12M, 4R 6R 8R 10R 12R, 5L 7L 9L 11L 13L, 13M 11M 9M 7M 5M"""),
    # Every climb from 2R is sure to creak, so they all tie.
    ("--seed 32479", """4R 2R 3M 2M 3R, 5L 6L 4L 3L 4L, 13L 12L 13M 12R 10R, 11L 12L 13L 14L 15L,
        4M 6M 8M 10M 12M, 4R 6R 8R 10R 12R, 14M 12M 13L 14L 13M, 13M 11M 9M 7M 5M"""),
    # Tens of thousands of longer climbs tie with the best.
    ("--seed 144131", """1R 2R 1R 2M 3M, 11R 10R 11M 10R 9R, 9L 8M 9L 10L 9M, 8R 6R 8R 10R 11M,
        5M 4M 2M 1L 2M, 6M 8M 9L 8L 6L, 6M 5R 3R 1R 2M, 10M 9M 11M 10L 11M"""),
    # The slowest route of 18,000 afternoons: seven long trials overlap, and one doubles back above.
    ("--beams AAB,BBA,AAB,BBA,BAA,BAB,ABB,AAB,AAB,ABB,AAB,BBA,BAB,ABB,ABA",
        """4M 6M 8M 10M 12M, 3M 5M 7M 9M 11M, 3R 5R 7R 9R 11R, 4L 6L 8L 10L 12L,
        13R 14R 13R 14M 15M, 4R 6R 8R 10R 12R, 5L 7L 9L 11L 13L, 5M 7M 9M 11M 13M"""),
    # The slowest of 28,000 more: trials double back at the bottom, and long ones overlap at the top.
    ("--beams BAA,ABB,BAA,BAA,ABB,BAB,BAA,BAB,BBA,AAB,ABB,BBA,ABA,AAB,BBA",
        """14R 12R 10R 8R 6R, 2L 3M 1M 2L 3L, 4R 5M 4R 5R 4M, 3R 2R 3R 2M 1R,
        6M 8M 10M 12M 14M, 7R 9R 11R 13R 15R, 13M 12L 10L 8L 6L, 15L 13L 11L 9L 7L"""),
]
REPLIES = {
    "route": "It's silent in",  # This does all the work of a plan too.
    "climb 2L 4L 6L 8L 10L 12L 14L": "By your notes",
    "hint": "It's too late",
}


def play(staircase, lines):
    """Returns the output and the processor's time, which a busy machine doesn't add to."""
    command = [os.environ["PROGRAM"], "--house", "manor", *staircase.split()]
    before = resource.getrusage(resource.RUSAGE_CHILDREN)
    output = subprocess.check_output(command, input="\n".join(lines), text=True, timeout=60)
    after = resource.getrusage(resource.RUSAGE_CHILDREN)
    return output, after.ru_utime + after.ru_stime - before.ru_utime - before.ru_stime


def check_reply(staircase, trials, line, expected):
    output, seconds = play(staircase, trials + [line])
    seconds -= play(staircase, trials)[1]
    print(f"{staircase}, {len(trials)} trials, {line}: {seconds:.2f} s")
    assert expected in output and seconds < 2


for staircase, runs in AFTERNOONS:
    trials = [f"try {run.strip()}" for run in runs.split(",")]
    for line, expected in REPLIES.items():
        check_reply(staircase, trials, line, expected)

    # A hint only suggests a trial while one is left.
    for seven in (trials[1:], trials[:-1]):
        check_reply(staircase, seven, "hint", "You could try")
