# The Creaky Stairs

You'll be home late tonight, and you have the afternoon to study the staircase. Each tread has a
left, a middle and a right board, each resting on a hidden beam, and a step creaks when both feet
load the same beam. Try a few short runs, hearing only the total of their creaks, and then make one
silent climb.

    stet build
    tmp/main                          # a new staircase in the cottage
    tmp/main --house manor --seed 7   # the same house and seed give the same staircase

| House     | Treads | Beams | Trials |
|-----------|-------:|------:|-------:|
| cottage   |     11 |     3 |      5 |
| townhouse |     11 |     2 |      6 |
| manor     |     15 |     2 |      8 |

## How to play
Every beam passes under every tread. You can step one tread, going at most one board sideways (3L
to 4L or 4M), or two treads straight (3L to 5L).

| Type | To |
|-|-|
| `try 2M 4M 5L` | walk 2 to 5 boards, from anywhere, up or down, and hear the total |
| `notes` | see your trials, and each step that they prove safe or creaky |
| `plan 2M 4M 6M 8M 10M` | check a whole climb against your notes, for free |
| `climb 2M 4M 6M 8M 10M` | go up from one of the first two treads to one of the last two. One creak loses |
| `help`, `quit` | read the rules again, or leave |

Testing one pair at a time often takes too long, so design your runs. A step that you take twice
counts twice, which lets one total answer two questions. With `--seed 7`:

    try 3L 5L 3L 1L
    You tiptoe 3L 5L 3L 1L. You hear 2 creaks.
      Proved safe:    1L-3L
      Proved creaky:  3L-5L

## What's proved
These hold for the game's logic, whenever it returns an answer.
- Every creak count, by day and at night, is exact for the beams, and no trial moves them.
- A pair is marked safe, or creaky, only if that's so for every way that the beams could lie and
  still fit your trials.
- Every staircase has a silent climb within your stride, and the game accepts it and lets you win.
- A climb is accepted exactly when it's whole, upward and within your stride, and you're heard
  exactly when it creaks. If all of its steps are marked safe, it's silent.
- You get just your house's number of trials, and a command that's refused changes nothing.

## What's only tested
- That the notebook misses no pair that the trials prove. It's compared with a list of every layout
  of five treads.
- Reading your lines, and all the words and drawings that are printed. A script plays whole games,
  and checks the counts, marks and climbs that it reads against the beams shown at the end.
- That the program always answers, and doesn't crash. Indexes and arithmetic that aren't proved are
  checked as it runs.
