# The Creaky Stairs

You'll be home late tonight, and you have the afternoon to study the staircase. Each tread has a
left, a middle and a right board, each resting on a hidden beam, and a step creaks when both feet
load the same beam. Try a few short runs, hearing only the total of their creaks, and then make one
silent climb.

    stet build
    tmp/main                          # a new staircase in the cottage
    tmp/main --house manor --seed 7   # the same house and seed give the same staircase

| House     | Treads | Beams | Trials |
|-----------|-------:|------:|-------:|
| cottage   |     11 |     3 |      5 |
| townhouse |     11 |     2 |      6 |
| manor     |     15 |     2 |      8 |

## How to play
Every beam passes under every tread. You can step one tread, going at most one board sideways (3L
to 4L or 4M), or two treads straight (3L to 5L).

| Type | To |
|-|-|
| `try 2M 4M 5L` | walk 2 to 5 boards, from anywhere, up or down, and hear the total |
| `notes` | see your trials, and each step that they prove safe or creaky |
| `plan 2M 4M 6M 8M 10M` | check a whole climb against your notes, for free |
| `climb 2M 4M 6M 8M 10M` | go up from one of the first two treads to one of the last two. One creak loses |
| `help`, `quit` | read the rules again, or leave |

Testing one pair at a time often takes too long, so design your runs. A step that you take twice
counts twice, which lets one total answer two questions. With `--seed 7`:

    try 3L 5L 3L 1L
    You tiptoe 3L 5L 3L 1L. You hear 2 creaks.
      Proved safe:    1L-3L
      Proved creaky:  3L-5L

A plan is judged as a whole, so your trials can rule it out without showing which step creaks. With
`--seed 2`, after `try 2M 4M 6M 8M 10M` has creaked once:

    plan 2M 4M 6M 8M 10M
    Your legs can manage that, but it would creak.
      Not proved:     2M-4M  4M-6M  6M-8M  8M-10M
    At least one of the unproved steps must creak.

## What's proved
The proofs start from the command that your line is read as.
- Each line that's read is played once, on the one game that the title names.
- The total that you're told, after a trial or in the night's verdict, is exact for the beams, and
  no line moves them.
- A step is marked safe, or creaky, exactly when that's so for every way that the beams could lie
  and still fit your trials. So no mark is wrong and none is missed, on any number of treads.
- A trial lists under "Proved safe" and "Proved creaky" just the steps that it newly proves. A plan
  is reviewed exactly when it would be accepted as a climb. It lists each of its steps under the
  right heading. These proofs stop at the heading and the steps that go on each line.
- Going by every way that the beams could lie and still fit your trials, a plan is "sure to be
  silent" exactly when it's silent in all of them, "would creak" exactly when it creaks in all of
  them, and is "a gamble" otherwise. The line about its unproved steps is added exactly when it
  would creak and none of its steps is proved creaky.
- Every staircase has a silent climb within your stride, and the game accepts it and lets you win.
- A climb is accepted exactly when it's whole, upward and within your stride, and you're heard
  exactly when it creaks. It's "FLAWLESS" exactly when all of its steps were proved safe. For any
  other silent climb, the number "left to luck" is the number that weren't.
- There's one staircase and one climb. An accepted climb ends the game, and no line is answered
  after it. No other line ends the game but `quit`.
- By day you hear only the totals. As long as two staircases in one house give the same totals, any
  line but an accepted climb gets the same reply on both, even if it's refused. This leaves out how
  long a reply takes, and the seed in the title, with which you can replay the staircase.
- You get just your house's number of trials, and any line but an accepted trial changes nothing.
- Every reply is finished and printed, and the program never panics. This leaves out running out of
  memory, and input or output that breaks.

## What's only tested
- Reading the options and your lines, and the exit codes.
- Spelling out boards and steps, and the wording of the rules, the prompts and the refusals. It's
  proved that you get your own house's rules, but not what they say about its beams.
- Laying out the chart in `notes`. The sign for a step is proved, but not where it's put.
- The list of your trials and their totals, below that chart.
- The night's step-by-step story, and the drawing of the beams.

A script plays whole games in each house, to all three endings. It checks the counts, marks, plans
and verdicts that it reads against each other, and against the beams shown at the end.
