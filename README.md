# The Creaky Stairs

You'll be home late tonight, and you have the afternoon to study the staircase. Each tread has a
left, a middle and a right board, each resting on a hidden beam, and a step creaks when both feet
load the same beam. Try a few short runs, hearing only the total of their creaks, and then make one
silent climb.

    stet build
    tmp/main                          # a new staircase in the cottage
    tmp/main --house manor --seed 7   # the same house and seed give the same staircase

**Take a new seed for a new house.** One seed has the same silent climb in the cottage and the
townhouse, and the manor's begins with it, so playing one house gives away the next.

| House     | Treads | Beams | Trials |
|-----------|-------:|------:|-------:|
| cottage   |     11 |     3 |      5 |
| townhouse |     11 |     2 |      6 |
| manor     |     15 |     2 |      8 |

## How to play
Every beam passes under every tread. You can step one tread, going at most one board sideways (3L
to 4L or 4M), or two treads straight (3L to 5L).

| Type | To |
|-|-|
| `try 2M 4M 5L` | walk 2 to 5 boards, from anywhere, up or down, and hear the total |
| `notes` | see your trials, and each step that they prove safe or creaky |
| `plan 2M 4M 6M 8M 10M` | check a whole climb against your notes, for free |
| `route` | find the climb with the best odds, by your notes, for free |
| `hint` | be told a good trial to walk next. It costs no trial, but the ending counts your hints |
| `climb 2M 4M 6M 8M 10M` | go up from one of the first two treads to one of the last two. One creak loses |
| `help`, `quit` | read the rules again, or leave |

Testing one pair at a time often takes too long, so design your runs. A step that you take twice
counts twice, which lets one total answer two questions. With `--seed 7`:

    try 3L 5L 3L 1L
    You tiptoe 3L 5L 3L 1L. You hear 2 creaks.
      Proved safe:    1L-3L
      Proved creaky:  3L-5L

A plan is judged as a whole, so your trials can rule it out without showing which step creaks. With
`--seed 2`, after `try 2M 4M 6M 8M 10M` has creaked once:

    plan 2M 4M 6M 8M 10M
    Your legs can manage that, but it would creak.
      Not proved:     2M-4M  4M-6M  6M-8M  8M-10M
    At least one of the unproved steps must creak.

## Odds, routes and hints
The *ways* are all the ways that the beams could lie and still fit your trials, each counted once. A
climb's odds are the share of the ways in which it's silent. Odds count ways, and aren't how often
the game deals each staircase, since it lays the beams around a silent climb.

A plan that's a gamble ends with its odds, and `route` finds the climb with the best. `hint` looks
at every trial along that route, and suggests the one whose commonest total occurs in the fewest
ways. With `--seed 7`:

    route
    Your best route is 2L 4L 6L 8L 10L.
    Your legs can manage that, but it's a gamble.
      Not proved:     2L-4L  4L-6L  6L-8L  8L-10L
    It's silent in 20% of the ways that the beams could lie.

    hint
    You could try 2L 4L 6L 8L 6L.
      0 creaks: 30%
      1 creak: 30%
      2 creaks: 22%
      3 creaks: 15%
      4 creaks: 4%

The night ends with a lesson, so that you can tell bad play from bad luck. If you now
`climb 1L 3L 5L 7L 9L 11L`:

    By your notes, your climb was silent in 13% of the ways.
    The best route had 20%: 2L 4L 6L 8L 10L
    You took 1 hint.

## Pasting what the game prints
After `try`, `plan` or `climb`, you can paste a route or a hint's trial with its full stop, or write
out its steps in order, on one line. These all get the same reply:

    plan 2L 4L 6L 8L 10L
    plan 2L 4L 6L 8L 10L.
    plan 2L-4L  4L-6L  6L-8L  8L-10L

## Laying a staircase by hand
To set a friend a staircase of your own, give `--beams` in place of `--seed`:

    tmp/main --house cottage --beams ABC,BCA,CAB,BAC,ACB,CBA,BCA,ABC,CAB,ACB,BAC

**Your friend can read the beams in that command,** which stays just above the opening. So start the
game yourself, on a cleared screen, and then call them over:

    clear && tmp/main --house cottage --beams ABC,BCA,CAB,BAC,ACB,CBA,BCA,ABC,CAB,ACB,BAC

The command is still in your shell's history, and some terminals let you scroll back to it.

There's one group for each of the house's treads, from tread 1 up, with just a comma between groups
and no spaces. A group is the initials of the beams under the left, middle and right boards, in
either case. Every beam passes under every tread, so each group has both A and B, and in the cottage
C too. However you lay them, there will be a silent climb. A value that can't be used gets one line
on standard error that says why, and the exit code is 2.

The title then says "laid by hand". If your friend is grounded, they're shown the silent climb with
the fewest boards.

## What's proved
The proofs cover what the game does with a command. Reading that command from your line, and most
of the wording and drawing of its reply, are only tested, as the next section lists.
- Each line that's read is played once, on one game: the one that your options ask for.
- The total that you're told, after a trial or in the night's verdict, is exact for the beams, and
  no line moves them.
- A step is marked safe, or creaky, exactly when that's so for every way that the beams could lie
  and still fit your trials. So no mark is wrong and none is missed, on any number of treads.
- A trial lists under "Proved safe" and "Proved creaky" just the steps that it newly proves. A plan
  is reviewed exactly when it would be accepted as a climb. It lists each of its steps under the
  right heading.
- A plan is "sure to be silent" exactly when it's silent in all of the ways, "would creak" exactly
  when it creaks in all of them, and is "a gamble" otherwise. You're told that one of its unproved
  steps must creak exactly when it would creak and none of its steps is proved creaky.
- Every share in a plan, a route, a hint or the lesson is an exact count of the ways. It's rounded
  to the nearest percent, with halves going up, and reads 100% or 0% only when your trials prove it.
  A plan is given odds exactly when it's a gamble.
- The best route would be accepted as a climb, and no climb has better odds. If your trials prove
  any climb silent, `route` gives you one.
- A suggested trial is one that you may walk now, and whose total you can't already tell. Of all the
  trials on the best route's steps, its commonest total occurs in the fewest ways. One is suggested
  exactly when a trial is left and that route isn't sure to be silent.
- A hint is counted exactly when it's the first to suggest a trial since your last accepted one.
  The lesson is given that count, your climb's odds and the best route.
- Every staircase, dealt or laid by hand, has a silent climb within your stride, and the game
  accepts it and lets you win.
- A value for `--beams` can be used exactly when it's written as above. The game is played on just
  those beams, board for board.
- The climb that you're shown when you're grounded is silent. With `--beams`, no silent climb has
  fewer boards. A dealt staircase may have a shorter one.
- A tie for the best route, the suggested trial or the shortest silent climb goes to fewer boards.
  Then, at the first board that differs, it goes to the lower tread, and then to L before M before R.
- A climb is accepted exactly when it's whole, upward and within your stride, and you're heard
  exactly when it creaks. It's "FLAWLESS" exactly when all of its steps were proved safe. For any
  other silent climb, the number "left to luck" is the number that weren't.
- There's one staircase and one climb. An accepted climb ends the game, and no line is answered
  after it. No other line ends the game but `quit`.
- By day you hear only the totals. As long as two staircases in one house give the same totals, any
  line but an accepted climb gets the same reply on both, even if it's refused. The opening says
  nothing of beams that were laid by hand, but anyone who sees the command line can read them. The
  proof also leaves out how long a reply takes, and the seed in the title, with which you can replay
  the staircase.
- You get just your house's number of trials, and any line but an accepted trial changes nothing,
  apart from the count of your hints.
- Every reply is finished and printed, and the program never panics. This leaves out running out of
  memory, and input or output that breaks.

## What's only tested
- Reading your lines, and the options apart from the value of `--beams`. That includes refusing
  `--beams` with `--seed`, what's said about a wrong option, and the exit codes.
- That a route or a trial that you paste, or write out as its steps, is read as just its boards.
- That a game starts once its options have been accepted.
- That each house has the treads, beams and trials in the table above, and that a seed still deals
  the staircase that it used to.
- Spelling out boards and steps, and the wording of the title, the rules, the prompts and the
  refusals. It's proved that you get your own house's rules, but not what they say about its beams.
- Laying out the chart in `notes`. The sign for a step is proved, but not where it's put.
- The list of your trials and their totals, below that chart.
- Putting shares, routes and hints into sentences, including which totals a hint lists, and which
  lines the lesson has.
- That `route` and `hint` answer within two seconds. A script times them after four hard sets of
  trials in the manor.
- The night's step-by-step story, and the drawing of the beams.

A script plays whole games in each house, to all three endings. It checks the counts, marks, plans
and verdicts that it reads against each other, and against the beams shown at the end. It checks
each share against its own count of the ways. It also lays beams by hand, and checks that they're the
ones shown, and that the silent climb is the one that its own search finds.
