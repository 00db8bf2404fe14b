# The Creaky Stairs

The Creaky Stairs is a puzzle for the terminal, about learning a lot from a few experiments.

You'll be home late tonight, and you have the afternoon to study the staircase. Each tread has a
left, a middle and a right board, each resting on a hidden beam, and a step creaks when both feet
load the same beam. You try a few short runs, and hear only the total of their creaks. Then you make
one climb, and you win if it's silent.

## One short game
Build the game with `stet build`, which writes `tmp/main`. Below, you type what follows each `$` or
`>`, and the game prints the rest.

```text
$ tmp/main --seed 7
THE CREAKY STAIRS (cottage, seed 7)

You'll be home late tonight, and your parents sleep at the top of the stairs.
They're out for the afternoon, which gives you time for 5 trials.

There are 11 treads, each with a left, a middle and a right board: 1L, 1M, 1R.
Each board rests on one of three hidden beams: ash, beech and cedar.
All pass under every tread, so no two boards of a tread share one.

Each step leaves one foot on the old board and puts the other on the new one.
If both boards rest on the same beam, it creaks. You can step one tread, going
at most one board sideways (3L to 4L or 4M), or two treads straight (3L to 5L).

A trial is 2 to 5 boards. It can start anywhere, go up or down, and double back,
but you hear only the total of its creaks. Tonight's climb goes only up, from
tread 1 or 2 to tread 10 or 11, and one creak gives you away.

  try 2M 4M 5L       walk a trial, and count its creaks
  notes              see every step that your trials prove safe or creaky
  plan 2M 4M ...     check a whole climb against your notes, for free
  route              find the climb with the best odds, by your notes
  hint               be told a good trial to walk next
  climb 2M 4M ...    wait for night, and make your one climb
  help, quit

[5 trials left]
> try 3L 5L 3L 1L
You tiptoe 3L 5L 3L 1L. You hear 2 creaks.
  Proved safe:    1L-3L
  Proved creaky:  3L-5L

[4 trials left]
> try 2M 4M 6M 8M
You tiptoe 2M 4M 6M 8M. Not a sound.
  Proved safe:    2M-4M  4M-6M  6M-8M

[3 trials left]
> route
Your best route is 2M 4M 6M 8M 10M.
Your legs can manage that, but it's a gamble.
  Proved safe:    2M-4M  4M-6M  6M-8M
  Not proved:     8M-10M
It's silent in 67% of the ways that the beams could lie.

[3 trials left]
> hint
You could try 8M 10M.
  0 creaks: 67%
  1 creak: 33%

[3 trials left]
> try 8M 10M
You tiptoe 8M 10M. Not a sound.
  Proved safe:    8M-10M

[2 trials left]
> climb 2M 4M 6M 8M 10M
It's ten past two. You shut the front door and take off your shoes.

  hall-2M       Upstairs, someone is snoring.
  2M-4M         The wood holds its tongue.
  4M-6M         Only the fridge hums.
  6M-8M         You ease your weight across.
  8M-10M        The hall clock ticks.
  10M-landing   You slip into your room.

The beam under each board, by its initial, with your climb in brackets:

       L  M  R
  11   A  C  B
  10   A [B] C
   9   B  A  C
   8   B [A] C
   7   C  B  A
   6   A [B] C
   5   B  C  A
   4   B [C] A
   3   B  A  C
   2   A [B] C
   1   A  B  C

FLAWLESS. A silent climb, and you'd proved every step of it.

By your notes, your climb was silent in 100% of the ways.
No climb had better odds.
You took 1 hint.
```

The first trial takes one step twice, so its total answers two questions. Testing one pair at a time
often uses up your trials too soon, so it pays to design your runs.

## How to play
Run `tmp/main` for a new staircase in the cottage, or choose a harder house, as in
`tmp/main --house manor`.

| House     | Treads | Beams | Trials |
|-----------|-------:|------:|-------:|
| cottage   |     11 |     3 |      5 |
| townhouse |     11 |     2 |      6 |
| manor     |     15 |     2 |      8 |

The title shows the staircase's seed. Give it to `--seed`, with the same house, to play that
staircase again or pass it on.

**Take a new seed for a new house.** One seed has the same silent climb in the cottage and the
townhouse, and the manor's begins with it, so playing one house gives away the next.

| Type | To |
|-|-|
| `try 2M 4M 5L` | walk 2 to 5 boards, from anywhere, up or down, and hear the total |
| `notes` | see your trials, and each step that they prove safe or creaky |
| `plan 2M 4M 6M 8M 10M` | check a whole climb against your notes |
| `route` | find the climb with the best odds, by your notes |
| `hint` | be told a good trial to walk next |
| `climb 2M 4M 6M 8M 10M` | go up from one of the first two treads to one of the last two |
| `help`, `quit` | read the rules again, or leave |

Only `try` costs a trial. There's always a silent climb, but your trials may run out before you've
proved one. You may climb at any time, whatever your notes say of the steps.

After `try`, `plan` or `climb`, you can paste a route or a hint's trial with its full stop. You can
also write out its steps, in order and on one line, as in `try 2M-4M  4M-6M  6M-8M`.

### Odds, routes and hints
The *ways* are all the ways that the beams could lie and still fit your trials, each counted once. A
climb's odds are the share of the ways in which it's silent. That isn't how often the game deals
such a staircase, since it lays the beams around a silent climb.

A plan is judged as a whole, so your trials can rule it out without showing which step creaks. If it
could go either way, it's a gamble, and you're told its odds.

`hint` looks at every trial that takes only the best route's steps, up or down and with repeats. It
suggests the one whose commonest total occurs in the fewest ways.

A tie between routes or trials goes to fewer boards. Then, at the first board that differs, it goes
to the lower tread, and then to L before M before R.

The night ends with a lesson, so that you can tell bad play from bad luck. It compares your climb's
odds with the best route's, and counts your hints.

### Laying a staircase by hand
To set a friend a staircase of your own, give `--beams` in place of `--seed`:

    tmp/main --house cottage --beams ABC,BCA,CAB,BAC,ACB,CBA,BCA,ABC,CAB,ACB,BAC

**Your friend can read the beams in that command,** which stays just above the opening. So start the
game yourself, on a cleared screen, and then call them over:

    clear && tmp/main --house cottage --beams ABC,BCA,CAB,BAC,ACB,CBA,BCA,ABC,CAB,ACB,BAC

The command is still in your shell's history, and some terminals let you scroll back to it.

There's one group for each of the house's treads, from tread 1 up, with just a comma between groups
and no spaces. A group is the initials of the beams under the left, middle and right boards, in
either case. Every beam passes under every tread, so each group has both A and B, and in the cottage
C too. However you lay them, there will be a silent climb. A value that can't be used gets one line
on standard error that says why, and the exit code is 2.

The title then says "laid by hand". If your friend is grounded, they're shown the silent climb with
the fewest boards, with ties broken as they are for routes.

## What's proved
`stet prove` proves five promises, for every game in every house. They cover what the game does with
a command. Reading that command from your line, and most of the wording and drawing of its reply,
are only tested.

### You can always win
- Every staircase, dealt or laid by hand, has a silent climb, and you win if you make it.
- The climb that you're shown when you're grounded is silent. With `--beams`, it's the shortest silent
  one, with ties broken as above. A dealt staircase may have a shorter one.

### The stairs don't cheat
- You play on the one staircase that your options ask for, and its beams never move. A value for
  `--beams` can be used exactly when it's written as above, and gives just those beams.
- Every total that you're told, by day or at night, is exact for the beams.
- A climb is accepted exactly when it's whole, upward and within your stride, and you're heard
  exactly when it creaks. It's "FLAWLESS" exactly when all of its steps were proved safe. For any
  other silent climb, the number "left to luck" is the number that weren't.

### Your notes say just what your trials prove
- A step is marked safe, or creaky, exactly when that's so in all of the ways. A trial lists just
  the steps that it newly proves, and a plan lists each of its steps under the right heading.
- A plan is reviewed exactly when it would be accepted as a climb. It's "sure to be silent" if it's
  silent in all of the ways, and it "would creak" if it creaks in all of them. Any other plan is "a
  gamble", and only a gamble is given odds.
- You're told that one of a plan's unproved steps must creak exactly when it would creak and none of
  its steps is proved creaky.
- By day, the replies give away nothing more. As long as two staircases in one house give the same
  totals, any line but an accepted climb gets the same reply on both. The opening says nothing of
  beams that were laid by hand. This leaves out the seed in the title, the command line, and how
  long a reply takes.

### The odds and the advice are exact
- Every share in a plan, a route, a hint or the lesson is an exact count of the ways. It's rounded
  to the nearest percent, with halves going up, and reads 100% or 0% only when your trials prove it.
- The best route would be accepted as a climb, and no climb has better odds or wins a tie with it.
  If your trials prove any climb silent, `route` gives you one.
- A hint suggests a trial exactly when one is left and the best route isn't sure to be silent. It's
  chosen as described above, you may walk it now, and you can't already tell its total.
- A hint is counted exactly when it's the first to suggest a trial since your last accepted one.
  The lesson is given that count, your climb's odds and the best route.

### You get your whole afternoon, and one climb
- Each line that's read is played once. You get just your house's number of trials, and any line but
  an accepted trial changes nothing, apart from the count of your hints.
- An accepted climb ends the game, and no line is answered after it. No other line ends it but
  `quit`.
- Every reply is finished and printed, and the program never panics. This leaves out running out of
  memory, and input or output that breaks.

## What's only tested
`stet test --scripts` checks the rest, on chosen and generated cases.
- **Reading what you type** is only tested. That includes pasted routes and steps, the options apart
  from the value of `--beams`, what's said about a wrong option, and the exit codes.
- **Setting up a game** is only tested. The tests check that a game starts once its options are
  accepted, that each house is as the table says, and that a seed still deals the same staircase.
- **Most of the wording** is only tested. That includes the names of boards and steps, the title, the
  rules, the prompts, the refusals and the night's story. It also includes putting shares, routes and
  hints into sentences, which totals a hint lists, and which lines the lesson has.
- **The drawings** of your notes and of the beams are only tested, and so is the list of your trials.
  The sign for a step in your notes is proved, but not where it's put.
- **Speed** is only tested. `route` and `hint` have to answer within two seconds, and a script times
  them after six hard afternoons in the manor.

Another script plays whole games in each house, to all three endings, on beams that are dealt and
laid by hand. It checks the replies against the beams shown at the end, and against its own count of
the ways. A test also replays the game on this page.
