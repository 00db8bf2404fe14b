# Notes

## Open questions about the spec
None.

## Rules that must always hold
1. The count that I hear is exact: one creak for each step that puts both my feet on one beam.
2. The beams never move. The stairs that I climb at night are the ones that I studied, and with
   `--beams` they're exactly those that were given, board for board.
3. A house and a seed keep their staircase, and give the same game in every version.
4. Every staircase has a silent climb that my legs can manage.
5. A step within my stride is called safe, or creaky, exactly when my trials prove it. That goes for
   my notebook, for what I read after a trial or a plan, and for the ending, where the steps that I
   left to luck are just those that weren't proved safe.
6. A plan is judged as a whole, and every share is an exact count of the ways that the beams could
   lie and still fit my trials. I read "sure to be silent" or 100%, and "would creak" or 0%, exactly
   when my trials prove it. Any other plan is a gamble.
7. My legs can manage the best route, and no climb has better odds. So if my trials prove any climb
   silent, `route` gives me one.
8. A suggested trial is one that I may walk now, and whose total I can't already tell.
9. Any route or suggested trial, pasted with or without its full stop or written out as its steps in
   order, is read as just those boards.
10. I get just the trials that I was promised, and a line that's refused costs me nothing.
11. By day, the replies tell me nothing about the beams but what follows from my trials' totals.
12. I get one climb, which uncovers the beams and ends the game. I get to bed unheard exactly when
    it's whole, within my stride, and never creaks.

## Other rules
### On the stairs
- The hall and the landing are solid, so stepping off one or onto the other never creaks. Nor does
  getting to the first board of a trial.
- Both feet are never on one tread, and either foot may use any side.
- The notebook marks only pairs that are within a stride.
- A climb is played to the top even after a creak. On a dealt staircase, whoever is grounded is
  shown the climb that the beams were laid around.

### Odds, routes and hints
- A share that only rounds to 0% or 100% is printed as "under 1%" or "over 99%". A hint's shares
  needn't add up to 100%.
- Shares are compared exactly. So the lesson names the best route just when its odds are better than
  the climb's, even if the two print alike.
- When a hint suggests no trial, it says that none is needed if the best route is sure to be silent,
  and otherwise that it's too late.
- A hint counts whether or not its trial is walked. Hints don't change the verdict.

### Typing
- Commands and boards may be in either case, with spaces, commas or hyphens between them. Each
  command but `climb` and `hint` can be cut to its first letter. One that takes no boards goes on a
  line by itself. A blank line repeats the prompt.
- After `try`, `plan` or `climb`, the last word may be a board with one full stop straight after it,
  even if spaces, commas or hyphens follow. Any other full stop is refused, and its word is quoted as
  it was typed.
- A chain is two or more boards with just one hyphen between neighbors. Where one starts on the board
  that the chain just before it ended on, with only spaces, tabs or commas between them, that board
  counts once. A trial's boards are counted after that. Any other board that's written twice running
  is refused, as in `2L-4L 4L`, `2L--4L 4L-6L` and `2L-4L - 4L-6L`.
- A line's length has no limit. A line of boards takes about 12 times its size in memory, and one
  that never ends runs the program out of it.

### Wrong options
- Giving both `--beams` and `--seed` is a wrong option.
- The error for a value of `--beams` names the first group that's wrong, or else says how many there
  should be.
- A stray word is a wrong option. If `--beams` is given too, before it or after, the error says that
  its groups have just a comma between them, with no spaces. An unknown option, or one with no value,
  is reported first. After `--`, even `--beams` is just a stray word.

### Ending
- The end of the input is the same as `quit`. The exit code is 0 however a game ends, and 2 for a
  wrong option or input that can't be read.
- If the output can't be written, the game still reads its lines, and at the end says so and exits
  with 101. A closed pipe ends it at once and quietly, with 141.
