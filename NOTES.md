# Notes

## Open questions about the spec
None.

## Rules that must always hold
1. The count that I hear is exact: one creak for each step that puts both my feet on one beam.
2. The beams never move. The stairs that I climb at night are the ones that I studied.
3. My notebook calls a pair of boards safe, or creaky, only when my trials prove it, and it misses
   no pair within my stride that they prove. The same goes for what I read after a trial or a plan.
4. Every staircase has a silent climb that my legs can manage.
5. I get to bed unheard exactly when my climb is whole, within my stride, and never creaks.
6. I get just the trials that I was promised, and a line that's refused costs me nothing.
7. By day, the replies tell me nothing about the beams but what follows from my trials' totals.
8. I get one climb. It uncovers the beams, and ends the game.
9. The steps that the ending says I left to luck are just those that my trials hadn't proved safe.
10. A plan is judged as a whole, by every way that the beams could lie and still fit my trials. It's
    a gamble exactly when it could be silent and it could creak. I'm told that it would creak
    exactly when my trials prove that it would, and likewise that it's sure to be silent.
11. Every share comes from an exact count of the ways. I read 100% or 0% only when my trials prove
    it.
12. My legs can manage the best route, and no climb has better odds. So if my trials prove any climb
    silent, `route` gives me one.
13. A suggested trial is one that I may walk now, and whose total I can't already tell.
14. With `--beams`, the beams that I study by day and see at night are exactly those that were
    given, board for board.
15. Without `--beams`, a house and a seed give the game that they always have.
16. Any route or suggested trial, pasted with or without its full stop or written out as its steps in
    order, is read as just those boards.
17. A line that was once accepted keeps its meaning in later versions.

## Other rules
- The player is told how many beams there are, that each board rests on one of them, and that every
  beam passes under every tread.
- The title shows the seed, so that a staircase can be passed on or played again. With `--beams`, it
  says "laid by hand" instead.
- `--beams` has a group of three letters for each of the house's treads, from the bottom up, with
  just a comma between groups. Anything else is a wrong option, and so is giving `--seed` too. The
  error names the first group that's wrong, or else says how many there should be.
- A stray word is a wrong option. If `--beams` is given too, before it or after, the error says that
  its groups have just a comma between them, with no spaces. An unknown option, or one with no value,
  is reported first. After `--`, even `--beams` is just a stray word.
- Each group has to use all of the house's beams, so `AAA`, or `ABA` in the cottage, is a wrong
  option. The player is told that every beam passes under every tread, and the notebook's marks
  would be false without that (rule 3). Beams that are laid this way always leave a silent climb.
- The hall and the landing are solid, so stepping off one or onto the other never creaks. Nor does
  getting to the first board of a trial.
- Both feet are never on one tread, and either foot may use any side.
- The notebook marks only pairs that are within a stride. It reasons from the trials and the rule
  about beams, and not from the promise that a silent climb exists.
- If a plan would creak though none of its steps is proved creaky, the reply ends with "At least one
  of the unproved steps must creak." The player may still make that climb.
- The ways are all the layouts that fit the trials, each counted once, even those with no silent
  climb. Shares are compared exactly. They're printed to the nearest percent, with halves going up,
  but as "under 1%" or "over 99%" if they only round to 0% or 100%. A hint's needn't add up to 100%.
- Only a plan that's a gamble ends with its odds.
- A tie between routes, or between trials for a hint, goes to fewer boards, and then, at the first
  board that differs, to the lower tread, and then to L before M before R.
- A hint is the trial whose commonest total occurs in the fewest ways, of all that take only steps
  of the best route, up or down, with repeats. None is given if that route is sure to be silent, or
  else if no trials are left, and the reply says which.
- `route` and `hint` go on a line by themselves, cost no trial, and answer within two seconds.
- The lesson names the best route only if its odds are better than the climb's, even if the two
  print alike.
- A hint counts if it suggests a trial, walked or not, and only once between accepted trials. Hints
  don't change the verdict.
- A silent climb always exists, but the trials may run out before one is proved. The player may
  climb at any time, on steps that are proved or not. The ending says how many were left to luck.
- A climb is played to the top even after a creak. Then the beams are shown, with a silent climb if
  the player was heard. On a dealt staircase, that's the climb that the beams were laid around. On
  one laid by hand, it's the silent climb with the fewest boards, with ties broken as for routes.
- Commands and boards may be in either case, with spaces, commas or hyphens between them. Each
  command but `climb` and `hint` can be cut to its first letter. A blank line repeats the prompt.
- After `try`, `plan` or `climb`, the last word may be a board with one full stop straight after it,
  even if spaces, commas or hyphens follow. Any other full stop is refused, and its word is quoted as
  it was typed.
- A chain is two or more boards with just one hyphen between neighbors. Where one starts on the board
  that the chain just before it ended on, with only spaces, tabs or commas between them, that board
  counts once. A trial's boards are counted after that. Any other board that's written twice running
  is refused, as in `2L-4L 4L`, `2L--4L 4L-6L` and `2L-4L - 4L-6L`.
- A line's length has no limit. A line of boards takes about 12 times its size in memory, and one
  that never ends runs the program out of it.
- The end of the input is the same as `quit`. The exit code is 0 however a game ends, and 2 for a
  wrong option or input that can't be read.
- If the output can't be written, the game still reads its lines, and at the end says so and exits
  with 101. A closed pipe ends it at once and quietly, with 141.
