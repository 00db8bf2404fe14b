# Reviews

## 2027-01-08, at ab7f174
No bug was found.

### What was tried
- The 23 given cases, which all match.
- 600 whole games on random and repeating beams laid by hand, in all three houses and to all three
  endings. A separate model agreed on the totals, the chart's marks, the odds, the hints' shares, the
  night's creaks and drawing, the shortest silent climb and the lesson.
- 600 dealt games, including the largest seed, against a build from before `--beams`. They're the
  same, byte for byte.
- About 40 odd command lines, such as an empty, huge or non-UTF-8 `--beams`, stray commas, letters
  that only look like A, B and C, and `--seed 0` with `--beams`. If an option is given twice, the
  last one wins.
- Odd lines, such as `3LL`, treads past 2^63, a byte-order mark, CR LF, escape codes, a repeated
  hint and a second climb. Also a terminal with Ctrl-D, closed input, and the game piped into itself.
- A search for slow replies, over about 18,000 afternoons in the manor. On a busy machine, the
  slowest `route` took 0.9 s and the slowest `hint` 0.5 s, against a limit of 2 s. That `route` came
  with `--beams AAB,BBA,AAB,BBA,BAA,BAB,ABB,AAB,AAB,ABB,AAB,BBA,BAB,ABB,ABA`, after these trials:

      4M 6M 8M 10M 12M      3M 5M 7M 9M 11M    3R 5R 7R 9R 11R    4L 6L 8L 10L 12L
      13R 14R 13R 14M 15M   4R 6R 8R 10R 12R   5L 7L 9L 11L 13L   5M 7M 9M 11M 13M

- A line of 30 MB, which was refused in under a second and took about 400 MB. The owner has already
  settled that a line has no limit, and that the title shows the seed.

### For the owner to decide
1. A friend who types or sees the `--beams` command can read the answer in it. The game doesn't
   clear the screen, so the command is still just above the opening.
2. A group that leaves out a beam, such as `AAA`, or `ABA` in the cottage, is refused, though the
   ticket allows each of its letters. That looks right: the rules tell the player that every beam
   passes under every tread, and the notes could otherwise call a creaky step safe.
3. With spaces and no quotes, as in `--beams ABC, BCA, ...`, the error is "it doesn't take any
   operands (see --help)", with exit code 2. That's true, since the shell has split the value, but it
   doesn't name `--beams` or the spaces. In quotes, the same value gets a clear error.

## 2027-01-08, at ed212ad
No bug was found. This review looked where the one above didn't.

### What was tried
- Which route and which trial the game chooses. In 1,100 afternoons, 100 of them in the manor, both
  matched a separate search that tries every climb and every trial along the best, ties included.
- 1,500 dealt games in which the player walks every hint and then climbs the best route. Each total
  was one that its hint listed, and the lesson and the verdict agreed with the afternoon. The player
  won 100% in the cottage, 96% in the townhouse and 94% in the manor. No line passed 80 columns.
- A search for slow replies that keeps changing the slowest afternoon so far, over about 28,000
  afternoons in all three houses, and over 120,000 more in a model of the route's search. The slowest
  `hint` took 0.3 s and the slowest `route` 0.8 s, against a limit of 2 s. On those afternoons, no
  `try` took 0.1 s. That `route` has a shape that test/speed.py lacks, with trials that double back
  at the bottom and long ones at the top. It's in the manor, with
  `--beams BAA,ABB,BAA,BAA,ABB,BAB,BAA,BAB,BBA,AAB,ABB,BBA,ABA,AAB,BBA`, after these trials:

      14R 12R 10R 8R 6R   2L 3M 1M 2L 3L      4R 5M 4R 5R 4M      3R 2R 3R 2M 1R
      6M 8M 10M 12M 14M   7R 9R 11R 13R 15R   13M 12L 10L 8L 6L   15L 13L 11L 9L 7L

- A terminal that gets a resize signal, or is stopped and resumed, in the middle of a line. Also
  Ctrl-D in the middle of a line, Ctrl-C, input and output that don't block, a slow reader, and
  input that's cut off in the middle of a climb.
- Text that looks like a command, such as `03L`, `+3L`, `3 L`, an en dash, a no-break space or a
  closing full stop, and about 20 more ways to write the options.
- 80,000 free commands in one afternoon. Memory stayed under 15 MB.
- The gap that README.md names between odds and deals. Over 5,000 seeds in each house, going
  straight up from 2L, two treads at a time, won 25%, 9% and 2% of games with no trials. Its odds
  read 20%, 6% and 2%. That's too close to hurt a player.

### For the owner to decide
1. One seed has the same silent climb in every house, so losing in one gives away the next. With
   `--seed 1`, `climb 2L 4L 6L 8L 10L` is grounded in the cottage and shows
   `2M 3R 4R 6R 7M 8L 9M 11M`. That climb then wins `--house townhouse --seed 1` with no trials. In
   all 300 seeds tried, the townhouse showed the cottage's climb, and the manor's began with it. It
   only matters to a player who keeps a seed, and changing it would change what the seeds deal.
2. A plan's steps can't be pasted back as they're printed. `plan 2L-4L  4L-6L  6L-8L  8L-10L` gets
   "You can't step 4L-4L", since a hyphen only separates boards. A route or a hint can be pasted,
   but only without its closing full stop. The refusals cost nothing.
