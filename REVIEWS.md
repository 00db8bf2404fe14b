# Reviews

## 2027-01-08, at ab7f174
No bug was found.

### What was tried
- The 23 given cases, which all match.
- 600 whole games on random and repeating beams laid by hand, in all three houses and to all three
  endings. A separate model agreed on the totals, the chart's marks, the odds, the hints' shares, the
  night's creaks and drawing, the shortest silent climb and the lesson.
- 600 dealt games, including the largest seed, against a build from before `--beams`. They're the
  same, byte for byte.
- About 40 odd command lines, such as an empty, huge or non-UTF-8 `--beams`, stray commas, letters
  that only look like A, B and C, and `--seed 0` with `--beams`. If an option is given twice, the
  last one wins.
- Odd lines, such as `3LL`, treads past 2^63, a byte-order mark, CR LF, escape codes, a repeated
  hint and a second climb. Also a terminal with Ctrl-D, closed input, and the game piped into itself.
- A search for slow replies, over about 18,000 afternoons in the manor. On a busy machine, the
  slowest `route` took 0.9 s and the slowest `hint` 0.5 s, against a limit of 2 s. That `route` came
  with `--beams AAB,BBA,AAB,BBA,BAA,BAB,ABB,AAB,AAB,ABB,AAB,BBA,BAB,ABB,ABA`, after these trials:

      4M 6M 8M 10M 12M      3M 5M 7M 9M 11M    3R 5R 7R 9R 11R    4L 6L 8L 10L 12L
      13R 14R 13R 14M 15M   4R 6R 8R 10R 12R   5L 7L 9L 11L 13L   5M 7M 9M 11M 13M

- A line of 30 MB, which was refused in under a second and took about 400 MB. The owner has already
  settled that a line has no limit, and that the title shows the seed.

### For the owner to decide
1. A friend who types or sees the `--beams` command can read the answer in it. The game doesn't
   clear the screen, so the command is still just above the opening.
2. A group that leaves out a beam, such as `AAA`, or `ABA` in the cottage, is refused, though the
   ticket allows each of its letters. That looks right: the rules tell the player that every beam
   passes under every tread, and the notes could otherwise call a creaky step safe.
3. With spaces and no quotes, as in `--beams ABC, BCA, ...`, the error is "it doesn't take any
   operands (see --help)", with exit code 2. That's true, since the shell has split the value, but it
   doesn't name `--beams` or the spaces. In quotes, the same value gets a clear error.
