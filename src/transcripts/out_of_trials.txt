$ tmp/main --house cottage --seed 11
THE CREAKY STAIRS (cottage, seed 11)
...
[5 trials left]
> try 1L 2L
You tiptoe 1L 2L. Not a sound.
  Proved safe:    1L-2L

[4 trials left]
> try 3M 5M 3M 1M
You tiptoe 3M 5M 3M 1M. Not a sound.
  Proved safe:    1M-3M  3M-5M

[3 trials left]
> try 5R 7R 9R 11R
You tiptoe 5R 7R 9R 11R. You hear 1 creak.
That settles no new pair yet, but you note it down.

[2 trials left]
> try 10L 8L 6L
You tiptoe 10L 8L 6L. Not a sound.
  Proved safe:    6L-8L  8L-10L

[1 trial left]
> try 4M 5L 6M 7R 8R
You tiptoe 4M 5L 6M 7R 8R. You hear 2 creaks.
That settles no new pair yet, but you note it down.

[Your parents are back, so no trials are left. How will you climb?]
> try 1R 2R
They'd ask what you were doing on the stairs.

[Your parents are back, so no trials are left. How will you climb?]
> notes 2L
"notes" goes on a line by itself.

[Your parents are back, so no trials are left. How will you climb?]
You decide to stay in tonight.
