$ tmp/main --house manor --seed 6
THE CREAKY STAIRS (manor, seed 6)
...
[8 trials left]
> try 2L-4L 4L-6L 6L-8L 8L-10L 10L-12L
A trial is 2 to 5 boards, as in: try 2M 4M 5L

[8 trials left]
> try 2L-4L, 4l-6l,6L-4L.
You tiptoe 2L 4L 6L 4L. You hear 1 creak.
  Proved safe:    4L-6L
  Proved creaky:  2L-4L

[7 trials left]
> try 6L-8L-10L	10L-8L
You tiptoe 6L 8L 10L 8L. You hear 1 creak.
  Proved safe:    8L-10L
  Proved creaky:  6L-8L

[6 trials left]
> plan 2L 4L-6L 6L-8L 10L-12L 12L-14L
Your legs can manage that, but it would creak.
  Proved safe:    4L-6L  8L-10L
  Proved creaky:  2L-4L  6L-8L
  Not proved:     10L-12L  12L-14L

[6 trials left]
> climb 2L-3L-4L 4L-6L-7L-8L 8L-10L 12L 14L.
It's ten past two. You shut the front door and take off your shoes.

  hall-2L       Upstairs, someone is snoring.
  2L-3L         The wood holds its tongue.
  3L-4L         Only the fridge hums.
  4L-6L         You ease your weight across.
  6L-7L         The hall clock ticks.
  7L-8L         Nothing. You remember to breathe.
  8L-10L        Headlights slide over the ceiling.
  10L-12L       The cat watches, and says nothing.
  12L-14L       Soft as dust.
  14L-landing   You slip into your room.

The beam under each board, by its initial, with your climb in brackets:

       L  M  R
  15   B  B  A
  14  [A] A  B
  13   A  A  B
  12  [B] B  A
  11   B  B  A
  10  [A] A  B
   9   B  A  A
   8  [B] A  B
   7  [A] A  B
   6  [B] A  A
   5   B  A  B
   4  [A] B  B
   3  [B] A  B
   2  [A] B  A
   1   A  B  A

UNHEARD. A silent climb, with 6 steps left to luck.

By your notes, your climb was silent in 6% of the ways.
No climb had better odds.
