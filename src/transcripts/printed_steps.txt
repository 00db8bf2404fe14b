$ tmp/main --house cottage --seed 7
THE CREAKY STAIRS (cottage, seed 7)
...
[5 trials left]
> plan 2L-4L  4L-6L  6L-8L  8L-10L
Your legs can manage that, but it's a gamble.
  Not proved:     2L-4L  4L-6L  6L-8L  8L-10L
It's silent in 20% of the ways that the beams could lie.

[5 trials left]
> try 2L-4L  4L-6L  6L-8L  8L-10L
You tiptoe 2L 4L 6L 8L 10L. Not a sound.
  Proved safe:    2L-4L  4L-6L  6L-8L  8L-10L

[4 trials left]
> climb 2L-4L  4L-6L  6L-8L  8L-10L
It's ten past two. You shut the front door and take off your shoes.

  hall-2L       Upstairs, someone is snoring.
  2L-4L         The wood holds its tongue.
  4L-6L         Only the fridge hums.
  6L-8L         You ease your weight across.
  8L-10L        The hall clock ticks.
  10L-landing   You slip into your room.

The beam under each board, by its initial, with your climb in brackets:

       L  M  R
  11   A  C  B
  10  [A] B  C
   9   B  A  C
   8  [B] A  C
   7   C  B  A
   6  [A] B  C
   5   B  C  A
   4  [B] C  A
   3   B  A  C
   2  [A] B  C
   1   A  B  C

FLAWLESS. A silent climb, and you'd proved every step of it.

By your notes, your climb was silent in 100% of the ways.
No climb had better odds.
