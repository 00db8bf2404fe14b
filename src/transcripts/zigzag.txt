$ tmp/main --house cottage --beams ABC,ABC,ABC,ABC,ABC,ABC,ABC,ABC,ABC,ABC,ABC
THE CREAKY STAIRS (cottage, laid by hand)
...
[5 trials left]
> try 2L 3M 4L 5M 6L
You tiptoe 2L 3M 4L 5M 6L. Not a sound.
  Proved safe:    2L-3M  3M-4L  4L-5M  5M-6L

[4 trials left]
> try 6L 7M 8L 9M 10L
You tiptoe 6L 7M 8L 9M 10L. Not a sound.
  Proved safe:    6L-7M  7M-8L  8L-9M  9M-10L

[3 trials left]
> hint
You need no more trials. Type route to see your climb.

[3 trials left]
> climb 2L 3M 4L 5M 6L 7M 8L 9M 10L
It's ten past two. You shut the front door and take off your shoes.

  hall-2L       Upstairs, someone is snoring.
  2L-3M         The wood holds its tongue.
  3M-4L         Only the fridge hums.
  4L-5M         You ease your weight across.
  5M-6L         The hall clock ticks.
  6L-7M         Nothing. You remember to breathe.
  7M-8L         Headlights slide over the ceiling.
  8L-9M         The cat watches, and says nothing.
  9M-10L        Soft as dust.
  10L-landing   You slip into your room.

The beam under each board, by its initial, with your climb in brackets:

       L  M  R
  11   A  B  C
  10  [A] B  C
   9   A [B] C
   8  [A] B  C
   7   A [B] C
   6  [A] B  C
   5   A [B] C
   4  [A] B  C
   3   A [B] C
   2  [A] B  C
   1   A  B  C

FLAWLESS. A silent climb, and you'd proved every step of it.

By your notes, your climb was silent in 100% of the ways.
No climb had better odds.
