$ tmp/main --beams aab,bab,abb,Aba,bba,BAA,aab,abb,bab,bba,aba,aab,baa,bab,abb --house manor
THE CREAKY STAIRS (manor, laid by hand)
...
[8 trials left]
> hint
You could try 2L 4L 6L 4L.
  0 creaks: 25%
  1 creak: 25%
  2 creaks: 25%
  3 creaks: 25%

[8 trials left]
> try 2L 4L 6L 8L 6L
You tiptoe 2L 4L 6L 8L 6L. Not a sound.
  Proved safe:    2L-4L  4L-6L  6L-8L

[7 trials left]
> plan 2L 4L 6L 8L 10L 12L 14L
Your legs can manage that, but it's a gamble.
  Proved safe:    2L-4L  4L-6L  6L-8L
  Not proved:     8L-10L  10L-12L  12L-14L
It's silent in 13% of the ways that the beams could lie.

[7 trials left]
> climb 2L 4L 6L 8L 10L 12L 14L
It's ten past two. You shut the front door and take off your shoes.

  hall-2L       Upstairs, someone is snoring.
  2L-4L         The wood holds its tongue.
  4L-6L         Only the fridge hums.
  6L-8L         You ease your weight across.
  8L-10L        The hall clock ticks.
  10L-12L       Nothing. You remember to breathe.
  12L-14L       Headlights slide over the ceiling.
  14L-landing   You slip into your room.

The beam under each board, by its initial, with your climb in brackets:

       L  M  R
  15   A  B  B
  14  [B] A  B
  13   B  A  A
  12  [A] A  B
  11   A  B  A
  10  [B] B  A
   9   B  A  B
   8  [A] B  B
   7   A  A  B
   6  [B] A  A
   5   B  B  A
   4  [A] B  A
   3   A  B  B
   2  [B] A  B
   1   A  A  B

UNHEARD. A silent climb, with 3 steps left to luck.

By your notes, your climb was silent in 13% of the ways.
No climb had better odds.
You took 1 hint.
