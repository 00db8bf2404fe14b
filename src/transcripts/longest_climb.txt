$ tmp/main --house manor --seed 18446744073709551615
THE CREAKY STAIRS (manor, seed 18446744073709551615)
...
[8 trials left]
> try 15R 13R 15R 14M 12M
You tiptoe 15R 13R 15R 14M 12M. You hear 1 creak.
  Proved safe:    13R-15R
  Proved creaky:  12M-13R

[7 trials left]
> try 9L 10L 11M
You tiptoe 9L 10L 11M. Not a sound.
  Proved safe:    9L-10L  10L-11M

[6 trials left]
> notes
Steps up from each board:   + safe   x creaks   . not proved

   ~ landing ~
 [15L]                | [15M]                     | [15R]
 [14L] .    .         | [14M] .    .    .         | [14R] .    .
 [13L] .    .    .    | [13M] .    .    .    .    | [13R] .    .    +15R
 [12L] .    .    .    | [12M] .    .    x13R .    | [12R] .    .    .
 [11L] .    .    .    | [11M] .    .    .    .    | [11R] .    .    .
 [10L] .    +11M .    | [10M] .    .    .    .    | [10R] .    .    .
  [9L] +10L .    .    |  [9M] .    .    .    .    |  [9R] .    .    .
  [8L] .    .    .    |  [8M] .    .    .    .    |  [8R] .    .    .
  [7L] .    .    .    |  [7M] .    .    .    .    |  [7R] .    .    .
  [6L] .    .    .    |  [6M] .    .    .    .    |  [6R] .    .    .
  [5L] .    .    .    |  [5M] .    .    .    .    |  [5R] .    .    .
  [4L] .    .    .    |  [4M] .    .    .    .    |  [4R] .    .    .
  [3L] .    .    .    |  [3M] .    .    .    .    |  [3R] .    .    .
  [2L] .    .    .    |  [2M] .    .    .    .    |  [2R] .    .    .
  [1L] .    .    .    |  [1M] .    .    .    .    |  [1R] .    .    .
   ~ hall ~

Trial 1: 15R 13R 15R 14M 12M, 1 creak
Trial 2: 9L 10L 11M, 0 creaks

[6 trials left]
> climb 1M 2M 3M 4M 5M 6M 7M 8M 9M 10M 11M 12M 13M 14M 15M
It's ten past two. You shut the front door and take off your shoes.

  hall-1M       Upstairs, someone is snoring.
  1M-2M         The wood holds its tongue.
  2M-3M         CREAK. The snoring stops.
  3M-4M         CREAK. A lamp clicks on.
  4M-5M         CREAK. Slippers cross the floor.
  5M-6M         Nothing. You remember to breathe.
  6M-7M         CREAK. It hardly matters now.
  7M-8M         CREAK. It hardly matters now.
  8M-9M         CREAK. It hardly matters now.
  9M-10M        CREAK. It hardly matters now.
  10M-11M       Only the fridge hums.
  11M-12M       CREAK. It hardly matters now.
  12M-13M       The hall clock ticks.
  13M-14M       CREAK. It hardly matters now.
  14M-15M       Headlights slide over the ceiling.
  15M-landing   "And what time do you call this?"

The beam under each board, by its initial, with your climb in brackets:

       L  M  R
  15   A [B] A
  14   A [A] B
  13   A [A] B
  12   A [B] A
  11   A [B] B
  10   A [A] B
   9   B [A] A
   8   A [A] B
   7   B [A] B
   6   B [A] A
   5   A [B] B
   4   A [B] A
   3   A [B] A
   2   A [B] B
   1   A [A] B

GROUNDED, by 9 creaks. This climb would have been silent:
  2R 3R 5R 6R 8R 9R 11R 12R 13R 14M

By your notes, your climb was silent in under 1% of the ways.
The best route had 2%: 2R 4R 6R 8R 10R 12R 13R 15R
