$ tmp/main --house townhouse --beams ABA,AAB,BAB,ABB,BBA,ABA,BAA,ABB,BAB,AAB,BBA
THE CREAKY STAIRS (townhouse, laid by hand)
...
[6 trials left]
> try 2L 4L 6L 8L 10L
You tiptoe 2L 4L 6L 8L 10L. You hear 4 creaks.
  Proved creaky:  2L-4L  4L-6L  6L-8L  8L-10L

[5 trials left]
> notes
Steps up from each board:   + safe   x creaks   . not proved

   ~ landing ~
 [11L]                | [11M]                     | [11R]
 [10L] .    .         | [10M] .    .    .         | [10R] .    .
  [9L] .    .    .    |  [9M] .    .    .    .    |  [9R] .    .    .
  [8L] .    .    x10L |  [8M] .    .    .    .    |  [8R] .    .    .
  [7L] .    .    .    |  [7M] .    .    .    .    |  [7R] .    .    .
  [6L] .    .    x8L  |  [6M] .    .    .    .    |  [6R] .    .    .
  [5L] .    .    .    |  [5M] .    .    .    .    |  [5R] .    .    .
  [4L] .    .    x6L  |  [4M] .    .    .    .    |  [4R] .    .    .
  [3L] .    .    .    |  [3M] .    .    .    .    |  [3R] .    .    .
  [2L] .    .    x4L  |  [2M] .    .    .    .    |  [2R] .    .    .
  [1L] .    .    .    |  [1M] .    .    .    .    |  [1R] .    .    .
   ~ hall ~

Trial 1: 2L 4L 6L 8L 10L, 4 creaks

[5 trials left]
> climb 2L 4L 6L 8L 10L
It's ten past two. You shut the front door and take off your shoes.

  hall-2L       Upstairs, someone is snoring.
  2L-4L         CREAK. The snoring stops.
  4L-6L         CREAK. A lamp clicks on.
  6L-8L         CREAK. Slippers cross the floor.
  8L-10L        CREAK. It hardly matters now.
  10L-landing   "And what time do you call this?"

The beam under each board, by its initial, with your climb in brackets:

       L  M  R
  11   B  B  A
  10  [A] A  B
   9   B  A  B
   8  [A] B  B
   7   B  A  A
   6  [A] B  A
   5   B  B  A
   4  [A] B  B
   3   B  A  B
   2  [A] A  B
   1   A  B  A

GROUNDED, by 4 creaks. This climb would have been silent:
  1M 3M 5M 7M 8M 10M

By your notes, your climb was silent in 0% of the ways.
The best route had 6%: 2L 3L 4L 5L 7L 9L 10L
