$ tmp/main --house townhouse --seed 4
THE CREAKY STAIRS (townhouse, seed 4)
...
[6 trials left]
> climb
Name each board of the climb, from the bottom up.

[6 trials left]
> climb 3L 5L 7L 9L 11L
You can't reach 3L from the hall. Start on tread 1 or 2.

[6 trials left]
> climb 2L 4L 3L 5L 7L 9L 11L
A climb only goes up, and 4L-3L goes down.

[6 trials left]
> climb 2L 4L 6L 8L 10L 12L
There's no board 12L. The top tread is 11.

[6 trials left]
> climb 2L 4L 6L 8L
You can't reach the landing from 8L. End on tread 10 or 11.

[6 trials left]
> climb 1L 2R 4R 6R 8R 10R
You can't step 1L-2R. Go one tread and at most one board sideways,
or two treads straight.

[6 trials left]
> climb 1R 3R 5R 7R 9R 11R
It's ten past two. You shut the front door and take off your shoes.

  hall-1R       Upstairs, someone is snoring.
  1R-3R         The wood holds its tongue.
  3R-5R         CREAK. The snoring stops.
  5R-7R         CREAK. A lamp clicks on.
  7R-9R         The hall clock ticks.
  9R-11R        Nothing. You remember to breathe.
  11R-landing   "And what time do you call this?"

The beam under each board, by its initial, with your climb in brackets:

       L  M  R
  11   B  A [A]
  10   A  A  B
   9   A  B [B]
   8   A  B  B
   7   B  B [A]
   6   A  B  B
   5   B  A [A]
   4   A  A  B
   3   B  B [A]
   2   A  B  A
   1   A  B [B]

GROUNDED, by 2 creaks. This climb would have been silent:
  1R 2R 4R 5M 6R 7R 9R 10M

By your notes, your climb was silent in 3% of the ways.
The best route had 6%: 2L 4L 6L 8L 10L
> notes
> climb 2L 4L 6L 8L 10L
