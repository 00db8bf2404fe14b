$ tmp/main --beams ABC,BCA,CAB,BAC,ACB,CBA,BCA,ABC,CAB,ACB,BAC
THE CREAKY STAIRS (cottage, laid by hand)
...
[5 trials left]
> try 2M 4M 6M 8M 6M
You tiptoe 2M 4M 6M 8M 6M. You hear 2 creaks.
That settles no new pair yet, but you note it down.

[4 trials left]
> try 6M 7L 9L 11L
You tiptoe 6M 7L 9L 11L. You hear 1 creak.
That settles no new pair yet, but you note it down.

[3 trials left]
> route
Your best route is 2M 4M 6M 7M 8M 9L 11L.
Your legs can manage that, but it's a gamble.
  Not proved:     2M-4M  4M-6M  6M-7M  7M-8M  8M-9L  9L-11L
It's silent in 33% of the ways that the beams could lie.

[3 trials left]
> climb 2M 4M 6M 8M 10M
It's ten past two. You shut the front door and take off your shoes.

  hall-2M       Upstairs, someone is snoring.
  2M-4M         The wood holds its tongue.
  4M-6M         Only the fridge hums.
  6M-8M         CREAK. The snoring stops.
  8M-10M        The hall clock ticks.
  10M-landing   "And what time do you call this?"

The beam under each board, by its initial, with your climb in brackets:

       L  M  R
  11   B  A  C
  10   A [C] B
   9   C  A  B
   8   A [B] C
   7   B  C  A
   6   C [B] A
   5   A  C  B
   4   B [A] C
   3   C  A  B
   2   B [C] A
   1   A  B  C

GROUNDED, by 1 creak. This climb would have been silent:
  2R 4R 6R 8R 10R

By your notes, your climb was silent in 0% of the ways.
The best route had 33%: 2M 4M 6M 7M 8M 9L 11L
