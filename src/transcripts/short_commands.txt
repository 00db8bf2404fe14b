$ tmp/main --house cottage --seed 3
THE CREAKY STAIRS (cottage, seed 3)
...
[5 trials left]
>

[5 trials left]
> t 3l 5l 3l 1l
You tiptoe 3L 5L 3L 1L. Not a sound.
  Proved safe:    1L-3L  3L-5L

[4 trials left]
>  , 

[4 trials left]
> n
Steps up from each board:   + safe   x creaks   . not proved

   ~ landing ~
 [11L]                | [11M]                     | [11R]
 [10L] .    .         | [10M] .    .    .         | [10R] .    .
  [9L] .    .    .    |  [9M] .    .    .    .    |  [9R] .    .    .
  [8L] .    .    .    |  [8M] .    .    .    .    |  [8R] .    .    .
  [7L] .    .    .    |  [7M] .    .    .    .    |  [7R] .    .    .
  [6L] .    .    .    |  [6M] .    .    .    .    |  [6R] .    .    .
  [5L] .    .    .    |  [5M] .    .    .    .    |  [5R] .    .    .
  [4L] .    .    .    |  [4M] .    .    .    .    |  [4R] .    .    .
  [3L] .    .    +5L  |  [3M] .    .    .    .    |  [3R] .    .    .
  [2L] .    .    .    |  [2M] .    .    .    .    |  [2R] .    .    .
  [1L] .    .    +3L  |  [1M] .    .    .    .    |  [1R] .    .    .
   ~ hall ~

Trial 1: 3L 5L 3L 1L, 0 creaks

[4 trials left]
> P 2M,4M,6M,8M,10M
Your legs can manage that, but it's a gamble.
  Not proved:     2M-4M  4M-6M  6M-8M  8M-10M
It's silent in 20% of the ways that the beams could lie.

[4 trials left]
> r
Your best route is 1L 3L 5L 6L 8L 10L.
Your legs can manage that, but it's a gamble.
  Proved safe:    1L-3L  3L-5L
  Not proved:     5L-6L  6L-8L  8L-10L
It's silent in 30% of the ways that the beams could lie.

[4 trials left]
> ?
There are 11 treads, each with a left, a middle and a right board: 1L, 1M, 1R.
Each board rests on one of three hidden beams: ash, beech and cedar.
All pass under every tread, so no two boards of a tread share one.

Each step leaves one foot on the old board and puts the other on the new one.
If both boards rest on the same beam, it creaks. You can step one tread, going
at most one board sideways (3L to 4L or 4M), or two treads straight (3L to 5L).

A trial is 2 to 5 boards. It can start anywhere, go up or down, and double back,
but you hear only the total of its creaks. Tonight's climb goes only up, from
tread 1 or 2 to tread 10 or 11, and one creak gives you away.

  try 2M 4M 5L       walk a trial, and count its creaks
  notes              see every step that your trials prove safe or creaky
  plan 2M 4M ...     check a whole climb against your notes, for free
  route              find the climb with the best odds, by your notes
  hint               be told a good trial to walk next
  climb 2M 4M ...    wait for night, and make your one climb
  help, quit

[4 trials left]
> h
There are 11 treads, each with a left, a middle and a right board: 1L, 1M, 1R.
Each board rests on one of three hidden beams: ash, beech and cedar.
All pass under every tread, so no two boards of a tread share one.

Each step leaves one foot on the old board and puts the other on the new one.
If both boards rest on the same beam, it creaks. You can step one tread, going
at most one board sideways (3L to 4L or 4M), or two treads straight (3L to 5L).

A trial is 2 to 5 boards. It can start anywhere, go up or down, and double back,
but you hear only the total of its creaks. Tonight's climb goes only up, from
tread 1 or 2 to tread 10 or 11, and one creak gives you away.

  try 2M 4M 5L       walk a trial, and count its creaks
  notes              see every step that your trials prove safe or creaky
  plan 2M 4M ...     check a whole climb against your notes, for free
  route              find the climb with the best odds, by your notes
  hint               be told a good trial to walk next
  climb 2M 4M ...    wait for night, and make your one climb
  help, quit

[4 trials left]
> c 2L 4L 6L 8L 10L
"c" isn't a command. Type help to see them.

[4 trials left]
> Q
You decide to stay in tonight.
