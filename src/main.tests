// These tests run the real main on a simulated machine.
import server/scenarios { becomes_true, run_command, start_command }

fn with_program(scene: fn()) { scenarios.run(main, autostart: false, scene) }

test "each line is answered before the next one is read" with scenarios {
  with_program(() => {
    process = start_command("--seed 7", has_terminal: true)
    expect becomes_true(1s, () => process.terminal_output().contains("[5 trials left]"))
    process.type_text("try 2M 4M\n")
    expect becomes_true(1s, () => process.terminal_output().contains("[4 trials left]"))
    process.type_text("quit\n")
    expect process.wait_for_exit(1s) == 0
  })
}

test "the end of the input is the same as quitting" with scenarios {
  with_program(() => {
    ended = run_command("--house manor --seed 7")
    expect ended.exit_code == 0 and ended.stdout.starts_with("THE CREAKY STAIRS (manor, seed 7)\n")
    expect ended == run_command("--house manor --seed 7", input: "quit\nhelp\n")
  })
}

test "each house tells its own rules, at the start and on asking for help" with scenarios {
  two_beams = """
    Each board rests on one of two hidden beams, ash and beech.
    Both pass under every tread, so two of its boards share one, and one doesn't.
    """
  three_beams = """
    Each board rests on one of three hidden beams: ash, beech and cedar.
    All pass under every tread, so no two boards of a tread share one.
    """
  commands = """
    for free
      route              find the climb with the best odds, by your notes
      hint               be told a good trial to walk next
      climb
    """
  (house, treads, beams, trials) = each(
    ("cottage", 11, three_beams, 5),
    ("townhouse", 11, two_beams, 6),
    ("manor", 15, two_beams, 8),
  )
  with_program(() => {
    output = run_command("--house {house}", input: "help\n").stdout
    expect output.contains("time for {trials} trials.")

    (start, some(help)) = output.cut_text("[{trials} trials left]") else panic("no prompt")
    for rules in [start, help] {
      expect rules.contains("There are {treads} treads") and rules.contains(beams)
      expect rules.contains("tread 1 or 2 to tread {treads - 1} or {treads},")
      expect rules.contains(commands)
    }
  })
}

test "the seed that's shown replays the game" with scenarios {
  with_program(() => {
    input = "try 1L 2L 3L 4L 5L\ntry 2M 4M 6M 8M\ntry 9R 10M 11L\n"
    first = run_command("", input: input)
    seed = first.stdout.lines()[0].trim_suffix(")").words().last() else panic("no title")
    expect run_command("--seed {seed}", input: input) == first
  })
}

test "a wrong option exits with 2" with scenarios {
  arguments = each("--house castle", "--seed -1", "--seed x", "extra")
  with_program(() => {
    result = run_command(arguments)
    expect result.exit_code == 2 and result.stdout == ""
  })
}

test "no line is answered after the climb, whether it's heard or not" with scenarios {
  climb = each("climb 2M 4M 6M 8M 10M", "climb 1L 3L 5L 7L 9L 11L")
  with_program(() => {
    lines = "climb 1L\n{climb}\n"
    once = run_command("--seed 7", input: lines)
    expect once.exit_code == 0 and once.stdout.count("The beam under each board") == 1
    expect run_command("--seed 7", input: "{lines}try 1L 2L\nclimb 2L 4L 6L 8L 10L\n") == once
  })
}

test "the prompt counts the trials down, and a blank or refused line repeats it" with scenarios {
  with_program(() => {
    output = run_command("--seed 7", input: "\ntry 1L\n" + "try 1L 2L\n".repeat(5)).stdout
    expect output.lines().filter(line => line.starts_with("[")) == [
      "[5 trials left]",
      "[5 trials left]",
      "[5 trials left]",
      "[4 trials left]",
      "[3 trials left]",
      "[2 trials left]",
      "[1 trial left]",
      "[Your parents are back, so no trials are left. How will you climb?]",
    ]
  })
}

const cottage_beams = "ABC,BCA,CAB,BAC,ACB,CBA,BCA,ABC,CAB,ACB,BAC"
const townhouse_beams = "ABA,AAB,BAB,ABB,BBA,ABA,BAA,ABB,BAB,AAB,BBA"

test "beams laid by hand change just the title of the opening" with scenarios {
  (house, beams) = each(("cottage", cottage_beams), ("townhouse", townhouse_beams))
  with_program(() => {
    dealt = run_command("--house {house} --seed 7")
    laid = run_command("--beams {beams} --house {house}")
    expect laid.exit_code == 0 and laid.stdout == dealt.stdout.replace("seed 7", "laid by hand")
  })
}

test "beams that can't be used are a wrong option, and one line says why" with scenarios {
  (arguments, message) = each(
    (
      "--house manor --beams {townhouse_beams}",
      "--beams needs a group for each of the manor's 15 treads, but has 11",
    ),
    (
      "--house townhouse --beams ABA,AAB,BAB,ABB,BBA,ABA,BAA,ABB,BAB,AAB,ABC",
      "group 11 of --beams can only use A and B in the townhouse",
    ),
    (
      "--house townhouse --beams AB,AAAB,BAB,ABB,BBA,ABA,BAA,ABB,BAB,AAB,BBA",
      "group 1 of --beams has to be three letters, with just a comma between groups",
    ),
    (
      "--beams {townhouse_beams}",
      "group 1 of --beams has to use each of A, B and C, since every beam passes under every tread",
    ),
    ("--seed 7 --beams {cottage_beams}", "--beams can't be used with --seed"),
  )
  with_program(() => {
    result = run_command(arguments, input: "quit\n")
    expect result.exit_code == 2 and result.stdout == ""
    expect result.stderr == "creaky-stairs: {message} (see --help)\n"
  })
}

const stray_word_error = scenarios.CommandResult {
  exit_code: 2,
  stderr: "creaky-stairs: it doesn't take any operands (see --help)\n",
}

const split_beams_error = scenarios.CommandResult {
  exit_code: 2,
  stderr: "creaky-stairs: the groups of --beams have just a comma between them, with no spaces (see --help)\n",
}

test "beams with spaces and no quotes get a line that says how to write them" with scenarios {
  arguments = each(
    "--beams ABC, BCA, CAB, BAC, ACB, CBA, BCA, ABC, CAB, ACB, BAC",
    "--beams ABA AAB BAB ABB BBA ABA BAA ABB BAB AAB BBA --house townhouse",
  )
  with_program(() => {
    expect run_command(arguments, input: "quit\n") == split_beams_error
  })
}

test "wherever a space splits the beams, the line says how to write them" with scenarios {
  at = each(1..cottage_beams.size)
  arguments = "--beams{each(" ", "=")}{cottage_beams[..at]} {cottage_beams[at..]}"
  with_program(() => { expect run_command(arguments) == split_beams_error })
}

test "a stray word anywhere is blamed on the beams just when they're given" with scenarios {
  beams = each("", "--beams {cottage_beams}", "--beams=ABC,")
  var arguments: List<Text> = [each("", "--seed 7"), beams, each("", "--house manor")]
  arguments.insert(each(0..=3), each("BCA", ",", "beams"))
  with_program(() => {
    expect run_command(arguments.join(" "))
      == if beams.is_empty() { stray_word_error } else { split_beams_error }
  })
}

test "after two dashes, even --beams is just a stray word" with scenarios {
  with_program(() => {
    expect run_command("-- --beams ABC") == stray_word_error
    expect run_command("--beams ABC -- BCA") == split_beams_error
  })
}

test "a stray word doesn't get in the way of --help, which lists no operand" with scenarios {
  with_program(() => {
    help = run_command("--help")
    expect help.exit_code == 0 and help.stdout.starts_with("usage: creaky-stairs [options]\n")
    expect run_command("--beams ABC BCA --help") == help
  })
}

// Checks a game's title, and all that's printed after its rules.
fn expect_game(arguments: Str, lines: [Str], title: Str, replies: Str) {
  result = run_command(arguments, input: lines.join("\n"))
  expect result.exit_code == 0 and result.stdout.starts_with("THE CREAKY STAIRS ({title})\n")
  expect result.stdout.cut_text("  help, quit\n\n").1 == "{replies}\n"
}

test "a game on beams laid by hand is in the cottage by default" with scenarios {
  arguments = "--beams {cottage_beams}"
  lines = ["try 2M 4M 6M 8M 6M", "try 6M 7L 9L 11L", "route", "climb 2M 4M 6M 8M 10M"]
  replies = """
    [5 trials left]
    You tiptoe 2M 4M 6M 8M 6M. You hear 2 creaks.
    That settles no new pair yet, but you note it down.

    [4 trials left]
    You tiptoe 6M 7L 9L 11L. You hear 1 creak.
    That settles no new pair yet, but you note it down.

    [3 trials left]
    Your best route is 2M 4M 6M 7M 8M 9L 11L.
    Your legs can manage that, but it's a gamble.
      Not proved:     2M-4M  4M-6M  6M-7M  7M-8M  8M-9L  9L-11L
    It's silent in 33% of the ways that the beams could lie.

    [3 trials left]
    It's ten past two. You shut the front door and take off your shoes.

      hall-2M       Upstairs, someone is snoring.
      2M-4M         The wood holds its tongue.
      4M-6M         Only the fridge hums.
      6M-8M         CREAK. The snoring stops.
      8M-10M        The hall clock ticks.
      10M-landing   "And what time do you call this?"

    The beam under each board, by its initial, with your climb in brackets:

           L  M  R
      11   B  A  C
      10   A [C] B
       9   C  A  B
       8   A [B] C
       7   B  C  A
       6   C [B] A
       5   A  C  B
       4   B [A] C
       3   C  A  B
       2   B [C] A
       1   A  B  C

    GROUNDED, by 1 creak. This climb would have been silent:
      2R 4R 6R 8R 10R

    By your notes, your climb was silent in 0% of the ways.
    The best route had 33%: 2M 4M 6M 7M 8M 9L 11L
    """
  with_program(() => expect_game(arguments, lines, "cottage, laid by hand", replies))
}

test "a staircase where every straight step creaks can be climbed flawlessly" with scenarios {
  arguments = "--house cottage --beams ABC,ABC,ABC,ABC,ABC,ABC,ABC,ABC,ABC,ABC,ABC"
  lines = ["try 2L 3M 4L 5M 6L", "try 6L 7M 8L 9M 10L", "hint", "climb 2L 3M 4L 5M 6L 7M 8L 9M 10L"]
  replies = """
    [5 trials left]
    You tiptoe 2L 3M 4L 5M 6L. Not a sound.
      Proved safe:    2L-3M  3M-4L  4L-5M  5M-6L

    [4 trials left]
    You tiptoe 6L 7M 8L 9M 10L. Not a sound.
      Proved safe:    6L-7M  7M-8L  8L-9M  9M-10L

    [3 trials left]
    You need no more trials. Type route to see your climb.

    [3 trials left]
    It's ten past two. You shut the front door and take off your shoes.

      hall-2L       Upstairs, someone is snoring.
      2L-3M         The wood holds its tongue.
      3M-4L         Only the fridge hums.
      4L-5M         You ease your weight across.
      5M-6L         The hall clock ticks.
      6L-7M         Nothing. You remember to breathe.
      7M-8L         Headlights slide over the ceiling.
      8L-9M         The cat watches, and says nothing.
      9M-10L        Soft as dust.
      10L-landing   You slip into your room.

    The beam under each board, by its initial, with your climb in brackets:

           L  M  R
      11   A  B  C
      10  [A] B  C
       9   A [B] C
       8  [A] B  C
       7   A [B] C
       6  [A] B  C
       5   A [B] C
       4  [A] B  C
       3   A [B] C
       2  [A] B  C
       1   A  B  C

    FLAWLESS. A silent climb, and you'd proved every step of it.

    By your notes, your climb was silent in 100% of the ways.
    No climb had better odds.
    """
  with_program(() => expect_game(arguments, lines, "cottage, laid by hand", replies))
}

test "whoever is grounded is shown the silent climb with the fewest boards" with scenarios {
  arguments = "--house townhouse --beams {townhouse_beams}"
  lines = ["try 2L 4L 6L 8L 10L", "notes", "climb 2L 4L 6L 8L 10L"]
  replies = """
    [6 trials left]
    You tiptoe 2L 4L 6L 8L 10L. You hear 4 creaks.
      Proved creaky:  2L-4L  4L-6L  6L-8L  8L-10L

    [5 trials left]
    Steps up from each board:   + safe   x creaks   . not proved

       ~ landing ~
     [11L]                | [11M]                     | [11R]
     [10L] .    .         | [10M] .    .    .         | [10R] .    .
      [9L] .    .    .    |  [9M] .    .    .    .    |  [9R] .    .    .
      [8L] .    .    x10L |  [8M] .    .    .    .    |  [8R] .    .    .
      [7L] .    .    .    |  [7M] .    .    .    .    |  [7R] .    .    .
      [6L] .    .    x8L  |  [6M] .    .    .    .    |  [6R] .    .    .
      [5L] .    .    .    |  [5M] .    .    .    .    |  [5R] .    .    .
      [4L] .    .    x6L  |  [4M] .    .    .    .    |  [4R] .    .    .
      [3L] .    .    .    |  [3M] .    .    .    .    |  [3R] .    .    .
      [2L] .    .    x4L  |  [2M] .    .    .    .    |  [2R] .    .    .
      [1L] .    .    .    |  [1M] .    .    .    .    |  [1R] .    .    .
       ~ hall ~

    Trial 1: 2L 4L 6L 8L 10L, 4 creaks

    [5 trials left]
    It's ten past two. You shut the front door and take off your shoes.

      hall-2L       Upstairs, someone is snoring.
      2L-4L         CREAK. The snoring stops.
      4L-6L         CREAK. A lamp clicks on.
      6L-8L         CREAK. Slippers cross the floor.
      8L-10L        CREAK. It hardly matters now.
      10L-landing   "And what time do you call this?"

    The beam under each board, by its initial, with your climb in brackets:

           L  M  R
      11   B  B  A
      10  [A] A  B
       9   B  A  B
       8  [A] B  B
       7   B  A  A
       6  [A] B  A
       5   B  B  A
       4  [A] B  B
       3   B  A  B
       2  [A] A  B
       1   A  B  A

    GROUNDED, by 4 creaks. This climb would have been silent:
      1M 3M 5M 7M 8M 10M

    By your notes, your climb was silent in 0% of the ways.
    The best route had 6%: 2L 3L 4L 5L 7L 9L 10L
    """
  with_program(() => expect_game(arguments, lines, "townhouse, laid by hand", replies))
}

test "the beams may be in either case, and come before the house" with scenarios {
  arguments = "--beams aab,bab,abb,Aba,bba,BAA,aab,abb,bab,bba,aba,aab,baa,bab,abb --house manor"
  lines = [
    "hint",
    "try 2L 4L 6L 8L 6L",
    "plan 2L 4L 6L 8L 10L 12L 14L",
    "climb 2L 4L 6L 8L 10L 12L 14L",
  ]
  replies = """
    [8 trials left]
    You could try 2L 4L 6L 4L.
      0 creaks: 25%
      1 creak: 25%
      2 creaks: 25%
      3 creaks: 25%

    [8 trials left]
    You tiptoe 2L 4L 6L 8L 6L. Not a sound.
      Proved safe:    2L-4L  4L-6L  6L-8L

    [7 trials left]
    Your legs can manage that, but it's a gamble.
      Proved safe:    2L-4L  4L-6L  6L-8L
      Not proved:     8L-10L  10L-12L  12L-14L
    It's silent in 13% of the ways that the beams could lie.

    [7 trials left]
    It's ten past two. You shut the front door and take off your shoes.

      hall-2L       Upstairs, someone is snoring.
      2L-4L         The wood holds its tongue.
      4L-6L         Only the fridge hums.
      6L-8L         You ease your weight across.
      8L-10L        The hall clock ticks.
      10L-12L       Nothing. You remember to breathe.
      12L-14L       Headlights slide over the ceiling.
      14L-landing   You slip into your room.

    The beam under each board, by its initial, with your climb in brackets:

           L  M  R
      15   A  B  B
      14  [B] A  B
      13   B  A  A
      12  [A] A  B
      11   A  B  A
      10  [B] B  A
       9   B  A  B
       8  [A] B  B
       7   A  A  B
       6  [B] A  A
       5   B  B  A
       4  [A] B  A
       3   A  B  B
       2  [B] A  B
       1   A  A  B

    UNHEARD. A silent climb, with 3 steps left to luck.

    By your notes, your climb was silent in 13% of the ways.
    No climb had better odds.
    You took 1 hint.
    """
  with_program(() => expect_game(arguments, lines, "manor, laid by hand", replies))
}

test "a hint and a route can be pasted with their full stops" with scenarios {
  lines = [
    "hint",
    "try 2L 4L 6L 8L 6L.",
    "route",
    "plan 2L 4L 6L 8L 10L. ",
    "climb 2L 4L 6L 8L 10L.",
  ]
  replies = """
    [5 trials left]
    You could try 2L 4L 6L 8L 6L.
      0 creaks: 30%
      1 creak: 30%
      2 creaks: 22%
      3 creaks: 15%
      4 creaks: 4%

    [5 trials left]
    You tiptoe 2L 4L 6L 8L 6L. Not a sound.
      Proved safe:    2L-4L  4L-6L  6L-8L

    [4 trials left]
    Your best route is 2L 4L 6L 8L 10L.
    Your legs can manage that, but it's a gamble.
      Proved safe:    2L-4L  4L-6L  6L-8L
      Not proved:     8L-10L
    It's silent in 67% of the ways that the beams could lie.

    [4 trials left]
    Your legs can manage that, but it's a gamble.
      Proved safe:    2L-4L  4L-6L  6L-8L
      Not proved:     8L-10L
    It's silent in 67% of the ways that the beams could lie.

    [4 trials left]
    It's ten past two. You shut the front door and take off your shoes.

      hall-2L       Upstairs, someone is snoring.
      2L-4L         The wood holds its tongue.
      4L-6L         Only the fridge hums.
      6L-8L         You ease your weight across.
      8L-10L        The hall clock ticks.
      10L-landing   You slip into your room.

    The beam under each board, by its initial, with your climb in brackets:

           L  M  R
      11   A  C  B
      10  [A] B  C
       9   B  A  C
       8  [B] A  C
       7   C  B  A
       6  [A] B  C
       5   B  C  A
       4  [B] C  A
       3   B  A  C
       2  [A] B  C
       1   A  B  C

    UNHEARD. A silent climb, with 1 step left to luck.

    By your notes, your climb was silent in 67% of the ways.
    No climb had better odds.
    You took 1 hint.
    """
  with_program(() => expect_game("--house cottage --seed 7", lines, "cottage, seed 7", replies))
}

test "steps can be planned, tried and climbed as they're printed" with scenarios {
  lines = [
    "plan 2L-4L  4L-6L  6L-8L  8L-10L",
    "try 2L-4L  4L-6L  6L-8L  8L-10L",
    "climb 2L-4L  4L-6L  6L-8L  8L-10L",
  ]
  replies = """
    [5 trials left]
    Your legs can manage that, but it's a gamble.
      Not proved:     2L-4L  4L-6L  6L-8L  8L-10L
    It's silent in 20% of the ways that the beams could lie.

    [5 trials left]
    You tiptoe 2L 4L 6L 8L 10L. Not a sound.
      Proved safe:    2L-4L  4L-6L  6L-8L  8L-10L

    [4 trials left]
    It's ten past two. You shut the front door and take off your shoes.

      hall-2L       Upstairs, someone is snoring.
      2L-4L         The wood holds its tongue.
      4L-6L         Only the fridge hums.
      6L-8L         You ease your weight across.
      8L-10L        The hall clock ticks.
      10L-landing   You slip into your room.

    The beam under each board, by its initial, with your climb in brackets:

           L  M  R
      11   A  C  B
      10  [A] B  C
       9   B  A  C
       8  [B] A  C
       7   C  B  A
       6  [A] B  C
       5   B  C  A
       4  [B] C  A
       3   B  A  C
       2  [A] B  C
       1   A  B  C

    FLAWLESS. A silent climb, and you'd proved every step of it.

    By your notes, your climb was silent in 100% of the ways.
    No climb had better odds.
    """
  with_program(() => expect_game("--house cottage --seed 7", lines, "cottage, seed 7", replies))
}

test "chains of any length can meet, and a trial's boards are counted after that" with scenarios {
  lines = [
    "try 2L-4L 4L-6L 6L-8L 8L-10L 10L-12L",
    "try 2L-4L, 4l-6l,6L-4L.",
    "try 6L-8L-10L\t10L-8L",
    "plan 2L 4L-6L 6L-8L 10L-12L 12L-14L",
    "climb 2L-3L-4L 4L-6L-7L-8L 8L-10L 12L 14L.",
  ]
  replies = """
    [8 trials left]
    A trial is 2 to 5 boards, as in: try 2M 4M 5L

    [8 trials left]
    You tiptoe 2L 4L 6L 4L. You hear 1 creak.
      Proved safe:    4L-6L
      Proved creaky:  2L-4L

    [7 trials left]
    You tiptoe 6L 8L 10L 8L. You hear 1 creak.
      Proved safe:    8L-10L
      Proved creaky:  6L-8L

    [6 trials left]
    Your legs can manage that, but it would creak.
      Proved safe:    4L-6L  8L-10L
      Proved creaky:  2L-4L  6L-8L
      Not proved:     10L-12L  12L-14L

    [6 trials left]
    It's ten past two. You shut the front door and take off your shoes.

      hall-2L       Upstairs, someone is snoring.
      2L-3L         The wood holds its tongue.
      3L-4L         Only the fridge hums.
      4L-6L         You ease your weight across.
      6L-7L         The hall clock ticks.
      7L-8L         Nothing. You remember to breathe.
      8L-10L        Headlights slide over the ceiling.
      10L-12L       The cat watches, and says nothing.
      12L-14L       Soft as dust.
      14L-landing   You slip into your room.

    The beam under each board, by its initial, with your climb in brackets:

           L  M  R
      15   B  B  A
      14  [A] A  B
      13   A  A  B
      12  [B] B  A
      11   B  B  A
      10  [A] A  B
       9   B  A  A
       8  [B] A  B
       7  [A] A  B
       6  [B] A  A
       5   B  A  B
       4  [A] B  B
       3  [B] A  B
       2  [A] B  A
       1   A  B  A

    UNHEARD. A silent climb, with 6 steps left to luck.

    By your notes, your climb was silent in 6% of the ways.
    No climb had better odds.
    """
  with_program(() => expect_game("--house manor --seed 6", lines, "manor, seed 6", replies))
}
