import ./game { House }

// Plays these lines in one game, and returns the last reply.
fn reply_to(lines: [Str], house: House = :cottage, seed: u64 = 7) -> Reply {
  var game = Game(house, :dealt(seed)), reply: Reply? = none
  for line in lines { reply = respond(edit game, line) }
  reply else panic("no reply")
}

// Checks that this line gets just this reply, and costs no trial.
fn expect_refusal(line: Str, text: Str, house: House = :cottage) {
  var game = Game(house, :dealt(7))
  expect respond(edit game, line) == Reply { text }
  expect game.trials_left() == house.trials
}

test "a line that's refused says why, and costs nothing" {
  (line, text) = each(
    ("try 1L", "A trial is 2 to 5 boards, as in: try 2M 4M 5L"),
    ("try 11L 12L", "There's no board 12L. The top tread is 11."),
    (
      "try 1L 2R",
      "You can't step 1L-2R. Go one tread and at most one board sideways,\nor two treads straight.",
    ),
    ("try 0L 1L", "\"0L\" isn't a board. Write its tread and L, M or R, as in 3L."),
    ("help me", "\"help\" goes on a line by itself."),
    ("route 2L", "\"route\" goes on a line by itself."),
    ("hint 2L", "\"hint\" goes on a line by itself."),
    ("fly", "\"fly\" isn't a command. Type help to see them."),
    ("notes.", "\"notes.\" isn't a command. Type help to see them."),
    ("try 2L.", "A trial is 2 to 5 boards, as in: try 2M 4M 5L"),
    ("climb 2L 4L.", "You can't reach the landing from 4L. End on tread 10 or 11."),
  )
  expect_refusal(line, text)
}

test "a word with a stray full stop is quoted as it was typed, and costs nothing" {
  (line, word) = each(
    ("try 2L. 4L", "2L."),
    ("try 2L.-4L.", "2L."),
    ("try 2L 4L..", "4L.."),
    ("try 2L 4L .", "."),
    ("try 2L 4X.", "4X."),
    ("climb 2L 4L 6L 8L 10L...", "10L..."),
  )
  expect_refusal(line, "\"{word}\" isn't a board. Write its tread and L, M or R, as in 3L.")
}

test "a board that's written twice running is refused, unless two chains meet on it" {
  (line, step) = each(
    ("try 2L 4L 4L 6L", "4L-4L"),
    ("try 2L-4L 4L", "4L-4L"),
    ("try 2L 4L 4L-6L", "4L-4L"),
    ("try 2L-4L-4L-6L", "4L-4L"),
    ("try 2L--4L 4L-6L", "4L-4L"),
    ("try 2L-4L 4L--6L", "4L-4L"),
    ("try 2L-4L - 4L-6L", "4L-4L"),
    ("try 2L-4L\r4L-6L", "4L-4L"),
    ("try 2L-4L 4L-", "4L-4L"),
    ("try-4L 4L-6L", "4L-4L"),
    ("climb 2L-4L 4M-6M 6M-8M 8M-10M", "4L-4M"),
  )
  text =
    "You can't step {step}. Go one tread and at most one board sideways,\nor two treads straight."
  expect_refusal(line, text, :townhouse)
}

test "chains that don't meet have a step between them" {
  expect reply_to(["try 2L-4L 6L-8L"], :townhouse).text
    == "You tiptoe 2L 4L 6L 8L. Not a sound.\n  Proved safe:    2L-4L  4L-6L  6L-8L"
}

test "there's no trial after the last one" {
  expect reply_to(["try 1L 2L"; 5]).text.starts_with("You tiptoe 1L 2L.")
  expect reply_to(["try 1L 2L"; 6]) == Reply { text: story.out_of_trials }
}

test "whatever is typed, the reply is safe to print" (typed: Text, boards: List<Board>) {
  var game = Game(:cottage, :dealt(7))
  names = boards.map(board => "{board}").join(" ")
  for line in [typed, "try {typed}", "try {names}", "\u{1b}[2J{typed}"] {
    reply = respond(edit game, line) else continue
    expect reply.text.bytes.all(byte => byte >= ' ' or byte == '\n')
  }
}

test "a trial reports only what's newly proved" {
  expect reply_to(["try 2M 4M", "try 6M 4M 2M"]).text
    == "You tiptoe 6M 4M 2M. Not a sound.\n  Proved safe:    4M-6M"
  expect reply_to(["try 2M 4M"; 2]).text.ends_with("settles no new pair yet, but you note it down.")
}

test "one total can prove both a safe pair and a creaky one" {
  expect reply_to(["try 3L 5L 3L 1L"]).text == """
    You tiptoe 3L 5L 3L 1L. You hear 2 creaks.
      Proved safe:    1L-3L
      Proved creaky:  3L-5L
    """
}

test "a climb that's refused doesn't end the game" {
  (line, text) = each(
    ("climb", "Name each board of the climb, from the bottom up."),
    ("climb 3L 5L 7L 9L 11L", "You can't reach 3L from the hall. Start on tread 1 or 2."),
    ("climb 1L 3L 5L 7L 9L", "You can't reach the landing from 9L. End on tread 10 or 11."),
    ("climb 2L 1L", "A climb only goes up, and 2L-1L goes down."),
  )
  expect reply_to([line]) == Reply { text }
}

test "a silent climb ends the game, and says how much of it was luck" {
  climb = "climb 2M 4M 6M 8M 10M"
  lucky = reply_to(["try 2M 4M", climb])
  expect lucky.ends_game and not lucky.text.contains("CREAK")
  expect lucky.text.ends_with("""
    UNHEARD. A silent climb, with 3 steps left to luck.

    By your notes, your climb was silent in 30% of the ways.
    No climb had better odds.
    """)
  expect reply_to(["try 2M 4M 6M 8M 10M", climb]).text.contains("\nFLAWLESS.")
}

test "a creak is played out where it happens, and a silent climb is shown" {
  caught = reply_to(["climb 1L 3L 5L 7L 9L 11L"])
  expect caught.ends_game and caught.text.count("CREAK") == 1
  expect caught.text.contains("\n  3L-5L         CREAK. The snoring stops.\n")
  expect caught.text.contains("\n   3  [B] A  C\n   2   A  B  C\n   1  [A] B  C\n")
  expect caught.text.ends_with("""
    by 1 creak. This climb would have been silent:
      2L 4L 6L 8L 10L

    By your notes, your climb was silent in 13% of the ways.
    The best route had 20%: 2L 4L 6L 8L 10L
    """)
  expect reply_to(["climb 2L 4L 6L 8L 10L"]).text.contains("\nUNHEARD.")
}

test "a plan is judged by the notebook alone" {
  silent = "plan 2M 4M 6M 8M 10M"
  expect reply_to(["try 4M 6M", silent]) == Reply {
    text: """
      Your legs can manage that, but it's a gamble.
        Proved safe:    4M-6M
        Not proved:     2M-4M  6M-8M  8M-10M
      It's silent in 30% of the ways that the beams could lie.
      """,
  }

  expect reply_to(["try 2M 4M 6M 8M 10M", silent]).text.contains("sure to be silent")

  creaky = "plan 1L 3L 5L 7L 9L 11L"
  expect reply_to([creaky]).text.contains("it's a gamble")
  expect reply_to(["try 5L 3L", creaky]).text.contains("it would creak.\n  Proved creaky:  3L-5L\n")
}

test "a plan that was heard to creak would creak, though no one step is to blame" {
  heard = "try 2M 4M 6M 8M 10M"
  expect reply_to([heard, "plan 2M 4M 6M 8M 10M"], seed: 2).text == """
    Your legs can manage that, but it would creak.
      Not proved:     2M-4M  4M-6M  6M-8M  8M-10M
    At least one of the unproved steps must creak.
    """

  // This one leaves out a step that may have been the creak.
  expect reply_to([heard, "plan 2M 4M 6M 8M 9L 11L"], seed: 2).text == """
    Your legs can manage that, but it's a gamble.
      Not proved:     2M-4M  4M-6M  6M-8M  8M-9L  9L-11L
    It's silent in 11% of the ways that the beams could lie.
    """
}

test "silent trials can prove that a plan would creak on steps that were never walked" {
  silent = "try 6R 7M 8R 6R"
  expect reply_to([silent, "plan 2R 4R 6R 7R 8R 10R"], seed: 8).text == """
    Your legs can manage that, but it would creak.
      Not proved:     2R-4R  4R-6R  6R-7R  7R-8R  8R-10R
    At least one of the unproved steps must creak.
    """
  expect reply_to([silent, "plan 2R 4R 6R 7M 8R 10R"], seed: 8).text == """
    Your legs can manage that, but it's a gamble.
      Proved safe:    6R-7M  7M-8R
      Not proved:     2R-4R  4R-6R  8R-10R
    It's silent in 30% of the ways that the beams could lie.
    """
  expect reply_to(["try 2L 4L 3L", "plan 2L 3M 4L 5L 6L 7L 8L 9L 10L 11L"], :townhouse).text == """
    Your legs can manage that, but it would creak.
      Not proved:     2L-3M  3M-4L  4L-5L  5L-6L  6L-7L  7L-8L  8L-9L
                      9L-10L  10L-11L
    At least one of the unproved steps must creak.
    """
}

test "two trials together can prove that a plan would creak, and the notes don't change" {
  var game = Game(:cottage, :dealt(16))
  plan = "plan 2L 4L 5L 6M 8M 10M"
  _ = respond(edit game, "try 6R 5M 4M 5L")
  expect respond(edit game, plan)?.text == """
    Your legs can manage that, but it's a gamble.
      Not proved:     2L-4L  4L-5L  5L-6M  6M-8M  8M-10M
    It's silent in 11% of the ways that the beams could lie.
    """

  _ = respond(edit game, "try 6L 4L 6L")
  notes = respond(edit game, "notes")
  expect respond(edit game, plan)?.text == """
    Your legs can manage that, but it would creak.
      Not proved:     2L-4L  4L-5L  5L-6M  6M-8M  8M-10M
    At least one of the unproved steps must creak.
    """
  expect respond(edit game, "notes") == notes and game.trials_left() == 3
}

test "a plan with a step that's proved creaky doesn't blame the unproved ones" {
  expect reply_to(["try 3L 5L 3L 1L", "plan 1L 3L 5L 7L 9L 11L"]).text == """
    Your legs can manage that, but it would creak.
      Proved safe:    1L-3L
      Proved creaky:  3L-5L
      Not proved:     5L-7L  7L-9L  9L-11L
    """
}

test "a climb that must creak may still be made" {
  trials: List<Str> = ["try 2M 4M 6M", "try 14M 12M 10M 8M"]
  route = "2M 4M 6M 8M 10M 12M 14M"
  expect reply_to(trials + ["plan {route}"], :manor, 1) == Reply {
    text: """
      Your legs can manage that, but it would creak.
        Proved safe:    2M-4M  4M-6M
        Not proved:     6M-8M  8M-10M  10M-12M  12M-14M
      At least one of the unproved steps must creak.
      """,
  }

  night = reply_to(trials + ["plan {route}", "climb {route}"], :manor, 1)
  expect night.ends_game and night.text.contains("\nGROUNDED, by 1 creak.")
}

test "a plan is refused for the same reasons as a climb" {
  route = each("", "3L", "1L 3L", "2L 1L", "2L 12L", "2L 10L")
  expect reply_to(["plan {route}"]) == reply_to(["climb {route}"])
}

test "a gamble's odds go by the trials' totals, and are never rounded to nothing" {
  plan = "plan 2L 4L 6L 8L 10L"
  expect reply_to(["try 2L 4L", plan], :townhouse).text.contains("silent in 13% of")
  vague = reply_to(["try 4M 5M 4L 6L 8L", "try 5M 6L 5M 4L 2L", plan], :townhouse, 26)
  expect vague.text.contains("silent in 8% of")
  long = reply_to(["plan 1M 2M 3M 4M 5M 6M 7M 8M 9M 10M 11M 12M 13M 14M 15M"], :manor)
  expect long.text.ends_with("\nIt's silent in under 1% of the ways that the beams could lie.")
}

test "the best route is named, and then reviewed as a plan" {
  (house, seed, runs, climb, outlook) = each(
    (House.cottage, 7, "", "2L 4L 6L 8L 10L", "in 20%"),
    (House.manor, 7, "", "2L 4L 6L 8L 10L 12L 14L", "in 2%"),
    (House.cottage, 2, "2M 4M 6M 8M 10M", "2L 4L 6L 8L 10L", "in 21%"),
    (House.townhouse, 7, "2L 4L", "2L 4L 6L 8L 10L", "in 13%"),
    (House.townhouse, 26, "4M 5M 4L 6L 8L\n5M 6L 5M 4L 2L", "2R 4R 5M 6L 8L 10L", "in 11%"),
    (House.cottage, 7, "2L 4L 6L 8L 6L\n8L 10L", "2L 4L 6L 8L 10L", "sure to be silent"),
  )
  var game = Game(house, :dealt(u64(seed)))
  for run in runs.lines() { _ = respond(edit game, "try {run}") }

  review = respond(edit game, "plan {climb}") else panic("no reply")
  expect review.text.contains(outlook)
  expect respond(edit game, "route") == Reply { text: "Your best route is {climb}.\n{review.text}" }
  expect game.trials_left() == house.trials - runs.lines().size
}

test "a hint suggests a trial with the share of each total, and doesn't walk it" {
  var game = Game(:cottage, :dealt(7))
  expect respond(edit game, "hint") == Reply {
    text: """
      You could try 2L 4L 6L 8L 6L.
        0 creaks: 30%
        1 creak: 30%
        2 creaks: 22%
        3 creaks: 15%
        4 creaks: 4%
      """,
  }

  expect game.trials_left() == 5
  expect reply_to(["try 2L 4L 6L 8L 6L", "hint"]).text
    == "You could try 8L 10L.\n  0 creaks: 67%\n  1 creak: 33%"
}

test "no hint is needed once a climb is proved, even if no trials are left" {
  needless = Reply { text: "You need no more trials. Type route to see your climb." }
  expect reply_to(["try 2L 4L 6L 8L 6L", "try 8L 10L", "hint"]) == needless
  lines = ["try 2L 4L", "try 4L 6L", "try 6L 8L", "try 1R 3R", "try 8L 10L", "hint"]
  expect reply_to(lines, seed: 9) == needless
}

// Checks that each of these runs is suggested in turn, and walks it.
fn follow_hints(edit game: Game, runs: [Str]) {
  for run in runs {
    expect respond(edit game, "hint") is some(reply)
      and reply.text.starts_with("You could try {run}.\n")
    _ = respond(edit game, "try {run}")
  }
}

test "hints can lead to a proved climb" {
  var game = Game(:manor, :dealt(6))
  follow_hints(edit game, ["2L 4L 6L 4L", "6L 8L 10L 8L", "10L 12L 14L 12L", "2L 3L 4L 6L 7L"])
  expect respond(edit game, "route")?.text == """
    Your best route is 2L 3L 4L 6L 7L 8L 10L 12L 14L.
    Your legs can manage that, and it's sure to be silent.
      Proved safe:    2L-3L  3L-4L  4L-6L  6L-7L  7L-8L  8L-10L  10L-12L
                      12L-14L
    """
  expect respond(edit game, "climb 2L 3L 4L 6L 7L 8L 10L 12L 14L") is some(night)
    and night.text.ends_with("in 100% of the ways.\nNo climb had better odds.\nYou took 4 hints.")
}

test "hints follow the best route as it changes, until the trials run out" {
  var game = Game(:townhouse, :dealt(8))
  follow_hints(edit game, [
    "2L 4L 6L 4L", "6L 8L 10L 8L", "6L 7L", "6L 7M", "6M 5L 6M 7L 8M", "6M 7M 8R 10R",
  ])
  expect respond(edit game, "hint")?.text
    == "It's too late for trials. Type route to see your best chance."
  expect respond(edit game, "route")?.text == """
    Your best route is 2L 4L 5M 6R 7M 8M 10M.
    Your legs can manage that, but it's a gamble.
      Proved safe:    2L-4L  6R-7M  7M-8M  8M-10M
      Not proved:     4L-5M  5M-6R
    It's silent in 67% of the ways that the beams could lie.
    """
  expect respond(edit game, "climb 2L 4L 5M 6R 7M 8M 10M") is some(night)
    and night.text.ends_with("in 67% of the ways.\nNo climb had better odds.\nYou took 6 hints.")
}

test "only a hint that suggests a trial counts, and none changes the verdict" {
  lines = ["hint", "try 2L 4L 6L 8L 6L", "hint", "try 8L 10L", "hint", "climb 2L 4L 6L 8L 10L"]
  expect reply_to(lines).text.ends_with("""
    FLAWLESS. A silent climb, and you'd proved every step of it.

    By your notes, your climb was silent in 100% of the ways.
    No climb had better odds.
    You took 2 hints.
    """)
}

test "asking again doesn't count again, even after a trial that's refused" {
  lines = [
    "hint",
    "HINT",
    "try 1L 5L",
    "hint",
    "try 2M 4M 6M 8M 10M",
    "hint 2L",
    "climb 2M 4M 6M 8M 10M",
  ]
  expect reply_to(lines, seed: 2).text.ends_with("""
    By your notes, your climb was silent in 0% of the ways.
    The best route had 21%: 2L 4L 6L 8L 10L
    You took 1 hint.
    """)
}

test "no climb is better than one that ties with the best route" {
  expect reply_to(["hint", "climb 2R 4R 6R 8R 10R 12R 14R"], :manor).text.ends_with("""
    By your notes, your climb was silent in 2% of the ways.
    No climb had better odds.
    You took 1 hint.
    """)
}
