// These tests run the real main on a simulated machine.
import server/scenarios { becomes_true, run_command, start_command }

fn with_program(scene: fn()) { scenarios.run(main, autostart: false, scene) }

test "each line is answered before the next one is read" with scenarios {
  with_program(() => {
    process = start_command("--seed 7", has_terminal: true)
    expect becomes_true(1s, () => process.terminal_output().contains("[5 trials left]"))
    process.type_text("try 2M 4M\n")
    expect becomes_true(1s, () => process.terminal_output().contains("[4 trials left]"))
    process.type_text("quit\n")
    expect process.wait_for_exit(1s) == 0
  })
}

test "the end of the input is the same as quitting" with scenarios {
  with_program(() => {
    ended = run_command("--house manor --seed 7")
    expect ended.exit_code == 0 and ended.stdout.starts_with("THE CREAKY STAIRS (manor, seed 7)\n")
    expect ended == run_command("--house manor --seed 7", input: "quit\nhelp\n")
  })
}

test "each house tells its own rules, at the start and on asking for help" with scenarios {
  two_beams = """
    Each board rests on one of two hidden beams, ash and beech.
    Both pass under every tread, so two of its boards share one, and one doesn't.
    """
  three_beams = """
    Each board rests on one of three hidden beams: ash, beech and cedar.
    All pass under every tread, so no two boards of a tread share one.
    """
  commands = """
    for free
      route              find the climb with the best odds, by your notes
      hint               be told a good trial to walk next
      climb
    """
  (house, treads, beams, trials) = each(
    ("cottage", 11, three_beams, 5),
    ("townhouse", 11, two_beams, 6),
    ("manor", 15, two_beams, 8),
  )
  with_program(() => {
    output = run_command("--house {house}", input: "help\n").stdout
    expect output.contains("time for {trials} trials.")

    (start, some(help)) = output.cut_text("[{trials} trials left]") else panic("no prompt")
    for rules in [start, help] {
      expect rules.contains("There are {treads} treads") and rules.contains(beams)
      expect rules.contains("tread 1 or 2 to tread {treads - 1} or {treads},")
      expect rules.contains(commands)
    }
  })
}

test "no line is answered after the climb, whether it's heard or not" with scenarios {
  climb = each("climb 2M 4M 6M 8M 10M", "climb 1L 3L 5L 7L 9L 11L")
  with_program(() => {
    lines = "climb 1L\n{climb}\n"
    once = run_command("--seed 7", input: lines)
    expect once.exit_code == 0 and once.stdout.count("The beam under each board") == 1
    expect run_command("--seed 7", input: "{lines}try 1L 2L\nclimb 2L 4L 6L 8L 10L\n") == once
  })
}

test "the prompt counts the trials down, and a blank or refused line repeats it" with scenarios {
  with_program(() => {
    output = run_command("--seed 7", input: "\ntry 1L\n" + "try 1L 2L\n".repeat(5)).stdout
    expect output.lines().filter(line => line.starts_with("[")) == [
      "[5 trials left]",
      "[5 trials left]",
      "[5 trials left]",
      "[4 trials left]",
      "[3 trials left]",
      "[2 trials left]",
      "[1 trial left]",
      "[Your parents are back, so no trials are left. How will you climb?]",
    ]
  })
}

// A transcript has a command after "$ ", and then all that's printed, with each line that's typed
// after "> ". A line of "..." stands for the opening, from its title to the first prompt.
fn expect_transcript(transcript: Str) {
  lines = transcript.lines()
  arguments = lines[0].strip_prefix("$ tmp/main ") else panic("no command")
  var input = "", shown = ""
  for line in lines[1..] {
    match line.strip_prefix(">") {
      some(typed) => input.add("{typed.trim_prefix(" ")}\n")
      none => shown.add("{line}\n")
    }
  }

  // The last line is answered whether or not it has a newline.
  sent = each(input[..], input.trim_suffix("\n"))
  with_program(() => {
    result = run_command(arguments, input: sent)
    expect result.exit_code == 0
    if shown.cut_text("\n...\n") is (title, some(replies)) {
      expect result.stdout.starts_with("{title}\n")
      expect result.stdout.cut_text("  help, quit\n\n").1 == replies
    } else {
      expect result.stdout == shown
    }
  })
}

const transcripts = embed "transcripts/"

fn replay(name: Str) {
  (_, bytes) = transcripts.first_where(file => file.0 == name) else panic("no such transcript")
  expect_transcript(bytes.utf8_lossy())
}

const readme: [u8] = embed "../README.md"

test "the game in README.md runs as it's shown" with scenarios {
  page = readme.utf8_lossy()
  (_, some(rest)) = page.cut_text("```text\n") else panic("no game")
  expect_transcript(rest.cut_text("```").0)
}

test "a game on beams laid by hand is in the cottage by default" with scenarios {
  replay("default_house.txt")
}

test "a staircase where every straight step creaks can be climbed flawlessly" with scenarios {
  replay("zigzag.txt")
}

test "whoever is grounded is shown the silent climb with the fewest boards" with scenarios {
  replay("shortest_way_up.txt")
}

test "the beams may be in either case, and come before the house" with scenarios {
  replay("either_case.txt")
}

test "a hint and a route can be pasted with their full stops" with scenarios {
  replay("full_stops.txt")
}

test "steps can be planned, tried and climbed as they're printed" with scenarios {
  replay("printed_steps.txt")
}

test "chains of any length can meet, and a trial's boards are counted after that" with scenarios {
  replay("chains.txt")
}

test "a game can be played by first letters, except for the climb" with scenarios {
  replay("short_commands.txt")
}

test "a trial after the last is refused, and the afternoon goes on" with scenarios {
  replay("out_of_trials.txt")
}

test "each climb that's refused says why, and only one is played" with scenarios {
  replay("refused_climbs.txt")
}

test "the largest seed deals a manor, whose longest climb is played to the top" with scenarios {
  replay("longest_climb.txt")
}
