// These tests give the real main a command line, on a simulated machine.
import server/scenarios { run_command }
import ./main

fn with_program(scene: fn()) { scenarios.run(main.main, autostart: false, scene) }

fn expect_wrong_option(arguments: Str, message: Str) {
  with_program(() => {
    expect run_command(arguments, input: "quit\n")
      == scenarios.CommandResult { exit_code: 2, stderr: "creaky-stairs: {message} (see --help)\n" }
  })
}

const cottage_beams = "ABC,BCA,CAB,BAC,ACB,CBA,BCA,ABC,CAB,ACB,BAC"
const townhouse_beams = "ABA,AAB,BAB,ABB,BBA,ABA,BAA,ABB,BAB,AAB,BBA"

const stray_word = "it doesn't take any operands"
const split_beams = "the groups of --beams have just a comma between them, with no spaces"

test "the seed that's shown replays the game" with scenarios {
  with_program(() => {
    input = "try 1L 2L 3L 4L 5L\ntry 2M 4M 6M 8M\ntry 9R 10M 11L\n"
    first = run_command("", input: input)
    seed = first.stdout.lines()[0].trim_suffix(")").words().last() else panic("no title")
    expect run_command("--seed {seed}", input: input) == first
  })
}

test "beams laid by hand change just the title of the opening" with scenarios {
  (house, beams) = each(("cottage", cottage_beams), ("townhouse", townhouse_beams))
  with_program(() => {
    dealt = run_command("--house {house} --seed 7")
    laid = run_command("--beams {beams} --house {house}")
    expect laid.exit_code == 0 and laid.stdout == dealt.stdout.replace("seed 7", "laid by hand")
  })
}

test "a wrong option exits with 2" with scenarios {
  (arguments, message) = each(
    ("--house castle", "--house has to be one of cottage, townhouse, manor"),
    ("--house villa", "--house has to be one of cottage, townhouse, manor"),
    ("--seed -1", "--seed is out of range"),
    ("--seed 18446744073709551616", "--seed is out of range"),
    ("--seed x", "--seed has to be an integer"),
    ("extra", stray_word),
    ("--seed 7 manor", stray_word),
  )
  expect_wrong_option(arguments, message)
}

test "beams that can't be used are a wrong option, and one line says why" with scenarios {
  (arguments, message) = each(
    (
      "--house manor --beams {townhouse_beams}",
      "--beams needs a group for each of the manor's 15 treads, but has 11",
    ),
    (
      "--house townhouse --beams ABA,AAB,BAB,ABB,BBA,ABA,BAA,ABB,BAB,AAB,ABC",
      "group 11 of --beams can only use A and B in the townhouse",
    ),
    (
      "--house townhouse --beams AB,AAAB,BAB,ABB,BBA,ABA,BAA,ABB,BAB,AAB,BBA",
      "group 1 of --beams has to be three letters, with just a comma between groups",
    ),
    (
      "--beams {townhouse_beams}",
      "group 1 of --beams has to use each of A, B and C, since every beam passes under every tread",
    ),
    (
      "--beams ABC,BCA,CAB,ABA,ACB,CBA,BCA,ABC,CAB,ACB,BAC",
      "group 4 of --beams has to use each of A, B and C, since every beam passes under every tread",
    ),
    ("--seed 7 --beams {cottage_beams}", "--beams can't be used with --seed"),
  )
  expect_wrong_option(arguments, message)
}

test "beams with spaces and no quotes get a line that says how to write them" with scenarios {
  arguments = each(
    "--beams ABC, BCA, CAB, BAC, ACB, CBA, BCA, ABC, CAB, ACB, BAC",
    "--beams ABA AAB BAB ABB BBA ABA BAA ABB BAB AAB BBA --house townhouse",
  )
  expect_wrong_option(arguments, split_beams)
}

test "wherever a space splits the beams, the line says how to write them" with scenarios {
  at = each(1..cottage_beams.size)
  arguments = "--beams{each(" ", "=")}{cottage_beams[..at]} {cottage_beams[at..]}"
  expect_wrong_option(arguments, split_beams)
}

test "a stray word anywhere is blamed on the beams just when they're given" with scenarios {
  beams = each("", "--beams {cottage_beams}", "--beams=ABC,")
  var arguments: List<Text> = [each("", "--seed 7"), beams, each("", "--house manor")]
  arguments.insert(each(0..=3), each("BCA", ",", "beams"))
  expect_wrong_option(arguments.join(" "), if beams.is_empty() { stray_word } else { split_beams })
}

test "after two dashes, even --beams is just a stray word" with scenarios {
  expect_wrong_option("-- --beams ABC", stray_word)
  expect_wrong_option("--beams ABC -- BCA", split_beams)
}

test "a stray word doesn't get in the way of --help, which lists no operand" with scenarios {
  with_program(() => {
    help = run_command("--help")
    expect help.exit_code == 0 and help.stdout.starts_with("usage: creaky-stairs [options]\n")
    expect run_command("--beams ABC BCA --help") == help
  })
}
