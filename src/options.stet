// The command line, and what's said when it's wrong.
import cli
import system
import ./beams { Frame }
import ./design { Flaw }
import ./game { House, Origin }

pub const program = "creaky-stairs"

// A seed that's picked for the player is short, so that it's easy to pass on.
const random_seeds = 1_000_000

// Study a creaky staircase by day, and climb it silently at night.
pub data Options {
  house: House = :cottage,  // where you live, from easiest to hardest
  seed: u64?,               // the same seed and house give the same staircase
  // lay the beams by hand: three letters for each tread, from 1 up, as in ABC,BCA,...
  beams: Text?,
}

pub Options is cli.Cli { house as "--house", beams as "--beams GROUPS" }

// What can be wrong with the options, apart from what cli explains itself.
type Mistake = beams_with_seed | split_beams | flawed_beams(Flaw, House)

// Returns the house and the staircase that the command line asks for.
pub fn read() -> (House, Origin) {
  options = cli.read<Options>(program) catch wrong {
    // The shell splits a value at its spaces, so a stray word is likely to be part of --beams.
    if wrong.reason is :no_operands and is_beams_given() { fail Mistake.split_beams.error() }
    fail wrong
  }

  origin = options.origin() catch mistake { fail mistake.error() }
  (options.house, origin)
}

pub fn Options.origin(self) -> Origin {
  claim if succeeds { result.fits(@house) }
  claim if @beams is some(text) {
    succeeds == (@seed is none and design.parse(text, @house.frame, @house.treads) returns _)
      and if succeeds { result is :by_hand(layout) and design.spells(text, layout) }
  } else {
    succeeds and result is :dealt(seed) and (@seed is none or @seed == seed)
  }

  text = @beams else return :dealt(@seed else u64(Random.below(random_seeds)))
  if @seed is not none { fail Mistake.beams_with_seed }
  layout = design.parse(text, @house.frame, @house.treads) catch flaw {
    fail Mistake.flawed_beams(flaw, @house)
  }

  :by_hand(layout)
}

// This reads the arguments, since there are no Options once a stray word has been refused.
fn is_beams_given() -> Bool {
  for argument in Env.args() {
    if argument == "--" { break }  // Only operands follow.
    if argument == "--beams" or argument.starts_with("--beams=") { return true }
  }

  false
}

fn Mistake.error(self) -> cli.Error {
  message: Text = match self {
    :beams_with_seed => "--beams can't be used with --seed"
    :split_beams => "the groups of --beams have just a comma between them, with no spaces"
    :flawed_beams(flaw, house) => flaw_message(flaw, house)
  }

  cli.invalid(program, system.unquoted_line(message))
}

table initials(frame: Frame) -> Str {
  :two_beams   => "A and B"
  :three_beams => "A, B and C"
}

fn flaw_message(flaw: Flaw, house: House) -> Text {
  letters = initials(house.frame)
  match flaw {
    :not_three_letters(tread) =>
      "group {tread} of --beams has to be three letters, with just a comma between groups"
    :no_such_beam(tread) => "group {tread} of --beams can only use {letters} in the {house.name}"
    :missing_beam(tread) => "group {tread} of --beams has to use each of {letters}, since every beam passes under every tread"
    :wrong_height(groups) =>
      "--beams needs a group for each of the {house.name}'s {house.treads} treads, but has {groups}"
  }
}
