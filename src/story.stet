// The sentences that the player reads.
import printf
import ./beams { Frame }
import ./command { Unreadable }
import ./game { House, Night, Origin }
import ./hint { Hint }
import ./notebook { Discoveries, Mark }
import ./review { Outlook, Review }
import ./route { Route }
import ./share { Share }
import ./stride { Board, Misstep, Step, is_climb, max_run_boards }

table beam_names(frame: Frame) -> Str {
  :two_beams   => "two hidden beams, ash and beech"
  :three_beams => "three hidden beams: ash, beech and cedar"
}

table tread_rule(frame: Frame) -> Str {
  :two_beams   => "Both pass under every tread, so two of its boards share one, and one doesn't."
  :three_beams => "All pass under every tread, so no two boards of a tread share one."
}

pub fn opening(house: House, origin: Origin) -> Text {
  source: Text = match origin {
    :dealt(seed) => "seed {seed}"
    :by_hand(_) => "laid by hand"
  }

  """
    THE CREAKY STAIRS ({house.name}, {source})

    You'll be home late tonight, and your parents sleep at the top of the stairs.
    They're out for the afternoon, which gives you time for {house.trials} trials.
    """
}

pub fn rules(house: House) -> Text {
  """
    There are {house.treads} treads, each with a left, a middle and a right board: 1L, 1M, 1R.
    Each board rests on one of {beam_names(house.frame)}.
    {tread_rule(house.frame)}

    Each step leaves one foot on the old board and puts the other on the new one.
    If both boards rest on the same beam, it creaks. You can step one tread, going
    at most one board sideways (3L to 4L or 4M), or two treads straight (3L to 5L).

    A trial is 2 to {max_run_boards} boards. It can start anywhere, go up or down, and double back,
    but you hear only the total of its creaks. Tonight's climb goes only up, from
    tread 1 or 2 to tread {house.treads - 1} or {house.treads}, and one creak gives you away.

      try 2M 4M 5L       walk a trial, and count its creaks
      notes              see every step that your trials prove safe or creaky
      plan 2M 4M ...     check a whole climb against your notes, for free
      route              find the climb with the best odds, by your notes
      hint               be told a good trial to walk next
      climb 2M 4M ...    wait for night, and make your one climb
      help, quit
    """
}

pub fn trial(run: [Board], creaks: Size) -> Text {
  claim if creaks == 0 {
    result.ends_with(". Not a sound.")
  } else {
    result.ends_with(
      ". You hear {creaks.with_commas()} {if creaks == 1 { "creak" } else { "creaks" }}."
    )
  }

  heard: Text = if creaks == 0 {
    "Not a sound"
  } else {
    "You hear {creaks.with_noun("creak", "creaks")}"
  }

  "You tiptoe {board_names(run)}. {heard}."
}

fn board_names(boards: [Board]) -> Text { boards.map(board => "{board}").join(" ") }

const nothing_new = "That settles no new pair yet, but you note it down."

pub fn discoveries(found: Discoveries) -> Text {
  // Each list goes under its own heading.
  claim before step_lines(mark, listed) {
    (mark is :safe and listed == found.safe) or (mark is :creaky and listed == found.creaky)
  }

  // Both lists are shown, and nothing else.
  claim last step_lines(mark: :safe) returned safe_lines
    and last step_lines(mark: :creaky) returned creaky_lines
    and if safe_lines.is_empty() and creaky_lines.is_empty() {
      result == nothing_new
    } else {
      result == (safe_lines + creaky_lines).join("\n")
    }

  lines = step_lines(:safe, found.safe) + step_lines(:creaky, found.creaky)
  if lines.is_empty() { return nothing_new }
  lines.join("\n")
}

const hidden_creak = "At least one of the unproved steps must creak."

pub fn plan(review: Review) -> Text {
  // Each of the review's lists goes under its own heading.
  claim before step_lines(mark, listed) {
    match mark {
      :safe => listed == review.safe
      :creaky => listed == review.creaky
      :unknown => listed == review.unknown
    }
  }

  // Just a gamble is given odds, and they're the review's.
  claim (chance called) == (review.outlook is :gamble(_))
  claim before chance(odds) { review.outlook == :gamble(odds) }

  // The outlook and all three lists are shown, and then only a gamble's odds, or a creak that the
  // lists don't account for.
  claim last step_lines(mark: :safe) returned safe_lines
    and last step_lines(mark: :creaky) returned creaky_lines
    and last step_lines(mark: :unknown) returned other_lines
    and result
      == "Your legs can manage that, {forecast(review.outlook)}.\n"
        + (safe_lines + creaky_lines + other_lines).join("\n")
        + if review.outlook is :hidden_creak {
          "\n{hidden_creak}"
        } else if last chance(_) returned odds_line {
          "\n{odds_line}"
        } else {
          ""
        }

  lines = step_lines(:safe, review.safe)
    + step_lines(:creaky, review.creaky)
    + step_lines(:unknown, review.unknown)
  text = "Your legs can manage that, {forecast(review.outlook)}.\n{lines.join("\n")}"
  match review.outlook {
    :gamble(odds) => "{text}\n{chance(odds)}"
    :hidden_creak => "{text}\n{hidden_creak}"
    :silent | :known_creak => text
  }
}

fn chance(odds: Share) -> Text {
  "It's silent in {odds.percent()} of the ways that the beams could lie."
}

table forecast(outlook: Outlook) -> Str {
  :silent                       => "and it's sure to be silent"
  :gamble(_)                    => "but it's a gamble"
  :known_creak or :hidden_creak => "but it would creak"
}

claim every outlook: Outlook {
  (forecast(outlook) == "and it's sure to be silent") == (outlook is :silent)
    and (forecast(outlook) == "but it's a gamble") == (outlook is :gamble(_))
    and (forecast(outlook) == "but it would creak") == (outlook is :known_creak | :hidden_creak)
}

table heading(mark: Mark) -> Str {
  :safe    => "Proved safe:"
  :creaky  => "Proved creaky:"
  :unknown => "Not proved:"
}

claim every mark: Mark {
  (heading(mark) == "Proved safe:") == (mark is :safe)
    and (heading(mark) == "Proved creaky:") == (mark is :creaky)
}

// As many as fit in 80 columns.
const steps_per_line = 7

fn step_lines(mark: Mark, steps: [Step]) -> List<Text> {
  // The steps are listed in order, under the heading for their mark.
  claim result.size == steps.size.ceil_div(steps_per_line)
  claim every i, line in result {
    line == step_line(
      if i == 0 { heading(mark) } else { "" },
      steps[i * steps_per_line..].first_items(steps_per_line),
    )
  }

  var lines = List<Text>()
  for chunk in steps.chunks(steps_per_line) {
    label = if lines.is_empty() { heading(mark) } else { "" }
    lines.push(step_line(label, chunk))
  }

  lines
}

fn step_line(label: Str, steps: [Step]) -> Text {
  "  {label.pad_end(16)}{steps.map(step => "{step}").join("  ")}"
}

pub fn best_route(boards: [Board]) -> Text { "Your best route is {board_names(boards)}." }

pub fn advice(given: Hint) -> Text {
  match given {
    :trial(run, shares) => "You could try {board_names(run)}.\n{total_lines(shares).join("\n")}"
    :needless => "You need no more trials. Type route to see your climb."
    :too_late => "It's too late for trials. Type route to see your best chance."
  }
}

fn total_lines(shares: [Share]) -> List<Text> {
  var lines = List<Text>()
  for total, odds in shares {
    if odds.part > 0 {
      lines.push("  {total.with_noun("creak", "creaks")}: {odds.percent()}")
    }
  }

  lines
}

pub fn prompt(trials_left: Int) -> Text {
  if trials_left == 0 {
    return "[Your parents are back, so no trials are left. How will you climb?]"
  }

  "[{trials_left.with_noun("trial", "trials")} left]"
}

const quiet_moments: List<Text> = [
  "The wood holds its tongue.",
  "Only the fridge hums.",
  "You ease your weight across.",
  "The hall clock ticks.",
  "Nothing. You remember to breathe.",
  "Headlights slide over the ceiling.",
  "The cat watches, and says nothing.",
  "Soft as dust.",
]

table creak_moment(creaks_so_far: Int) -> Str {
  1    => "CREAK. The snoring stops."
  2    => "CREAK. A lamp clicks on."
  3    => "CREAK. Slippers cross the floor."
  else => "CREAK. It hardly matters now."
}

pub fn climb(night: Night) -> Text {
  proved require is_climb(night.climb, night.stairs.layout.size)

  var lines: List<Text> = [
    "It's ten past two. You shut the front door and take off your shoes.",
    "",
    footfall("hall-{night.climb[0]}", "Upstairs, someone is snoring."),
  ]

  var creaks = 0
  for i, step in stride.steps_along(night.climb) {
    if night.stairs.creaks(step) {
      creaks += 1
      lines.push(footfall("{step}", creak_moment(creaks)))
    } else {
      lines.push(footfall("{step}", quiet_moments[i % quiet_moments.size]))
    }
  }

  arrival = if creaks == 0 {
    "You slip into your room."
  } else {
    "\"And what time do you call this?\""
  }

  lines.push(footfall("{night.climb[night.climb.size - 1]}-landing", arrival))
  lines.join("\n")
}

fn footfall(place: Str, moment: Str) -> Text { "  {place.pad_end(14)}{moment}" }

pub fn verdict(night: Night) -> Text {
  claim result.starts_with("FLAWLESS.") == (night.ending is :flawless)
  claim if night.ending is :lucky(unproved) {
    result.starts_with("UNHEARD. A silent climb, with {unproved.with_commas()} step")
  }

  claim if night.ending is :heard(creaks) {
    result.starts_with("GROUNDED, by {creaks.with_commas()} creak")
      and result.ends_with(board_names(night.stairs.way_up))
  }

  match night.ending {
    :flawless => "FLAWLESS. A silent climb, and you'd proved every step of it."
    :lucky(unproved) =>
      "UNHEARD. A silent climb, with {unproved.with_noun("step", "steps")} left to luck."
    :heard(creaks) => """
      GROUNDED, by {creaks.with_noun("creak", "creaks")}. This climb would have been silent:
        {board_names(night.stairs.way_up)}
      """
  }
}

pub fn lesson(odds: Share, best: Route, hints: Size) -> Text {
  var text = "By your notes, your climb was silent in {odds.percent()} of the ways.\n{comparison(odds, best)}"
  if hints > 0 { text.add("\nYou took {hints.with_noun("hint", "hints")}.") }
  text
}

fn comparison(odds: Share, best: Route) -> Text {
  claim (result == "No climb had better odds.") == (best.odds.part <= odds.part)

  if best.odds.part <= odds.part { return "No climb had better odds." }
  "The best route had {best.odds.percent()}: {board_names(best.climb)}"
}

pub const out_of_trials = "They'd ask what you were doing on the stairs."
pub const farewell = "You decide to stay in tonight."

pub fn misstep(reason: Misstep, treads: Size) -> Text {
  match reason {
    :no_such_board(board) => "There's no board {board}. The top tread is {treads}."
    :out_of_stride(step) =>
      "You can't step {step}. Go one tread and at most one board sideways,\nor two treads straight."
    :run_too_short | :run_too_long => "A trial is 2 to {max_run_boards} boards, as in: try 2M 4M 5L"
    :no_boards => "Name each board of the climb, from the bottom up."
    :goes_down(step) => "A climb only goes up, and {step} goes down."
    :starts_too_high(board) => "You can't reach {board} from the hall. Start on tread 1 or 2."
    :stops_too_low(board) =>
      "You can't reach the landing from {board}. End on tread {treads - 1} or {treads}."
  }
}

pub fn unreadable(reason: Unreadable) -> Text {
  match reason {
    :unknown_command(word) => "{quoted(word)} isn't a command. Type help to see them."
    :not_a_board(word) => "{quoted(word)} isn't a board. Write its tread and L, M or R, as in 3L."
    :extra_words(verb) => "{quoted(verb)} goes on a line by itself."
  }
}

fn quoted(typed: Str) -> Text { "\"{printf.replace_control_chars(typed)}\"" }
