// Reads a line that the player has typed.
import ./stride { Board }

pub type Command =
  | run(List<Board>)
  | plan(List<Board>)
  | climb(List<Board>)
  | notes
  | route
  | hint
  | help
  | quit

pub type Unreadable = unknown_command(Text) | not_a_board(Text) | extra_words(Text)

const separators = ascii_set(" \t\r,-")

// A chain has just one hyphen between its boards. Spacing is only spaces, tabs and commas.
type Gap = one_hyphen | spacing | other

data Word { gap_before: Gap, text: Str }

// Returns none for a line with no words.
pub fn parse(line: Str) -> Command? {
  words = split_words(line)
  verb = try words.first()?.text
  rest = words[1..]
  match verb.lower_ascii() {
    "try" | "t" => :run(parse_boards(rest))
    "plan" | "p" => :plan(parse_boards(rest))
    "climb" => :climb(parse_boards(rest))  // It can't be undone, so it has no short form.
    "notes" | "n" => alone(:notes, words)
    "route" | "r" => alone(:route, words)
    "hint" => alone(:hint, words)
    "help" | "h" | "?" => alone(:help, words)
    "quit" | "q" => alone(:quit, words)
    else => fail Unreadable.unknown_command(verb)
  }
}

fn split_words(line: Str) -> List<Word> {
  var words = List<Word>(), rest = line
  loop {
    decreases rest.size

    trimmed = rest.trim_start_chars(separators)
    (text, _) = trimmed.cut_in(separators)
    if text.is_empty() { return words }
    words.push(Word { gap_before: parse_gap(rest.bytes[..rest.size - trimmed.size]), text })
    rest = trimmed[text.size..]
  }
}

fn parse_gap(gap: [u8]) -> Gap {
  if gap == "-" { return :one_hyphen }
  if gap.all(byte => byte is ' ' | '\t' | ',') { :spacing } else { :other }
}

// Where a chain starts on the board that the one before it ended on, that board counts once. So the
// steps "2L-4L  4L-6L" are read as 2L 4L 6L.
fn parse_boards(words: [Word]) -> List<Board> {
  var boards = List<Board>()
  for i, word in words {
    board = parse_board(word.text, is_last: i == words.size - 1)
    is_shared = chains_meet(words, i) and boards.last() == board
    if not is_shared { boards.push(board) }
  }

  boards
}

// Whether a chain starts at this word, and another ends just before it.
fn chains_meet(words: [Word], at: Size) -> Bool {
  2 <= at < words.size - 1
    and words[at - 1].gap_before is :one_hyphen
    and words[at].gap_before is :spacing
    and words[at + 1].gap_before is :one_hyphen
}

// The last board may have a full stop, as it does in a route or a hint.
fn parse_board(word: Str, is_last: Bool) -> Board {
  name = if is_last { word.trim_suffix(".") } else { word }
  Board.parse(name) else fail Unreadable.not_a_board(word)
}

fn alone(take command: Command, words: [Word]) -> Command {
  if words.size > 1 { fail Unreadable.extra_words(words[0].text) }
  command
}
