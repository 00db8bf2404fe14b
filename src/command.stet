// Reads a line that the player has typed.
import ./stride { Board }

pub type Command =
  | run(List<Board>)
  | plan(List<Board>)
  | climb(List<Board>)
  | notes
  | route
  | hint
  | help
  | quit

pub type Unreadable = unknown_command(Text) | not_a_board(Text) | extra_words(Text)

const separators = ascii_set(" \t\r,-")

// Returns none for a line with no words.
pub fn parse(line: Str) -> Command? {
  words = line.split_in(separators).filter(word => not word.is_empty())
  verb = try words.first()
  rest = words[1..]
  match verb.lower_ascii() {
    "try" | "t" => :run(parse_boards(rest))
    "plan" | "p" => :plan(parse_boards(rest))
    "climb" => :climb(parse_boards(rest))  // It can't be undone, so it has no short form.
    "notes" | "n" => alone(:notes, words)
    "route" | "r" => alone(:route, words)
    "hint" => alone(:hint, words)
    "help" | "h" | "?" => alone(:help, words)
    "quit" | "q" => alone(:quit, words)
    else => fail Unreadable.unknown_command(verb)
  }
}

fn parse_boards(words: [Str]) -> List<Board> {
  List.filled_by(words.size, i => parse_board(words[i], is_last: i == words.size - 1))
}

// The last board may have a full stop, as it does in a route or a hint.
fn parse_board(word: Str, is_last: Bool) -> Board {
  name = if is_last { word.trim_suffix(".") } else { word }
  Board.parse(name) else fail Unreadable.not_a_board(word)
}

fn alone(take command: Command, words: [Str]) -> Command {
  if words.size > 1 { fail Unreadable.extra_words(words[0]) }
  command
}
