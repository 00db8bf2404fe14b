// Reads a staircase that's laid by hand, such as "ABA,aab,BAB", from the bottom tread up.
import ./beams { Beam, Frame, Row, is_layout }
import ./stride { Side, Tread }

// Why a design can't be used.
pub type Flaw =
  | not_three_letters(Tread)
  | no_such_beam(Tread)
  | missing_beam(Tread)
  | wrong_height(groups: Size)

pub fn parse(text: Str, frame: Frame, treads: Size) -> List<Row> {
  claim if succeeds { is_layout(result, frame, treads) and spells(text, result) }

  // No design that keeps the rules is refused.
  claim every layout: List<Row> {
    if is_layout(layout, frame, treads) and spells(text, layout) { succeeds }
  }

  groups = text.split(',').list()
  var rows = List<Row>()
  for i, group in groups { rows.push(parse_row(group, i + 1, frame)) }

  if rows.size != treads { fail Flaw.wrong_height(rows.size) }
  rows
}

fn parse_row(group: [u8], tread: Tread, frame: Frame) -> Row {
  if group.size != 3 or not group.all(letter => letter.is_letter()) {
    fail Flaw.not_three_letters(tread)
  }

  row = Row {
    left: parse_beam(group[0], tread, frame),
    middle: parse_beam(group[1], tread, frame),
    right: parse_beam(group[2], tread, frame),
  }

  // The notebook relies on every beam passing under every tread, so its marks would be false.
  if not frame.allows(row) { fail Flaw.missing_beam(tread) }
  row
}

fn parse_beam(letter: u8, tread: Tread, frame: Frame) -> Beam {
  match letter {
    'A' | 'a' => :ash
    'B' | 'b' => :beech
    'C' | 'c' if frame is :three_beams => :cedar
    else => fail Flaw.no_such_beam(tread)
  }
}

// The text has a group for each tread, with just a comma between them.
pub spec fn spells(text: [u8], layout: [Row]) -> Bool {
  groups = text.parts(',')
  groups.size == layout.size and every i, row in layout { spells_row(groups[i], row) }
}

// In either case, each board has the letter that the night's drawing gives its beam.
spec fn spells_row(group: [u8], row: Row) -> Bool {
  group.size == 3 and every side: Side {
    row.under(side).letter.bytes == [group[Int(side)].upper_ascii()]
  }
}
