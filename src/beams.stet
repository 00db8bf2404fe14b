// How beams may lie under a staircase, and when they creak. The player is told all of this.
//
// A *layout* is a list with a Row for each tread, from the bottom up.
import ./stride { Board, Side, Step }

pub table Beam | letter: Str {
  ash          | "A"
  beech        | "B"
  cedar        | "C"
}

// The beams that one tread's boards rest on.
pub data Row { left: Beam, middle: Beam, right: Beam }

pub fn Row.under(self, side: Side) -> Beam {
  match side {
    :left => @left
    :middle => @middle
    :right => @right
  }
}

fn Row.has(self, beam: Beam) -> Bool { @left == beam or @middle == beam or @right == beam }

// The beams that a staircase is built on. Ash and beech are in both, and cedar is the third.
pub type Frame = two_beams | three_beams

// Each of the frame's beams passes under every tread.
pub fn Frame.allows(self, row: Row) -> Bool {
  // This goes by `under`, as every creak and mark does, so that it can't lose a board's beam.
  claim result == every beam: Beam {
    (any side: Side { row.under(side) == beam }) == (beam is not :cedar or self is :three_beams)
  }

  row.has(:ash) and row.has(:beech) and row.has(:cedar) == (self is :three_beams)
}

// The number of rows that a tread can have, on either frame. Three beams can be put in six orders.
// With two, either can be the odd one out, under any of the three boards.
pub const row_choices = 6

// Returns every way that one tread can lie on this frame.
pub fn Frame.rows(self) -> [Row; row_choices] {
  claim every row: Row { result.has(row) == @allows(row) }

  match self {
    :two_beams => [
      Row { left: :ash, middle: :ash, right: :beech },
      Row { left: :ash, middle: :beech, right: :ash },
      Row { left: :ash, middle: :beech, right: :beech },
      Row { left: :beech, middle: :ash, right: :ash },
      Row { left: :beech, middle: :ash, right: :beech },
      Row { left: :beech, middle: :beech, right: :ash },
    ]
    :three_beams => [
      Row { left: :ash, middle: :beech, right: :cedar },
      Row { left: :ash, middle: :cedar, right: :beech },
      Row { left: :beech, middle: :ash, right: :cedar },
      Row { left: :beech, middle: :cedar, right: :ash },
      Row { left: :cedar, middle: :ash, right: :beech },
      Row { left: :cedar, middle: :beech, right: :ash },
    ]
  }
}

// Stands in for the row of a tread that doesn't exist. No run or climb steps on one.
pub const no_row = Row { left: :ash, middle: :ash, right: :ash }

pub spec fn row_at(layout: [Row], tread: Int) -> Row {
  if 1 <= tread <= layout.size { layout[tread - 1] } else { no_row }
}

pub spec fn beam_at(layout: [Row], board: Board) -> Beam {
  row_at(layout, board.tread).under(board.side)
}

pub spec fn shares_beam(layout: [Row], step: Step) -> Bool {
  beam_at(layout, step.from) == beam_at(layout, step.to)
}

pub spec fn creaks_along(layout: [Row], boards: [Board]) -> Int {
  range_list(1, boards.size)
    .count(i => beam_at(layout, boards[i - 1]) == beam_at(layout, boards[i]))
}

pub spec fn is_silent(layout: [Row], boards: [Board]) -> Bool {
  every i in 1..boards.size { beam_at(layout, boards[i - 1]) != beam_at(layout, boards[i]) }
}

pub spec fn is_layout(layout: [Row], frame: Frame, treads: Int) -> Bool {
  layout.size == treads and every row in layout { frame.allows(row) }
}

// The number of these layouts in which these steps creak this many times.
pub spec fn count_giving(layouts: [List<Row>], steps: [Step], creaks: Int) -> Int {
  layouts.count(layout => steps.count(step => shares_beam(layout, step)) == creaks)
}

pub spec fn count_silent(layouts: [List<Row>], climb: [Board]) -> Int {
  layouts.count(layout => is_silent(layout, climb))
}

// It makes no difference whether creaks are counted along some boards or over their steps.
pub proof fn steps_count_alike(layouts: [List<Row>], boards: [Board], steps: [Step], creaks: Int) {
  require steps.size == max(boards.size - 1, 0)
  require every i, step in steps { step.from == boards[i] and step.to == boards[i + 1] }
  claim count_giving(layouts, steps, 0) == count_silent(layouts, boards)
  claim count_giving(layouts, steps, creaks)
    == layouts.count(layout => creaks_along(layout, boards) == creaks)

  prove every layout in layouts {
    steps.count(step => shares_beam(layout, step)) == creaks_along(layout, boards)
  }
}

// Lists the layouts that begin with the rows in `laid`, and have this many more treads.
pub spec fn layouts_from(laid: [Row], frame: Frame, more: Int) -> [List<Row>] {
  decreases max(more, 0)
  claim every layout in result { goes_on_from(layout, laid, frame, max(more, 0)) }

  if more <= 0 { return [laid] }
  rows = frame.rows()
  layouts_from(laid + [rows[0]], frame, more - 1)
    + layouts_from(laid + [rows[1]], frame, more - 1)
    + layouts_from(laid + [rows[2]], frame, more - 1)
    + layouts_from(laid + [rows[3]], frame, more - 1)
    + layouts_from(laid + [rows[4]], frame, more - 1)
    + layouts_from(laid + [rows[5]], frame, more - 1)
}

// No layout is left out of that list, and none is in it twice.
pub proof fn is_listed_once(layout: [Row], laid: [Row], frame: Frame, more: Int) {
  require more >= 0
  claim layouts_from(laid, frame, more).count(each => each == layout)
    == Int(goes_on_from(layout, laid, frame, more))
  decreases more

  if more > 0 {
    rows = frame.rows()
    prove every row in rows {
      layouts_from(laid + [row], frame, more - 1).count(each => each == layout)
        == Int(goes_on_from(layout, laid, frame, more) and layout[laid.size] == row)
    } by {
      is_listed_once(layout, laid + [row], frame, more - 1)
    }

    count_by_rows(laid, frame, more, each => each == layout)
  }
}

pub spec fn goes_on_from(layout: [Row], laid: [Row], frame: Frame, more: Int) -> Bool {
  laid.is_prefix_of(layout)
    and layout.size == laid.size + more
    and every i in laid.size..layout.size { frame.allows(layout[i]) }
}

pub proof fn count_by_rows(laid: [Row], frame: Frame, more: Int, test: fn(List<Row>) -> Bool) {
  require more > 0
  claim layouts_from(laid, frame, more).count(test)
    == frame.rows().sum(row => layouts_from(laid + [row], frame, more - 1).count(test))
}
