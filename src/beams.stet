// How beams may lie under a staircase, and when they creak. The player is told all of this.
//
// A *layout* is a list with a Row for each tread, from the bottom up.
import ./stride { Board, Side, Step }

pub table Beam | letter: Str {
  ash          | "A"
  beech        | "B"
  cedar        | "C"
}

// The beams that one tread's boards rest on.
pub data Row { left: Beam, middle: Beam, right: Beam }

pub fn Row.under(self, side: Side) -> Beam {
  match side {
    :left => @left
    :middle => @middle
    :right => @right
  }
}

fn Row.has(self, beam: Beam) -> Bool { @left == beam or @middle == beam or @right == beam }

// The beams that a staircase is built on. Ash and beech are in both, and cedar is the third.
pub type Frame = two_beams | three_beams

// Each of the frame's beams passes under every tread.
pub fn Frame.allows(self, row: Row) -> Bool {
  // This goes by `under`, as every creak and mark does, so that it can't lose a board's beam.
  claim result == every beam: Beam {
    (any side: Side { row.under(side) == beam }) == (beam is not :cedar or self is :three_beams)
  }

  row.has(:ash) and row.has(:beech) and row.has(:cedar) == (self is :three_beams)
}

// Returns every way that one tread can lie on this frame.
pub fn Frame.rows(self) -> [Row; 6] {
  claim every row: Row { result.has(row) == @allows(row) }

  match self {
    :two_beams => [
      Row { left: :ash, middle: :ash, right: :beech },
      Row { left: :ash, middle: :beech, right: :ash },
      Row { left: :ash, middle: :beech, right: :beech },
      Row { left: :beech, middle: :ash, right: :ash },
      Row { left: :beech, middle: :ash, right: :beech },
      Row { left: :beech, middle: :beech, right: :ash },
    ]
    :three_beams => [
      Row { left: :ash, middle: :beech, right: :cedar },
      Row { left: :ash, middle: :cedar, right: :beech },
      Row { left: :beech, middle: :ash, right: :cedar },
      Row { left: :beech, middle: :cedar, right: :ash },
      Row { left: :cedar, middle: :ash, right: :beech },
      Row { left: :cedar, middle: :beech, right: :ash },
    ]
  }
}

// Stands in for the row of a tread that doesn't exist. No run or climb steps on one.
pub const no_row = Row { left: :ash, middle: :ash, right: :ash }

pub spec fn row_at(layout: [Row], tread: Int) -> Row {
  if 1 <= tread <= layout.size { layout[tread - 1] } else { no_row }
}

pub spec fn beam_at(layout: [Row], board: Board) -> Beam {
  row_at(layout, board.tread).under(board.side)
}

pub spec fn shares_beam(layout: [Row], step: Step) -> Bool {
  beam_at(layout, step.from) == beam_at(layout, step.to)
}

pub spec fn creaks_along(layout: [Row], boards: [Board]) -> Int {
  range_list(1, boards.size)
    .count(i => beam_at(layout, boards[i - 1]) == beam_at(layout, boards[i]))
}

pub spec fn is_silent(layout: [Row], boards: [Board]) -> Bool {
  every i in 1..boards.size { beam_at(layout, boards[i - 1]) != beam_at(layout, boards[i]) }
}

pub spec fn is_layout(layout: [Row], frame: Frame, treads: Int) -> Bool {
  layout.size == treads and every row in layout { frame.allows(row) }
}
