// A step spans at most three treads, so three rows are enough to tell whether it creaks. That lets
// a layout's creaks be added up a tread at a time.
import ./beams { Row, row_at, shares_beam }
import ./stride { Step, can_reach }

// The rows of one tread and of the two below it.
pub data Window { two_below: Row, one_below: Row, top: Row }

// Says whether a step creaks, if its upper tread is the top of this window.
pub fn Window.creaks(self, step: Step) -> Bool {
  (low, high) = if step.from.tread < step.to.tread {
    (step.from, step.to)
  } else {
    (step.to, step.from)
  }

  low_row = if high.tread - low.tread == 1 { @one_below } else { @two_below }
  low_row.under(low.side) == @top.under(high.side)
}

pub spec fn window_at(layout: [Row], tread: Int) -> Window {
  Window {
    two_below: row_at(layout, tread - 2),
    one_below: row_at(layout, tread - 1),
    top: row_at(layout, tread),
  }
}

pub spec fn creaks_onto(tread: Int, window: Window, steps: [Step]) -> Int {
  steps.count(step => step.upper_tread() == tread and window.creaks(step))
}

pub spec fn creaks_above(layout: [Row], steps: [Step], tread: Int) -> Int {
  steps.count(step => step.upper_tread() > tread and shares_beam(layout, step))
}

// The creaks from a tread upward are those that its window shows, and those from above it.
pub proof fn creaks_split(layout: [Row], steps: [Step], tread: Int) {
  require every step in steps { can_reach(step.from, step.to) }
  claim creaks_above(layout, steps, tread - 1)
    == creaks_above(layout, steps, tread)
      + steps.count(step => step.upper_tread() == tread and window_at(layout, tread).creaks(step))

  if steps.size > 0 { creaks_split(layout, steps[..steps.size - 1], tread) }
}
