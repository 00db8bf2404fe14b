// Judges a plan by the notebook. story.stet puts the review into words.
import ./beams { count_giving }
import ./notebook { Notebook, silent_ways_are_counted }
import ./share { Share }
import ./stride { Step }

// What the trials prove about a plan as a whole.
pub type Outlook =
  | silent
  | gamble(odds: Share)
  | known_creak   // one of its steps is proved creaky
  | hidden_creak  // it would creak, though no one step is to blame

pub type Review {
  pub readonly safe: List<Step>,
  pub readonly creaky: List<Step>,
  pub readonly unknown: List<Step>,
  pub readonly outlook: Outlook,
}

pub fn Review.new(notebook: Notebook, steps: [Step]) -> Review {
  proved require every step in steps { notebook.covers(step) }

  // Each list has just the plan's steps that have its mark.
  claim result.safe == steps.filter(step => notebook.proved_mark(step) is :safe)
  claim result.creaky == steps.filter(step => notebook.proved_mark(step) is :creaky)
  claim result.unknown == steps.filter(step => notebook.proved_mark(step) is :unknown)

  // The plan is judged as a whole, by every layout that fits the trials.
  spec can_creak = notebook.could_creak(steps)
  spec must_creak = can_creak and not notebook.could_be_silent(steps)
  spec has_creaky_step = any step in steps { notebook.proved_mark(step) is :creaky }
  claim (result.outlook is :silent) == not can_creak
  claim (result.outlook is :gamble(_)) == (can_creak and not must_creak)
  claim (result.outlook is :known_creak) == (must_creak and has_creaky_step)
  claim (result.outlook is :hidden_creak) == (must_creak and not has_creaky_step)

  // A gamble's odds are an exact count of the ways.
  claim if result.outlook is :gamble(odds) {
    odds.part == count_giving(notebook.ways(), steps, 0) and odds.whole == notebook.ways().size
  }

  Review {
    safe: steps.filter(step => notebook.mark(step) is :safe),
    creaky: steps.filter(step => notebook.mark(step) is :creaky),
    unknown: steps.filter(step => notebook.mark(step) is :unknown),
    outlook: judge(notebook, steps),
  }
}

// The ways are only counted if the steps' own marks leave the plan in doubt.
fn judge(notebook: Notebook, steps: [Step]) -> Outlook {
  proved require every step in steps { notebook.covers(step) }
  claim (result is :silent) == every step in steps { notebook.proved_mark(step) is :safe }

  if steps.all(step => notebook.mark(step) is :safe) { return :silent }
  if steps.any(step => notebook.mark(step) is :creaky) { return :known_creak }

  proof silent_ways_are_counted(notebook, steps)
  odds = notebook.trellis().odds(steps)
  if odds.part > 0 { :gamble(odds) } else { :hidden_creak }
}
