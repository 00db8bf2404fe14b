// Draws the staircase, with the landing at the top.
import ./deduction { Trial }
import ./game { Night }
import ./notebook { Notebook }
import ./stride { Board, Side, Step }

// Wide enough for a mark and a board, as in "+12M".
const slot_width = 4

pub fn notes(notebook: Notebook) -> Text {
  var lines: List<Text> = [
    "Steps up from each board:   + safe   x creaks   . not proved",
    "",
    "   ~ landing ~",
  ]
  for tread in reverse 1..=notebook.treads {
    cells = Side.all.map(side => cell(notebook, Board { tread, side }))
    lines.push(cells.join(" |").trim_end())
  }

  lines.push("   ~ hall ~")
  if not notebook.trials.is_empty() { lines.push("") }
  for i, trial in notebook.trials { lines.push("Trial {i + 1}: {trial_summary(trial)}") }

  lines.join("\n")
}

fn cell(notebook: Notebook, board: Board) -> Text {
  slots = board.steps_up(notebook.treads).map(step => slot(notebook, step).pad_end(slot_width))
  most_steps = if board.side is :middle { 4 } else { 3 }
  name = "[{board}]".pad_start(6)
  "{name} {slots.join(" ").pad_end(most_steps * (slot_width + 1) - 1)}"
}

fn slot(notebook: Notebook, step: Step) -> Text {
  proved require notebook.covers(step)
  claim (result == "+{step.to}") == (notebook.proved_mark(step) is :safe)
  claim (result == "x{step.to}") == (notebook.proved_mark(step) is :creaky)
  claim (result == ".") == (notebook.proved_mark(step) is :unknown)

  match notebook.mark(step) {
    :safe => "+{step.to}"
    :creaky => "x{step.to}"
    :unknown => "."
  }
}

fn trial_summary(trial: Trial) -> Text {
  onward = trial.steps.map(step => "{step.to}").join(" ")
  "{trial.steps[0].from} {onward}, {trial.creaks.with_noun("creak", "creaks")}"
}

pub fn beams(night: Night) -> Text {
  var lines: List<Text> = [
    "The beam under each board, by its initial, with your climb in brackets:",
    "",
    "       L  M  R",
  ]
  for tread in reverse 1..=night.stairs.layout.size {
    cells = Side.all.map(side => {
      board = Board { tread, side }
      letter = night.stairs.beam_under(board).letter
      if night.climb.has(board) { "[{letter}]" } else { " {letter} " }
    })

    number = "{tread}".pad_start(4)
    lines.push("{number}  {cells.join("").trim_end()}")
  }

  lines.join("\n")
}
