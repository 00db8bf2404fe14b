// By day the player hears only the totals. The game never calls these functions. Each plays two
// games side by side, and is proved to return true.
import ./beams { Row }
import ./command { Command }
import ./game { Game, House, Origin }
import ./session
import ./story
import ./stride { is_climb, is_run }

// The two games differ in nothing but their staircases.
spec fn look_alike(one: Game, other: Game) -> Bool {
  one.house == other.house and identical(one.notebook, other.notebook)
}

// A trial may tell two staircases apart if their totals differ, and the climb uncovers them.
spec fn may_tell_apart(order: Command?, one: Game, other: Game) -> Bool {
  match order {
    some(:run(run)) => one.trials_left() > 0
      and is_run(run, one.house.treads)
      and one.real_creaks(run) != other.real_creaks(run)
    some(:climb(climb)) => is_climb(climb, one.house.treads)
    else => false
  }
}

// The opening says nothing of beams that were laid by hand.
pub fn open_alike(house: House, layout: [Row], other: [Row]) -> Bool {
  claim result

  story.opening(house, :by_hand(layout)) == story.opening(house, :by_hand(other))
}

pub fn start_alike(house: House, origin: Origin, other_origin: Origin) -> ProofOnly<Bool> {
  proved require origin.fits(house) and other_origin.fits(house)
  claim result

  one = Game(house, origin)
  other = Game(house, other_origin)
  proof_only(look_alike(one, other))
}

// Any other line gets the same reply in both games, even if it's refused. They still look alike
// afterward, so the same goes for the next line.
pub fn stay_alike(edit one: Game, edit other: Game, line: Str) -> ProofOnly<Bool> fails nothing {
  claim result

  proof {
    unfold session.respond
    unfold Game.try_run
    unfold Game.take_hint
    unfold Game.climb
  }

  order: Command? = command.parse(line) catch _ { none }
  spec must_agree = look_alike(one, other) and not may_tell_apart(order, one, other)
  reply = session.respond(edit one, line)
  other_reply = session.respond(edit other, line)

  // Both notebooks gain the same trial, or neither gains one.
  prove if must_agree { one.notebook.trials.size == other.notebook.trials.size }
  prove if must_agree { look_alike(one, other) }
  proof_only(if must_agree { reply == other_reply and look_alike(one, other) })
}
