// The loop that reads and prints lines. Only this module and options.stet use ports.
must not panic

import cli
import io
import ./game { Game, House, Origin }
import ./options { Options, program }
import ./secrecy  // Nothing calls it, but this has it proved with the program.
import ./session
import ./staircase { Staircase }
import ./story

// There's one staircase and one climb. Once that has uncovered the beams, no line is answered.
claim never uses Staircase.build except [Game.new]
claim never uses Staircase.lay except [Game.new]
claim before Game.new(_, _) { not Game.new called }
claim before Game.climb(_, _) { not Game.climb returned _ }
claim before session.respond(_, _) { not Game.climb returned _ }

fn play(house: House, origin: Origin) {
  proved require origin.fits(house)

  // The game is the one that the title names, and that the rules describe.
  claim before Game.new(built, built_from) { built == house and built_from == origin }
  claim before story.opening(named, shown) { named == house and shown == origin }
  claim before story.rules(described) { described == house }

  // Each line that's read is answered once, as it was typed.
  claim before io.Reader.read_line(_, _) {
    io.Reader.read_line.calls.size == session.respond.calls.size
  }

  claim before session.respond(_, typed) {
    last io.Reader.read_line(_, _) returned some(line)
      and typed == line.utf8_lossy()
      and io.Reader.read_line.calls.size == session.respond.calls.size + 1
  }

  // The afternoon goes on until a reply ends it or the input runs out, and each reply is printed.
  claim if succeeds {
    (last session.respond(_, _) returned some(reply) and reply.ends_game)
      or io.Reader.read_line returned none
  }

  claim after session.respond(_, _) returned some(reply) { Console.print(reply.text) called }

  // Nothing is printed but the opening, the prompts, the replies and the farewell.
  claim before Console.print(text) {
    (last story.opening(_, _) returned opening
        and last story.rules(_) returned rules
        and text == "{opening}\n\n{rules}")
      or (last story.prompt(_) returned prompt and text == "\n{prompt}")
      or (last session.respond(_, _) returned some(reply) and text == reply.text)
      or text == story.farewell
  }

  claim before story.prompt(shown) { last Game.trials_left(_) returned left and shown == left }
  claim never uses Stdout except [Console.print]
  claim never uses Stderr
  claim never uses Log

  var game = Game(house, origin), input = io.stdin()
  Console.print("{story.opening(house, origin)}\n\n{story.rules(house)}")
  loop {
    invariant not Game.climb returned _  // It's still the afternoon.
    invariant io.Reader.read_line.calls.size == session.respond.calls.size

    Console.print("\n{story.prompt(game.trials_left())}")
    line = input.read_line() else {
      Console.print(story.farewell)
      return
    }

    reply = session.respond(edit game, line.utf8_lossy()) else continue
    Console.print(reply.text)
    if reply.ends_game { return }
  }
}

fn main() -> u8 {
  // The game is played on the staircase that the options ask for.
  claim before play(house, played) {
    last cli.read<Options> returned given
      and last Options.origin(asked) returned chosen
      and asked == given
      and house == asked.house
      and played == chosen
  }

  (house, origin) = options.read() catch e { return cli.report(e) }
  play(house, origin) catch e {
    io.print_error("{program}: {e.unquoted()}")
    return 2
  }

  0
}
