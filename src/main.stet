// The command line, and the loop that reads and prints lines.
import cli
import io
import terminal
import ./game { Allowance, usual_allowance }
import ./pictures { Ink }
import ./session { Session }

type When = auto | always | off

// The comments in `Options` are printed by `--help`. The range that they give is `Allowance`'s.

// Someone at this supper is dead and doesn't know it. Find out who.
data Options {
  supper: Int?,  // play the supper with this number, and not one at random
  color: When = :auto,  // when to draw in color
  questions: Allowance = usual_allowance,  // how many questions you may ask, from 3 to 9
}

Options is cli.Cli {
  supper as "--supper NUMBER", color as "--color", questions as "--questions N"
}

// A supper that's chosen at random has a number short enough to tell to a friend.
const random_suppers = 1_000_000

fn choose_ink(color: When) -> Ink {
  match color {
    :always => :colored
    :off => :plain
    :auto => if terminal.palette(:output) is :plain | :no_color { :plain } else { :colored }
  }
}

fn show(lines: [Text]) {
  for line in lines { Console.print(line.trim_end()) }
}

fn play(seed: Int, ink: Ink, questions: Allowance) {
  var session = Session.new(seed, ink, questions), input = io.stdin()
  show(session.opening())
  while session.phase != :over {
    line = input.read_line() else return
    show(session.respond(line.utf8_lossy()))
  }
}

fn main() -> u8 {
  options = cli.read<Options>("coldest-hand") catch e { return cli.report(e) }
  seed = options.supper else Random.below(random_suppers)
  play(seed, choose_ink(options.color), options.questions) catch e {
    return io.report(1, "coldest-hand: {e}")
  }

  0
}
