// school [--seed N]
//
// Reads the player's orders a line at a time, and prints whole lines in reply.
import cli
import io
import printf
import ./game { Game }

// The One Room School: teach fifteen children with one pair of hands.
data Options {
  seed: Int?,  // the same seed and the same orders give the same year
}

Options is cli.Cli { seed as "--seed N" }

// A reply can quote what was typed, so it's made safe for the terminal.
fn show(lines: [Text]) {
  for line in lines { Console.print(printf.replace_control_chars(line)) }
}

fn play(seed: Int) {
  var game = Game(seed), input = io.stdin()
  show(game.opening())
  while not game.is_over() {
    show(["", game.prompt()])
    line = input.read_line() else return
    show(game.respond(line.utf8_lossy()))
  }
}

fn main() -> u8 {
  options = cli.read<Options>("school") catch e { return cli.report(e) }
  play(options.seed else Random.below(1_000_000)) catch e { return io.report(1, "school: {e}") }
  0
}
