// school [--seed N | --resume]
//
// Reads the player's orders a line at a time, and prints whole lines in reply.
import cli
import io
import printf
import ./game { Game }
import ./messages { welcome, welcome_back }
import ./saving

// The One Room School: teach fifteen children with one pair of hands.
data Options {
  seed: Int?,    // the same seed and the same orders give the same year
  resume: Bool,  // take up the year that's kept in school.save
} where not resume or seed is none, "--resume can't be used with --seed"

Options is cli.Cli { seed as "--seed N" }

// A reply can quote what was typed, so it's made safe for the terminal.
fn show(lines: [Text]) {
  for line in lines { Console.print(printf.replace_control_chars(line)) }
}

fn play(take game: Game, greeting: Str) {
  var input = io.stdin()
  show(game.opening(greeting))
  while not game.is_over() {
    show(["", game.prompt()])
    line = input.read_line() else return
    show(game.respond(line.utf8_lossy()))
  }
}

fn start(options: Options) {
  if options.resume {
    play(saving.resume(), welcome_back)
  } else {
    play(Game(options.seed else Random.below(1_000_000)), welcome)
  }
}

fn main() -> u8 {
  options = cli.read<Options>("school") catch e { return cli.report(e) }
  start(options) catch e { return io.report(1, "school: {e}") }
  0
}
