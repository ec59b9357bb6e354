// Helpers for the tests of any module.
import random { Rng }
import ./game { Game }

// Gives each order in turn, and returns the reply to the last.
pub fn play(edit game: Game, lines: [Str]) -> Text {
  var reply = ""
  for line in lines { reply = game.respond(line).join("\n") }
  reply
}

pub fn pick<T: Copy>(items: [T], edit rng: Rng) -> T { items[rng.below(items.size)] }
