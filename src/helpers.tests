// Helpers for the tests of any module.
import random { Rng }
import ./game { Game }
import ./roster { Child }
import ./seating { Group }
import ./skills { Flaw, Skill }

// Gives each order in turn, and returns the reply to the last.
pub fn play(edit game: Game, lines: [Str]) -> Text {
  var reply = ""
  for line in lines { reply = game.respond(line).join("\n") }
  reply
}

pub fn pick<T: Copy>(items: [T], edit rng: Rng) -> T { items[rng.below(items.size)] }

// The choices in one day's orders, for a test to generate.
pub data DayPlan {
  child: Child,
  tutor: Child,
  group: Group,
  lesson: Skill,
  quiz: Skill,
  exercise: Skill,
  flaw: Flaw,
}
