import ./game { Game }

// Gives each order in turn, and returns the reply to the last.
fn Game.play(edit self, lines: [Str]) -> Text {
  var reply = ""
  for line in lines { reply = @respond(line).join("\n") }
  reply
}

test "a page begins empty, and an empty table has none" {
  var game = Game(7)
  expect game.play(["log ben ada"]) == """
    Ada, 6
      Nothing yet.
    Ben, 6
      Nothing yet.
    """
  expect game.play(["log terns"]) == "Nobody sits there."
  expect game.play(["log zed"]) == "There's no child or group called 'zed'. Try 'room'."
}

test "each hour at the bench is entered in order" {
  var game = Game(7)
  _ = game.play(["teach milo borrow", "correct milo gives-up", "quiz milo borrow"])
  expect game.play(["log milo"]) == """
    Milo, 12
      Day 1   borrow     lesson: frowned
      Day 1   borrow     gives-up: cured
      Day 1   borrow     quiz: nearly there
    """
}

test "a child who is called while away misses the hour, unless it's refused" {
  var game = Game(7)
  expect not game.play(["next", "teach hugh ivy add", "log hugh"]).contains("missed")
  expect game.play(["teach robins add", "log hugh"])
    .ends_with("Day 2   add        missed the lesson")
}
