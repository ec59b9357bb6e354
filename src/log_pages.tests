import ./game { Game }

// Gives each order in turn, and returns the reply to the last.
fn Game.play(edit self, lines: [Str]) -> Text {
  var reply = ""
  for line in lines { reply = @respond(line).join("\n") }
  reply
}

test "a page begins empty, and an empty table has none" {
  var game = Game(7)
  expect game.play(["log ben ada"]) == """
    Ada, 6
      Nothing yet.
    Ben, 6
      Nothing yet.
    """
  expect game.play(["log terns"]) == "Nobody sits there."
  expect game.play(["log zed"]) == "There's no child or group called 'zed'. Try 'room'."
}

test "each hour at the bench is entered in order" {
  var game = Game(7)
  _ = game.play(["teach milo borrow", "correct milo gives-up", "quiz milo borrow"])
  expect game.play(["log milo"]) == """
    Milo, 12
      Day 1   borrow     lesson: frowned
      Day 1   borrow     gives-up: cured
      Day 1   borrow     quiz: nearly there
    """
}

test "a child who is called while away misses the hour, unless it's refused" {
  var game = Game(7)
  _ = game.play(["tutor robins nell", "next", "teach hugh ivy add", "teach wrens robins add"])
  _ = game.play(["teach robins add", "quiz plovers times", "correct milo otto from-zero"])
  expect game.play(["teach elsie count", "log hugh"]) == """
    Hugh, 9
      Day 1   subtract   with Nell: right
      Day 2   add        missed the lesson
    """
  expect game.play(["next", "log elsie hugh milo nell"]) == """
    Elsie, 8
      Day 1   subtract   with Nell: right
      Day 2   add        lesson: nodded
      Day 2   subtract   alone: right
    Hugh, 9
      Day 1   subtract   with Nell: right
      Day 2   add        missed the lesson
      Day 2   subtract   away
    Milo, 12
      Day 1   times      alone: right
      Day 2   times      missed the quiz
      Day 2   times      missed the correction
      Day 2   times      away
    Nell, 12
      Day 1   subtract   tutored Elsie, Finn, Greta and Hugh
      Day 2   times      missed the quiz
      Day 2   times      away
    """
}

test "a sum can be left unanswered, or be wrong with a doodle beside it" {
  var game = Game(7)
  expect game.play(["tutor robins nell", "next", "log ben davy"]) == """
    Ben, 6
      Day 1   count      alone: can't begin
    Davy, 7
      Day 1   count      alone: WRONG, doodled
    """
}

test "a tutor is credited with just those who heed her, and works alone if none does" {
  var game = Game(1)
  _ = game.play(["tutor robins greta", "tutor terns cora", "next"])
  expect game.play(["log greta"]) == "Greta, 9\n  Day 1   subtract   tutored Elsie and Finn"
  expect game.play(["log hugh"]).contains("Day 1   subtract   alone: ")
  expect game.play(["log cora"]).contains("Day 1   count      alone: ")
}

test "a long entry wraps under its own start, and a day of two figures keeps the columns" {
  var game = Game(3)
  for _ in 0..9 { _ = game.play(["next"]) }
  _ = game.play(["group wrens robins swifts plovers", "set wrens fractions", "tutor wrens otto"])
  expect game.play(["next", "log otto"]).lines()[10..12] == [
    "  Day 10  fractions  tutored Ada, Ben, Cora, Davy, Elsie, Finn, Greta, Hugh,",
    "                     Ivy, Jonah, Kit, Lena, Milo and Nell",
  ]
}
