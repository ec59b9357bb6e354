import ./game { Game }
import ./helpers { play }
import ./mind { Mind }
import ./sample_minds { master_of, sure_of }
import ./slate { attempt }

test "a quiz shows each mark and each mistaken slate under its owner's name" {
  right = attempt(master_of(:add), :add(8, 5))
  wrong = attempt(sure_of(:first_finger), :add(8, 5))
  lucky = attempt(sure_of(:ten_fingers), :add(4, 3))
  unlucky = attempt(sure_of(:ten_fingers), :add(8, 5))
  lines = quiz(:add, [
    (:ada, Script { slates: [attempt(Mind(), :add(8, 5))], mark: :not_begun }),
    (:ben, Script { slates: [wrong], mark: :mistaken }),
    (:cora, Script { slates: [right], mark: :shaky }),
    (:davy, Script { slates: [unlucky, lucky], mark: :mistaken }),
  ])
  expect lines.join("\n") == """
    You set three sums in adding, and watch the chalk.
      Ada    not begun (a blank slate)
      Ben    makes mistakes (finished 1, 0 right)
      Cora   shaky (finished 1, 1 right)
      Davy   makes mistakes (finished 2, 1 right)
    +- Ben ------------------+
    | 8 + 5 = 12             |
    | 8 9 10 11 12           |
    +- WRONG: it's 13 -------+
    +- Davy -----------------+ +- Davy -----------------+
    | 8 + 5 = 3              | | 4 + 3 = 7              |
    | 9 10 1 2 3             | | 5 6 7                  |
    +- WRONG: it's 13 -------+ +- right ----------------+
    """
}

test "a quiz's slates show the ones column" {
  slate = attempt(sure_of(:lost_carry), :add_columns(14, 17))
  lines = quiz(:carry, [(:ivy, Script { slates: [slate], mark: :mistaken })])
  expect lines.last_items(2) == ["| 4 + 7 = 11             |", "+- WRONG: it's 31 -------+"]
}

test "a lesson puts each face to its child" {
  faces: List<(Child, Reaction)> = [
    (:ada, :lost),
    (:ben, :nods),
    (:cora, :lost),
    (:finn, :follows),
    (:ivy, :objects),
    (:nell, :bored),
  ]
  expect lesson(:borrow, faces).join("\n") == """
    You spend an hour on borrowing.
      Ben nodded, as always.
      Finn followed eagerly.
      Nell knew it already, and watched the window.
      Ada and Cora looked lost. Something underneath is missing.
      Ivy frowned: "But that's not how I do it."
    """
}

test "a correction says who was cured, and who wasn't" {
  expect correction(:lost_carry, [(:ada, false), (:ben, true), (:cora, true)]).join("\n") == """
    With a heap of beans, you show what happens to someone who never carries the
    ten.
      "Oh!" The penny drops for Ben and Cora.
      "But I don't do that," you hear from Ada.
    """
}

test "home time shows the slate of each child who did an exercise, under their name" (seed: u32) {
  var school = School(seed), seating = Seating()
  seating.appoint(:wrens, :otto)
  for _ in 0..8 {
    present = school.present()
    school.end_day(seating)
    lines = afternoon(school, seating, present)
    for child in Child.all {
      own = lines.filter(line => line.starts_with("  {child.first_name} "))
      expect own.size == if present.has(child) and child != :otto { 1 } else { 0 }
      for line in own {
        slate = school.slate(child) else panic("they did a sum")
        expect line[9..].starts_with(in_one_line(slate))
        expect line.contains("<- WRONG") == slate.is_wrong()
        expect line.contains("(can't begin)") == (slate.working is none)
        expect line.contains("(drew ") == school.doodlers.has(child)
      }
    }
  }
}

test "a child who is too old for the tutor is seen to work alone" {
  var game = Game(1)
  _ = play(edit game, ["tutor robins greta"])
  expect play(edit game, ["next"]).contains("\n  Hugh worked alone.\n")
}

test "an absent child is named in the lesson, and shows no slate" {
  var game = Game(1)
  _ = play(edit game, ["next"])
  absent = Child.all.filter(child => game.school.is_away(child))[0].first_name
  expect play(edit game, ["teach ada {absent} add"]).ends_with("{absent} missed it, being away.")
  expect not play(edit game, ["next"]).contains("\n  {absent} ")
}

test "the morning warns of tomorrow's harvest" (seed: u32) {
  school = School(seed)
  leavers = Child.all.filter(child => school.almanac.is_away(child, 2))
  expect morning(school)[2..].join(" ") == "Tomorrow the barley harvest will take {names(leavers)}."
}

test "the morning and the room name just those who are away" (seed: u32) {
  var game = Game(seed)
  while not game.is_over() {
    news = morning(game.school).join(" ")
    notices = news.split('.').filter(sentence => sentence.contains("Away for"))
    room = play(edit game, ["room"])
    for child in Child.all {
      expect notices.any(notice => notice.contains(child.first_name)) == game.school.is_away(child)
      expect room.contains("{child.first_name} {child.age} (away)") == game.school.is_away(child)
    }

    _ = play(edit game, ["next"])
  }
}
