import ./game { Game }
import ./helpers { play }

test "the register shows only what a quiz has found" {
  var school = School(1)
  expect register(school, Seating())[15]
    == "Otto  13   .   .   .   .   .   .   .   .   .   .      10  Plovers"
  _ = school.quiz([:otto], :subtract)
  expect register(school, Seating())[15]
    == "Otto  13   #   .   #   .   .   .   .   .   .   .      10  Plovers"
}

test "a group says who won't heed its tutor" {
  var seating = Seating()
  seating.appoint(:plovers, :nell)
  expect describe_group(:plovers, School(1), seating, Logbook()) == [
    "Plovers: times, tutored by Nell",
    "  Milo 12, Nell 12, Otto 13",
    "  Milo and Otto won't heed Nell. A pupil must be younger, and not a tutor.",
  ]
}

test "a crowded table keeps each child with their age" {
  var game = Game(3)
  expect play(edit game, ["next", "group wrens robins swifts plovers"]) == """
    Wrens: count, no tutor
      Ada 6, Ben 6, Cora 7, Davy 7, Elsie 8, Finn 8 (away), Greta 9, Hugh 9,
      Ivy 10 (away), Jonah 10, Kit 11 (away), Lena 11, Milo 12, Nell 12 (away),
      Otto 13
    """
}

fn row_of(seats: [Text], start: Int, end: Int) -> Text {
  "  " + seats[start..end].join(", ") + if end < seats.size { "," } else { "" }
}

test "a table's lines hold whole children, and as many as fit in 78 columns" (
  seed: u32,
  elsewhere: List<Child>,
) {
  var school = School(seed), seating = Seating()
  for child in Child.all {
    seating.seat(child, if elsewhere.has(child) { :terns } else { :wrens })
  }

  while school.day <= 8 {  // These days have all three harvests.
    seats = seating.members(:wrens).map(
      child => "{child.first_name} {child.age}" + if school.is_away(child) { " (away)" } else { "" }
    )
    var shown = 0
    for row in describe_group(:wrens, school, seating, Logbook())[1..] {
      end = shown + row.count(", ") + 1
      expect row == row_of(seats, shown, end) and row.size <= 78
      expect end == seats.size or row_of(seats, shown, end + 1).size > 78
      shown = end
    }

    expect shown == seats.size
    school.end_day(seating)
  }
}

test "a table warns of a tutor who is in doubt in its exercise, until the doubt is settled" {
  var game = Game(1)
  expect play(edit game, ["quiz otto times", "tutor terns otto"])
    == "Terns: borrow, tutored by Otto (an empty table)"
  expect play(edit game, ["set terns times"]) == """
    Terns: times, tutored by Otto (an empty table)
      Otto went wrong in times on day 1.
    """
  expect play(edit game, ["tutor plovers otto"]) == """
    Plovers: times, tutored by Otto
      Milo 12, Nell 12, Otto 13
      Otto went wrong in times on day 1.
    That leaves the Terns with no tutor.
    """
  expect play(edit game, ["group plovers ada"]) == """
    Plovers: times, tutored by Otto
      Ada 6, Milo 12, Nell 12, Otto 13
      Otto went wrong in times on day 1.
    """
  expect play(edit game, ["next", "room"]) == """
    Wrens: count, no tutor
      Ben 6, Cora 7, Davy 7
    Robins: subtract, no tutor
      Elsie 8, Finn 8 (away), Greta 9, Hugh 9
    Swifts: carry, no tutor
      Ivy 10 (away), Jonah 10, Kit 11 (away), Lena 11
    Plovers: times, tutored by Otto
      Ada 6, Milo 12, Nell 12 (away), Otto 13
      Otto went wrong in times on day 1.
    Quails: add, no tutor (an empty table)
    Terns: times, no tutor (an empty table)
    """
  expect play(edit game, ["log"]) == """
              cou add sub pla car bor tim mul div fra
    Ada    6   .   .   .   .   .   .   1   .   .   .
    Ben    6   1   .   .   .   .   .   .   .   .   .
    Cora   7   1*  .   .   .   .   .   .   .   .   .
    Davy   7   1!  .   .   .   .   .   .   .   .   .
    Elsie  8   .   .   1   .   .   .   .   .   .   .
    Finn   8   .   .   1!  .   .   .   .   .   .   .
    Greta  9   .   .   1*  .   .   .   .   .   .   .
    Hugh   9   .   .   1   .   .   .   .   .   .   .
    Ivy   10   .   .   .   .   1   .   .   .   .   .
    Jonah 10   .   .   .   .   1   .   .   .   .   .
    Kit   11   .   .   .   .   1   .   .   .   .   .
    Lena  11   .   .   .   .   1*  .   .   .   .   .
    Milo  12   .   .   .   .   .   .   1   .   .   .
    Nell  12   .   .   .   .   .   .   1   .   .   .
    Otto  13   .   .   .   .   .   .   1!  .   .   .
    Each number counts lessons and afternoons.
    # mastered in the register  * seemed sure  ! in doubt
    In doubt:
      Davy went wrong in count on day 1.
      Finn went wrong in subtract on day 1.
      Otto went wrong in times on day 1. Has tutored Ada, Milo and Nell in it.
    """
  expect play(edit game, ["correct otto tail-off", "group plovers ben"]) == """
    Plovers: times, tutored by Otto
      Ada 6, Ben 6, Milo 12, Nell 12 (away), Otto 13
    """
  expect play(edit game, ["log otto"]) == """
    Otto, 13
      Day 1   times      quiz: makes mistakes
      Day 1   times      tutored Ada, Milo and Nell
      Day 2   times      tail-off: cured
    """
}

test "the warning comes last in a description, even of a tutor who is away" {
  var game = Game(27)
  expect play(edit game, ["next", "tutor robins greta"]) == """
    Robins: subtract, tutored by Greta
      Elsie 8 (away), Finn 8, Greta 9 (away), Hugh 9
      Hugh won't heed Greta. A pupil must be younger, and not a tutor.
      Greta went wrong in subtract on day 1.
    Greta is away, so today they'll work alone.
    """
}

test "a slate is drawn under its owner's name" {
  var school = School(1)
  expect slates(Child.all, school) == ["There's nothing on those slates yet."]
  school.end_day(Seating())
  (some(ben), some(kit)) = (school.slate(:ben), school.slate(:kit)) else panic("everyone was there")
  expect slates([:ben, :kit], school) == draw_slates([("Ben: count", ben), ("Kit: carry", kit)])
}

// The claims about foundations read the same table as the code, so they wouldn't notice a lost one.
test "the notebook says what each skill rests on" {
  expect contents().join("\n") == """
    The last teacher's notebook lists ten skills:
      count      counting          rests on nothing
      add        adding            rests on count
      subtract   taking away       rests on count
      place      place value       rests on count
      carry      carrying          rests on add and place
      borrow     borrowing         rests on subtract and place
      times      times tables      rests on add
      multiply   multiplying       rests on times and carry
      divide     short division    rests on times and borrow
      fractions  adding fractions  rests on multiply and divide
    Each has a page of the mistakes she met: try 'book borrow'. On the flyleaf:
      A child who stays shaky, whatever you do, is missing something underneath.
      Practice only drives a mistake in. Find it on the slate and correct it.
      Children who doodle are sure of themselves. That isn't the same as right.
      A tutor can take them only as far as the tutor has got. Quiz first.
      Five of them would nod at you if you taught in Greek.
    """
}

test "the notebook describes every mistake" {
  flaw = each(skills.Flaw.all)
  expect page(flaw.skill).any(line => line.contains(flaw.word()) and line.contains(flaw.habit))
}

test "a page of the notebook points underneath only if the skill has foundations" {
  expect page(:count).join("\n") == """
    On counting, which rests on nothing:
      circling  goes round the same ten again: 38, 39, 30
      twins     leaves out the twin numbers 11, 22, 33
    """
  expect page(:fractions).join("\n") == """
    On adding fractions, which rests on multiply and divide:
      straight-across  adds the tops, and adds the bottoms
      same-tops        finds a common bottom, but leaves the tops alone
    In the margin: "If none of these fits the slate, look underneath."
    """
}

test "the almanac says whom each season takes" {
  expect almanac(School(7)) == [
    "Days 2 to 3: the barley harvest, at Dunn's and Crewe's",
    "  Hugh, Ivy, Milo and Nell",
    "Days 4 to 6: the apple picking, at Eskell's",
    "  Elsie, Jonah and Otto",
    "Days 6 to 8: the potato lifting, at Brandt's, Aldous's and Dunn's",
    "  Finn, Greta, Ivy, Kit, Lena and Nell",
    "Day 13: the deep snow, at Crewe's and Eskell's",
    "  Cora, Elsie, Hugh, Jonah, Milo and Otto",
    "Days 17 to 18: the lambing, at Brandt's and Aldous's",
    "  Kit and Lena",
  ]
  expect almanac(School(11)) == [
    "Days 2 to 3: the barley harvest, at Brandt's and Aldous's",
    "  Finn, Greta, Kit and Lena",
    "Days 4 to 6: the apple picking, at Crewe's",
    "  Cora, Hugh and Milo",
    "Days 6 to 8: the potato lifting, at Dunn's, Eskell's and Brandt's",
    "  Elsie, Greta, Ivy, Jonah, Lena, Nell and Otto",
    "Day 13: the deep snow, at Aldous's and Crewe's",
    "  Ada, Cora, Finn, Hugh, Kit and Milo",
    "Days 17 to 18: the lambing, at Dunn's and Eskell's",
    "  Ivy, Jonah, Nell and Otto",
  ]
}

test "help lists every order" {
  expect help().join("\n") == """
    These take an hour, with up to 6 children on the bench:
      teach WHO SKILL      give a lesson; the fewer, the faster
      quiz WHO SKILL       find out where they stand, for the register
      correct WHO MISTAKE  cure a mistake at once, if you name the right one
    These are free, and stand for every afternoon until you change them:
      group GROUP WHO      move children into a group
      set GROUP SKILL      set a group's exercise
      tutor GROUP CHILD    put an older child in charge, or 'none'
    Looking is free too:
      room                 the groups, and who is away
      slates [WHO]         the working of each child's last exercise
      register             what your quizzes have shown
      log [WHO]            what you've seen so far, of everyone or of each child
      book [SKILL]         the skills, or the usual mistakes in one
      almanac              who will be kept home, and when
      help                 this list
    When you're done:
      next                 let the afternoon run, and end the day
      save [anyway]        keep the year, to take up again with --resume
      quit                 leave the valley, without saving
    WHO is any mix of children and groups, as in 'teach wrens elsie add'.
    Words can be cut short, and a name needs only its initial: 'te w e add'.
    """
}

test "every page fits in 80 columns" {
  var school = School(1)
  school.end_day(Seating())
  pages = help()
    + room(school, Seating(), Logbook())
    + slates(Child.all, school)
    + register(school, Seating())
    + contents()
    + Skill.all.flat_map(page)
    + almanac(school)
  for line in pages { expect line.size <= 80 }
}
