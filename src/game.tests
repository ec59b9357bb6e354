import system { FakeDisk }
import ./helpers { DayPlan, play }

// A generated line can be 'save'.
with Fs, Disk, FileInfo, FileControl = FakeDisk.new()

test "refusals say why, and cost nothing" {
  var game = Game(1)
  expect play(edit game, ["teach wrens robins add"]) == "The bench seats 6, and you've called 8."
  expect play(edit game, ["quiz terns add"]) == "There's nobody here to call up. Try 'room'."
  expect game.prompt() == "[Day 1: 3 hours left]"
  for _ in 0..3 { _ = play(edit game, ["teach ada count"]) }
  expect play(edit game, ["teach ada count"]).starts_with("The morning is gone.")
}

test "looking around doesn't change the year" {
  var curious = Game(1), brisk = Game(1)
  while not brisk.is_over() {
    _ = play(edit curious, ["room", "slates", "register", "book", "book add", "almanac", "help"])
    _ = play(edit curious, ["", "eh", "log", "log wrens robins swifts plovers"])
    expect play(edit curious, ["next"]) == play(edit brisk, ["next"])
  }
}

test "slates, book and help show what was asked for" {
  var game = Game(1)
  _ = play(edit game, ["next"])
  expect game.respond("slates kit plovers") == desk.slates([:kit, :milo, :nell, :otto], game.school)
  expect game.respond("book") == desk.contents()
  for skill in Skill.all { expect game.respond("book {skill.name}") == desk.page(skill) }
  expect game.respond("help") == desk.help()
}

test "group moves everyone who is named, and nobody else" (children: List<Child>, group: Group) {
  var game = Game(1)
  _ = play(edit game, ["group {group.name} {children.map(child => child.name).join(" ")}"])
  for child in Child.all {
    seat = if children.has(child) { group } else { Seating().group_of(child) }
    expect game.seating.group_of(child) == seat
  }
}

test "the afternoon follows the standing orders" {
  var game = Game(1)
  _ = play(edit game, ["group terns ada", "set terns count", "tutor wrens otto"])
  expect play(edit game, ["tutor terns otto"])
    == "Terns: count, tutored by Otto\n  Ada 6\nThat leaves the Wrens with no tutor."
  expect play(edit game, ["next"]).contains("Terns, at counting with Otto:\n  Ada ")
  _ = play(edit game, ["tutor terns none"])
  expect play(edit game, ["next"]).contains("Terns, at counting alone:\n  Ada ")
}

test "a tutor can be too young for a table, or be away" {
  var game = Game(27)
  _ = play(edit game, ["tutor robins greta", "tutor wrens finn", "quiz ada otto fractions"])
  expect play(edit game, ["next"]).contains("""
    Robins, at taking away with Greta:
      Elsie  14 - 6 = 7  <- WRONG
      Hugh   10 - 2 = 8
      Hugh worked alone.
    """)
  expect play(edit game, ["tutor swifts greta"]) == """
    Swifts: carry, tutored by Greta
      Ivy 10, Jonah 10 (away), Kit 11, Lena 11 (away)
      Ivy, Jonah, Kit and Lena won't heed Greta. A pupil must be younger, and not
      a tutor.
    That leaves the Robins with no tutor.
    Greta is away, so today they'll work alone.
    """
  expect play(edit game, ["next"]).contains("""
    Robins, at taking away alone:
      Hugh   9 - 5 = 4
    Swifts, at carrying alone:
      Ivy    65 + 19 = 74  <- WRONG
      Kit    27 + 68 = 131  <- WRONG
    """)
  expect play(edit game, ["slates robins"]) == """
    +- Elsie: subtract ------+ +- Hugh: subtract -------+
    | 14 - 6 = 7             | | 9 - 5 = 4              |
    | 13 12 11 9 8 7         | | 8 7 6 5 4              |
    +- WRONG: it's 8 --------+ +- right ----------------+
    """
}

// Ada and Ben are from different farms, so one of them is there on each of these days.
test "typed orders do to the school just what they say" (seed: u32, plans: [DayPlan; 8]) {
  var game = Game(seed), school = School(seed), seating = Seating()
  for plan in plans {
    (name, group) = (plan.child.name, plan.group.name)
    evening = play(edit game, [
      "teach ada ben {name} {plan.lesson.name}",
      "correct ada ben {name} {plan.flaw.word()}",
      "quiz ada ben {name} {plan.quiz.name}",
      "group {group} {name}",
      "set {group} {plan.exercise.name}",
      "tutor {group} {plan.tutor.name}",
      "next",
    ])

    called: List<Child> = [:ada, :ben, plan.child]
    _ = school.teach(called, plan.lesson)
    _ = school.correct(called, plan.flaw)
    _ = school.quiz(called, plan.quiz)
    seating.seat(plan.child, plan.group)
    seating.set_exercise(plan.group, plan.exercise)
    seating.appoint(plan.group, plan.tutor)
    present = school.present()
    school.end_day(seating)

    expect game.seating == seating
    expect evening.starts_with(scenes.afternoon(school, seating, present).join("\n"))
    expect game.respond("slates") == desk.slates(Child.all, school)
    expect game.respond("register") == desk.register(school, seating)
  }

  while not school.is_over {
    _ = play(edit game, ["next"])
    school.end_day(seating)
  }

  expect game.school.examination() == school.examination()
}

test "a mistake that a quiz shows can be cured by name" {
  var game = Game(7)
  expect play(edit game, ["quiz milo borrow"]).contains("Milo   makes mistakes")
  expect play(edit game, ["correct milo gives-up"]).contains("The penny drops for Milo.")
  expect play(edit game, ["quiz milo borrow"]).contains("Milo   mastered")
}

test "the game understands its own words for skills and mistakes" {
  var wordy = Game(1), terse = Game(1)
  for (long, short) in [
    ("teach wrens counting", "teach wrens count"),
    ("quiz otto Times, Tables", "quiz otto times"),
    ("correct otto tail off", "correct otto tail-off"),
    ("set quails adding fractions", "set quails fractions"),
    ("set quails adding", "set quails add"),
    ("book place value", "book place"),
    ("teach taking away", "teach subtract"),
  ] {
    expect play(edit wordy, [long]) == play(edit terse, [short])
  }
}

test "any line at all gets an answer, unless it's blank" (verb: orders.Verb?, words: List<Text>) {
  var game = Game(1)
  line = "{verb?.name else ""} {words.join(" ")}"
  expect game.respond(line).is_empty() == line.replace(",", "").is_blank()
}
