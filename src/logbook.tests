// A player keeps a log on paper, from the game's replies alone, and the real one has to agree with
// it. So the real one tells nothing that the teacher couldn't see.
import random { Rng }
import ./game { Game }
import ./helpers { pick, play }
import ./prose { names }
import ./seating { Group }

// What the player has against one child and one skill.
data Square {
  sittings: Int = 0,
  is_sure: Bool = false,
  wrong_on: Int? = none,
  rights_running: Int = 0,
  was_helped: Bool = false,
  pupils: List<Child> = [],
}

type Player {
  game: Game,
  day: Int = 1,
  jotted: Map<Child, Text> = Map(),
  squares: Map<(Child, Skill), Square> = Map(),
}

fn unwrapped(text: Str) -> Text { text.words().list().join(" ") }

fn named_in(text: Str) -> List<Child> { Child.all.filter(child => text.contains(child.first_name)) }

table with_all_under(skill: Skill) -> Str {
  :count     => "count"
  :add       => "count add"
  :subtract  => "count subtract"
  :place     => "count place"
  :carry     => "count add place carry"
  :borrow    => "count subtract place borrow"
  :times     => "count add times"
  :multiply  => "count add place carry times multiply"
  :divide    => "count add subtract place borrow times divide"
  :fractions => "count add subtract place carry borrow times multiply divide fractions"
}

table settled_by_cure(skill: Skill, note: Str) -> Str {
  :count    | "twins: cured" => "count add carry"
  :add      | _              => "add carry"
  :subtract | _              => "subtract borrow"
  :carry    | _              => "carry multiply"
  :times    | _              => "times multiply divide fractions"
  _         | _              => skill.name
}

fn Square.update(edit self, note: Str, day: Int) {
  is_lesson = note.starts_with("lesson")
  is_sum = note.starts_with("alone") or note.starts_with("with")
  if is_lesson or is_sum or note.starts_with("tutored") { @sittings += 1 }
  if note.starts_with("tutored") { @pupils += named_in(note) }
  if is_lesson or is_sum or note.starts_with("quiz") or note.ends_with("cured") {
    @is_sure = note.ends_with("knew it") or note.ends_with("right, doodled")
  }

  if is_lesson or note.starts_with("with") { @was_helped = true }
  if is_sum {
    @rights_running = if note.contains("right") { @rights_running + 1 } else { 0 }
  }

  if is_sum and @rights_running >= 2 and @was_helped { @wrong_on = none }
  if note.contains("WRONG") or note.ends_with("makes mistakes") {
    @wrong_on = day
    @rights_running = 0
    @was_helped = false
  }
}

fn Player.jot(edit self, child: Child, skill: Skill, note: Str) {
  @jotted.get_or_insert(child, "").add(" Day {@day} {skill.name} {note}")
  @squares.get_or_insert((child, skill), Square {}).update(note, @day)
  settled = match note {
    "lesson: followed" | "lesson: knew it" | "quiz: nearly there" | "quiz: mastered" =>
      with_all_under(skill)
    else => if note.ends_with("cured") { settled_by_cure(skill, note) } else { "" }
  }

  for other in Skill.all.filter(one => settled.contains(one.name)) {
    @squares.get_or_insert((child, other), Square {}).wrong_on = none
  }
}

// Each cue is some words of the reply, and the note for the children who are named on that line.
fn Player.spend_hour(edit self, order: Str, skill: Skill, cues: [(Text, Text)]) {
  for line in @game.respond(order) {
    (_, note) = cues.first_where(((cue, _)) => line.contains(cue)) else continue
    for child in named_in(line) { @jot(child, skill, note) }
  }
}

fn Player.teach(edit self, who: Str, skill: Skill) {
  @spend_hour("teach {who} {skill.name}", skill, [
    ("followed", "lesson: followed"),
    ("knew it", "lesson: knew it"),
    ("lost", "lesson: lost"),
    ("frowned", "lesson: frowned"),
    ("nodded", "lesson: nodded"),
    ("missed", "missed the lesson"),
  ])
}

fn Player.quiz(edit self, who: Str, skill: Skill) {
  var cues = Mark.all.map(mark => ("{mark.meaning}", "quiz: {mark.meaning}"))
  cues.push(("missed", "missed the quiz"))
  @spend_hour("quiz {who} {skill.name}", skill, cues)
}

fn Player.correct(edit self, who: Str, flaw: Flaw) {
  @spend_hour("correct {who} {flaw.word()}", flaw.skill, [
    ("penny", "{flaw.word()}: cured"),
    ("don't do that", "{flaw.word()}: not theirs"),
    ("missed", "missed the correction"),
  ])
}

// Each "(away)" in the room belongs to the last child and the last skill that were named.
fn Player.jot_absences(edit self) {
  room = play(edit @game, ["room"]).lower_ascii().replace(",", "")
  var child = Child.ada, skill = Skill.count
  for word in room.words() {
    child = Child.from_name(word) else child
    skill = Skill.from_name(word) else skill
    if word == "(away)" { @jot(child, skill, "away") }
  }
}

fn Player.end_day(edit self) {
  @jot_absences()
  reply = play(edit @game, ["next"])
  (glance, _) = reply.cut_text("\n\n")
  tables = glance.replace("\n  ", "|")
  for text in tables.lines()[1..] {
    lines = text.split('|').list()
    skill = Skill.all.last_where(one => lines[0].contains(one.title)) else panic("a table has work")
    tutor = named_in(lines[0]).first()
    loners = lines.filter(line => line.ends_with("worked alone.")).flat_map(named_in)
    var pupils = List<Child>()
    for sum in lines.filter(line => line.contains(" = ")) {
      child = named_in(sum)[0]
      var note = "alone: "
      if tutor is some(elder) and not loners.has(child) {
        pupils.push(child)
        note = "with {elder.first_name}: "
      }

      note.add(
        if sum.contains("WRONG") { "WRONG" } else if sum.has('?') { "can't begin" } else { "right" }
      )
      if sum.contains("(drew") { note.add(", doodled") }
      @jot(child, skill, note)
    }

    if tutor is some(elder) { @jot(elder, skill, "tutored {names(pupils)}") }
  }

  @day += 1
}

fn Player.square(self, child: Child, skill: Skill) -> Square {
  @squares.get((child, skill)) else Square {}
}

fn Player.expect_same_page(edit self, child: Child) {
  page = play(edit @game, ["log {child.name}"])
  (entries, _) = page.cut('+')
  expect unwrapped(entries)
    == "{child.first_name}, {child.age}{@jotted.get(child) else " Nothing yet."}"
  for skill in Skill.all {
    if @square(child, skill).wrong_on is some(day) {
      expect page.contains("+- Day {day}: {skill.name} ")
    } else {
      expect not page.contains(": {skill.name} ")
    }
  }
}

fn Player.expect_same_chart(edit self) {
  chart = @game.respond("log")
  register = @game.respond("register")
  var doubts = ""
  for child in Child.all {
    marks = register[1 + Int(child)].words().list()
    var row = "{child.first_name} {child.age}"
    for skill in Skill.all {
      square = @square(child, skill)
      is_mastered = marks[2 + Int(skill)] == "#"
      row.add(
        if is_mastered { " #" } else if square.sittings == 0 { " ." } else { " {square.sittings}" }
      )

      // The real chart puts no flag on a #, so this also shows that a # never hides a doubt.
      if square.wrong_on is some(day) {
        row.add("!")
        doubts.add(" {child.first_name} went wrong in {skill.name} on day {day}.")
        pupils = Child.all.filter(pupil => square.pupils.has(pupil))
        if not pupils.is_empty() { doubts.add(" Has tutored {names(pupils)} in it.") }
      } else if square.is_sure and not is_mastered {
        row.add("*")
      }
    }

    expect unwrapped(chart[1 + Int(child)]) == row
  }

  expect unwrapped(chart[18..].join(" "))
    == if doubts.is_empty() { "Nobody is in doubt." } else { "In doubt:{doubts}" }
}

// Some of these are refused: the bench can be empty or too full, and the morning can be gone.
fn Player.give_any_order(edit self, skills: [Skill], edit rng: Rng) {
  size = rng.between(1, 7)
  who = rng.sample(Child.all, size).map(child => child.name).join(" ")
  skill = pick(skills, edit rng)
  group = pick(Group.all, edit rng).name
  match rng.below(6) {
    0 => @teach(who, skill)
    1 => @quiz(who, skill)
    2 => @correct(who, pick(skill.flaws(), edit rng))
    3 => _ = play(edit @game, ["group {group} {pick(Child.all, edit rng).name}"])
    4 => _ = play(edit @game, ["set {group} {skill.name}"])
    else => _ = play(edit @game, ["tutor {group} {pick(Child.all, edit rng).name}"])
  }
}

test "through a haphazard year, the log agrees with one that's kept on paper" (seed: u32) {
  set_time_limit(120s)
  var player = Player { game: Game(seed) }, rng = random.stream(seed, 1)
  skills = rng.sample(Skill.all, 5)
  while not player.game.is_over() {
    for _ in 0..7 { player.give_any_order(skills, edit rng) }
    player.expect_same_chart()
    for child in Child.all { player.expect_same_page(child) }
    player.end_day()
  }
}
