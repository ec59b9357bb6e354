// Tells what the teacher sees of each part of the day.
import ./almanac { last_day, month }
import ./chalk { draw_slates, in_one_line }
import ./paper { Script }
import ./prose { banner, names, paragraph }
import ./pupil { Reaction }
import ./roster { Child }
import ./school { School }
import ./seating { Group, Seating }
import ./skills { Flaw, Skill }

const mornings: List<Text> = [
  "Fifteen faces turn to see what sort of teacher they've got.",
  "Carts have been going past the window since dawn.",
  "There's chaff in everyone's hair.",
  "Someone has left a windfall on your desk, bruise side down.",
  "A wasp attends the first hour.",
  "Mist lies on the low fields until ten.",
  "The row of boots by the door is caked to the ankle.",
  "Rain finds the place over the map. You move the bucket.",
  "You light the stove for the first time. It smokes.",
  "The ink has frozen, which makes no difference to slates.",
  "Paper chains sag from the rafters.",
  "Wet mittens steam on the stove guard.",
  "You dig your way to the door.",
  "The big ones have pulled the little ones here on a sledge.",
  "A letter from the inspector names a day in April.",
  "The eaves drip all morning.",
  "An orphan lamb sleeps in a box behind the stove.",
  "There's frogspawn in the water jug.",
  "You prop the door open, and nobody complains of the cold.",
  "The floor has been scrubbed. The inspector comes tomorrow.",
]

expect mornings.size == last_day

pub fn morning(school: School) -> List<Text> {
  var lines: List<Text> = [
    banner("Day {school.day} of {last_day}, {month(school.day)}"),
    mornings[school.day - 1],
  ]

  for absence in school.almanac.absences {
    if absence.covers(school.day) {
      lines += paragraph("Away for {absence.season.title}: {names(absence.children())}.")
    } else if absence.season.first == school.day + 1 {
      lines += paragraph("Tomorrow {absence.season.title} will take {names(absence.children())}.")
    }
  }

  lines
}

table manner(reaction: Reaction) -> Str {
  :follows => "followed eagerly."
  :bored   => "knew it already, and watched the window."
  :lost    => "looked lost. Something underneath is missing."
  :objects => "frowned: \"But that's not how I do it.\""
  :nods    => "nodded, as always."
}

pub fn lesson(skill: Skill, reactions: [(Child, Reaction)]) -> List<Text> {
  var lines: List<Text> = ["You spend an hour on {skill.title}."]
  for reaction in Reaction.all {
    children = reactions.filter(pair => pair.1 == reaction).map(pair => pair.0)
    if not children.is_empty() {
      lines += paragraph("{names(children)} {manner(reaction)}", "  ")
    }
  }

  lines
}

pub fn correction(flaw: Flaw, outcomes: [(Child, Bool)]) -> List<Text> {
  cured = outcomes.filter(pair => pair.1).map(pair => pair.0)
  puzzled = outcomes.filter(pair => not pair.1).map(pair => pair.0)
  var lines = paragraph("With a heap of beans, you show what happens to someone who {flaw.habit}.")
  if not cured.is_empty() { lines.push("  \"Oh!\" The penny drops for {names(cured)}.") }
  if not puzzled.is_empty() {
    lines.push("  \"But I don't do that,\" you hear from {names(puzzled)}.")
  }

  lines
}

// Slates that are all right get a line, and the others are drawn, for diagnosis.
pub fn quiz(skill: Skill, scripts: [(Child, Script)]) -> List<Text> {
  var lines: List<Text> = ["You set three sums in {skill.title}, and watch the chalk."]
  for (child, script) in scripts {
    right = script.slates.count(slate => not slate.is_wrong())
    detail = if script.mark == :not_begun {
      "a blank slate"
    } else {
      "finished {script.slates.size}, {right} right"
    }

    lines.push("  {child.first_name.pad_end(6)} {script.mark.meaning} ({detail})")
  }

  for (child, script) in scripts {
    if script.mark == :mistaken {
      lines += draw_slates(script.slates.map(slate => ("{child.first_name}", copy slate)))
    }
  }

  lines
}

// Names those who were called to the bench while away.
pub fn missed(away: [Child]) -> List<Text> {
  if away.is_empty() { [] } else { paragraph("{names(away)} missed it, being away.", "  ") }
}

const doodles: List<Text> = [
  "a horse", "a boat", "a fat pig", "the stove", "a train", "a fox", "you",
]

fn doodle(child: Child, school: School) -> Text {
  if not school.doodlers.has(child) { return "" }
  "  (drew {doodles[(3 * Int(child) + school.day) % doodles.size]})"
}

fn sum_line(child: Child, school: School) -> Text {
  slate = school.slate_of_worker(child)
  note = match slate.verdict() {
    :unanswered => "  (can't begin)"
    :wrong => "  <- WRONG"
    :right => ""
  }

  "  {child.first_name.pad_end(6)} {in_one_line(slate)}{note}{doodle(child, school)}"
}

// `present` is who was there on the day that the school has just ended.
pub fn afternoon(school: School, seating: Seating, present: [Child]) -> List<Text> {
  var lines: List<Text> = ["At home time, you glance at the last sum on each slate."]
  for group in Group.all {
    workers = seating.members(group)
      .filter(child => seating.activity(child, present) is :alone(_) | :tutored(_, _))
    if workers.is_empty() { continue }
    company = if seating.tutor(group) is some(tutor)
        and seating.activity(tutor, present) is :tutoring(_) {
      "with {tutor.first_name}"
    } else {
      "alone"
    }

    lines.push("{group.title}, at {seating.exercise(group).title} {company}:")
    for child in workers { lines.push(sum_line(child, school)) }
    loners = workers.filter(child => seating.activity(child, present) is :alone(_))
    if 0 < loners.size < workers.size { lines += paragraph("{names(loners)} worked alone.", "  ") }
  }

  lines
}
