// What the teacher can look at without spending any time.
import ./chalk { draw_slates }
import ./doubts { doubt_in }
import ./logbook { Logbook }
import ./orders { Verb }
import ./prose { aligned, comma_rows, listed, names, paragraph }
import ./roster { Child }
import ./school { School, bench_seats }
import ./seating { Group, Seating }
import ./skill_chart { mark_cell }
import ./skills { Skill }
import ./slate { Slate }

pub fn help() -> List<Text> {
  var lines = List<Text>()
  for at, row in aligned(Verb.all.map(verb => [verb.usage(), verb.purpose])) {
    match Verb.all[at] {
      :teach => lines.push("These take an hour, with up to {bench_seats} children on the bench:")
      :group => lines.push("These are free, and stand for every afternoon until you change them:")
      :room => lines.push("Looking is free too:")
      :next => lines.push("When you're done:")
      else => {}
    }

    lines.push(row)
  }

  lines + [
    "WHO is any mix of children and groups, as in 'teach wrens elsie add'.",
    "Words can be cut short, and a name needs only its initial: 'te w e add'.",
  ]
}

fn tutor_warning(group: Group, seating: Seating, logbook: Logbook) -> List<Text> {
  tutor = seating.tutor(group) else return []
  doubt = doubt_in(seating.exercise(group), logbook.page(tutor)) else return []
  paragraph(doubt.sentence(tutor), "  ")
}

pub fn describe_group(
  group: Group,
  school: School,
  seating: Seating,
  logbook: Logbook,
) -> List<Text> {
  members = seating.members(group)
  tutor = seating.tutor(group)
  leader = if tutor is some(child) { "tutored by {child.first_name}" } else { "no tutor" }
  heading = "{group.title}: {seating.exercise(group).name}, {leader}"
  warning = tutor_warning(group, seating, logbook)
  if members.is_empty() { return ["{heading} (an empty table)"] + warning }

  seats = members.map(
    child => "{child.first_name} {child.age}{if school.is_away(child) { " (away)" } else { "" }}"
  )
  var lines = [heading] + comma_rows(seats, "  ")
  if tutor is some(elder) {
    unheeding = members.filter(child => child != elder and not seating.heeds(child, elder))
    if not unheeding.is_empty() {
      lines += paragraph(
        "{names(unheeding)} won't heed {elder.first_name}. A pupil must be younger, and not a tutor.",
        "  ",
      )
    }
  }

  lines + warning
}

// What follows from putting a tutor in charge of `group`, who until now had `former`.
pub fn appointment_notes(tutor: Child, former: Group?, group: Group, school: School) -> List<Text> {
  var lines = List<Text>()
  if former is some(left) and left != group {
    lines.push("That leaves the {left.title} with no tutor.")
  }

  if school.is_away(tutor) {
    lines.push("{tutor.first_name} is away, so today they'll work alone.")
  }

  lines
}

pub fn room(school: School, seating: Seating, logbook: Logbook) -> List<Text> {
  Group.all.flat_map(group => describe_group(group, school, seating, logbook))
}

pub fn slates(children: [Child], school: School) -> List<Text> {
  var written = List<(Text, Slate)>()
  for child in children {
    if school.slate(child) is some(slate) {
      written.push(("{child.first_name}: {slate.problem.skill().name}", slate))
    }
  }

  if written.is_empty() { ["There's nothing on those slates yet."] } else { draw_slates(written) }
}

pub fn register(school: School, seating: Seating) -> List<Text> {
  rows = Child.all.map(child => {
    skill_chart.row(child, skill => mark_cell(school.record(child).mark(skill)))
      + "{child.standard()}".pad_start(7)
      + "  {seating.group_of(child).title}"
  })

  ["{skill_chart.heading()}  needs  group"] + rows + [
    skill_chart.key_to_marks(),
    "Each mark is from the child's last quiz, and a dot means there hasn't been one.",
  ]
}

fn foundations(skill: Skill) -> Text {
  if skill.foundations.is_empty() { return "nothing" }
  listed(skill.foundations.map(foundation => "{foundation.name}"))
}

const advice: List<Text> = [
  "  A child who stays shaky, whatever you do, is missing something underneath.",
  "  Practice only drives a mistake in. Find it on the slate and correct it.",
  "  Children who doodle are sure of themselves. That isn't the same as right.",
  "  A tutor can take them only as far as the tutor has got. Quiz first.",
  "  Five of them would nod at you if you taught in Greek.",
]

pub fn contents() -> List<Text> {
  ["The last teacher's notebook lists ten skills:"]
    + aligned(Skill.all.map(skill => [skill.name, skill.title, "rests on {foundations(skill)}"]))
    + ["Each has a page of the mistakes she met: try 'book borrow'. On the flyleaf:"]
    + advice
}

pub fn page(skill: Skill) -> List<Text> {
  var lines = ["On {skill.title}, which rests on {foundations(skill)}:"]
    + aligned(skill.flaws().map(flaw => [flaw.word(), flaw.habit]))
  if not skill.foundations.is_empty() {
    lines.push("In the margin: \"If none of these fits the slate, look underneath.\"")
  }

  lines
}

pub fn almanac(school: School) -> List<Text> {
  school.almanac.absences.flat_map(absence => {
    season = absence.season
    days = if season.first == season.last {
      "Day {season.first}"
    } else {
      "Days {season.first} to {season.last}"
    }

    farms = listed(absence.farms.map(farm => "{farm.surname}'s"))
    ["{days}: {season.title}, at {farms}"] + paragraph(names(absence.children()), "  ")
  })
}
