// What each hour and each afternoon leaves on the children's pages of the log.
import ./almanac { Day }
import ./logbook { Entry, Event, Hour, Sum }
import ./paper { Script }
import ./pupil { Reaction }
import ./roster { Child }
import ./school { School }
import ./seating { Seating }
import ./skills { Flaw, Skill }

pub fn lesson(skill: Skill, reactions: [(Child, Reaction)], day: Day) -> List<(Child, Entry)> {
  reactions.map(((child, reaction)) => (child, Entry { day, skill, event: :lesson(reaction) }))
}

pub fn quiz(skill: Skill, scripts: [(Child, Script)], day: Day) -> List<(Child, Entry)> {
  scripts.map(((child, script)) => {
    event = Event.quiz(script.mark, script.slates.last_where(slate => slate.is_wrong()))
    (child, Entry { day, skill, event })
  })
}

pub fn correction(flaw: Flaw, outcomes: [(Child, Bool)], day: Day) -> List<(Child, Entry)> {
  outcomes.map(((child, was_held)) => {
    event: Event = if was_held { :cured(flaw) } else { :not_theirs(flaw) }
    (child, Entry { day, skill: flaw.skill, event })
  })
}

// For those who were called to the bench while away.
pub fn missed(hour: Hour, skill: Skill, away: [Child], day: Day) -> List<(Child, Entry)> {
  away.map(child => (child, Entry { day, skill, event: :missed(hour) }))
}

fn sum_event(child: Child, tutor: Child?, school: School) -> Event {
  :sum(Sum { slate: school.slate_of_worker(child), tutor, has_doodle: school.doodlers.has(child) })
}

// `present` is who was there on `day`, which the school has just ended.
pub fn afternoon(
  child: Child,
  school: School,
  seating: Seating,
  present: [Child],
  day: Day,
) -> Entry {
  proved require every other: Child { present.has(other) == not school.almanac.is_away(other, day) }

  claim result.could_be_seen(child, school.almanac)

  match seating.activity(child, present) {
    :away => Entry { day, skill: seating.exercise(seating.group_of(child)), event: :away }
    :alone(skill) => Entry { day, skill, event: sum_event(child, none, school) }
    :tutored(skill, tutor) => Entry { day, skill, event: sum_event(child, tutor, school) }
    :tutoring(skill) => Entry { day, skill, event: :tutoring(seating.pupils_of(child, present)) }
  }
}
