// How the log book reads.
import ./chalk { draw_slates }
import ./doubts { Doubt, doubt_in, open_doubts }
import ./logbook { Entry, Event, Logbook, Sum }
import ./prose { hanging, names, paragraph }
import ./pupil { Reaction }
import ./roster { Child }
import ./school { School }
import ./skill_chart { Cell, mark_cell }
import ./skills { Skill }

table face(reaction: Reaction) -> Str {
  :follows => "followed"
  :bored   => "knew it"
  :lost    => "lost"
  :objects => "frowned"
  :nods    => "nodded"
}

fn sum_text(sum: Sum) -> Text {
  company = if sum.tutor is some(tutor) { "with {tutor.first_name}" } else { "alone" }
  verdict = match sum.slate.verdict() {
    :unanswered => "can't begin"
    :wrong => "WRONG"
    :right => "right"
  }

  "{company}: {verdict}{if sum.has_doodle { ", doodled" } else { "" }}"
}

fn event_text(event: Event) -> Text {
  match event {
    :lesson(reaction) => "lesson: {face(reaction)}"
    :quiz(mark, _) => "quiz: {mark.meaning}"
    :cured(flaw) => "{flaw.word()}: cured"
    :not_theirs(flaw) => "{flaw.word()}: not theirs"
    :missed(hour) => "missed the {hour.name}"
    :sum(sum) => sum_text(sum)
    :tutoring(pupils) => "tutored {names(pupils)}"
    :away => "away"
  }
}

fn entry_lines(entry: Entry) -> List<Text> {
  hanging("  Day {entry.day}".pad_end(10) + entry.skill.name.pad_end(11), event_text(entry.event))
}

fn page_lines(child: Child, page: [Entry]) -> List<Text> {
  heading = "{child.first_name}, {child.age}"
  if page.is_empty() { return [heading, "  Nothing yet."] }
  slates = open_doubts(page).map(doubt => ("Day {doubt.day}: {doubt.skill.name}", copy doubt.slate))
  [heading] + page.flat_map(entry_lines) + draw_slates(slates)
}

pub fn pages(children: [Child], logbook: Logbook) -> List<Text> {
  if children.is_empty() { return ["Nobody sits there."] }
  children.flat_map(child => page_lines(child, logbook.page(child)))
}

fn seemed_sure(skill: Skill, page: [Entry]) -> Bool {
  for entry in reverse page {
    if entry.skill != skill { continue }
    match entry.event {
      :lesson(reaction) => return reaction == :bored
      :sum(sum) => return sum.slate.is_right() and sum.has_doodle
      :quiz(_, _) | :cured(_) => return false
      :not_theirs(_) | :missed(_) | :tutoring(_) | :away => {}
    }
  }

  false
}

fn tally(skill: Skill, page: [Entry]) -> Cell {
  sittings =
    page.count(entry => entry.skill == skill and entry.event is :lesson(_) | :sum(_) | :tutoring(_))
  count = if sittings == 0 { "." } else { "{sittings}" }
  flag = if doubt_in(skill, page) is not none {
    '!'
  } else if seemed_sure(skill, page) {
    '*'
  } else {
    ' '
  }

  Cell { text: count, flag }
}

fn doubt_lines(child: Child, doubt: Doubt, page: [Entry]) -> List<Text> {
  tutored = Child.all.filter(
    pupil => page.any(
      entry => entry.skill == doubt.skill and entry.event is :tutoring(pupils) and pupils.has(pupil)
    )
  )
  history = if tutored.is_empty() { "" } else { " Has tutored {names(tutored)} in it." }
  paragraph(doubt.sentence(child) + history, "  ")
}

fn doubt_list(logbook: Logbook) -> List<Text> {
  lines = Child.all.flat_map(child => {
    page = logbook.page(child)
    open_doubts(page).flat_map(doubt => doubt_lines(child, doubt, page))
  })

  if lines.is_empty() { ["Nobody is in doubt."] } else { ["In doubt:"] + lines }
}

const key: List<Text> = [
  "Each number counts lessons and afternoons.",
  "# mastered in the register  * seemed sure  ! in doubt",
]

pub fn chart(logbook: Logbook, school: School) -> List<Text> {
  var lines: List<Text> = [skill_chart.heading()]
  for child in Child.all {
    row = skill_chart.row(child, skill => {
      mark = school.record(child).mark(skill)
      if mark == :mastered { mark_cell(mark) } else { tally(skill, logbook.page(child)) }
    })

    lines.push(row.trim_end())
  }

  lines + key + doubt_list(logbook)
}
