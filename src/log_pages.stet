// How the log book reads.
import ./chalk { draw_slates }
import ./doubts { open_doubts }
import ./logbook { Entry, Event, Logbook, Sum }
import ./prose { hanging, names }
import ./pupil { Reaction }
import ./roster { Child }

table face(reaction: Reaction) -> Str {
  :follows => "followed"
  :bored   => "knew it"
  :lost    => "lost"
  :objects => "frowned"
  :nods    => "nodded"
}

fn sum_text(sum: Sum) -> Text {
  company = if sum.tutor is some(tutor) { "with {tutor.first_name}" } else { "alone" }
  verdict = if sum.slate.working is none {
    "can't begin"
  } else if sum.slate.is_wrong() {
    "WRONG"
  } else {
    "right"
  }

  "{company}: {verdict}{if sum.has_doodle { ", doodled" } else { "" }}"
}

fn event_text(event: Event) -> Text {
  match event {
    :lesson(reaction) => "lesson: {face(reaction)}"
    :quiz(mark, _) => "quiz: {mark.meaning}"
    :cured(flaw) => "{flaw.word()}: cured"
    :not_theirs(flaw) => "{flaw.word()}: not theirs"
    :missed(hour) => "missed the {hour.name}"
    :sum(sum) => sum_text(sum)
    :tutoring(pupils) => "tutored {names(pupils)}"
    :away => "away"
  }
}

fn entry_lines(entry: Entry) -> List<Text> {
  hanging("  Day {entry.day}".pad_end(10) + entry.skill.name.pad_end(11), event_text(entry.event))
}

fn page_lines(child: Child, page: [Entry]) -> List<Text> {
  heading = "{child.first_name}, {child.age}"
  if page.is_empty() { return [heading, "  Nothing yet."] }
  slates = open_doubts(page).map(doubt => ("Day {doubt.day}: {doubt.skill.name}", copy doubt.slate))
  [heading] + page.flat_map(entry_lines) + draw_slates(slates)
}

pub fn pages(children: [Child], logbook: Logbook) -> List<Text> {
  if children.is_empty() { return ["Nobody sits there."] }
  children.flat_map(child => page_lines(child, logbook.page(child)))
}
