// Which wrong sums the teacher still has cause to worry about. It's all read off a child's page in
// the log, so a doubt can outlast its mistake, or be settled while the mistake lives on.
import ./almanac { Day }
import ./logbook { Entry }
import ./roster { Child }
import ./skills { Skill }
import ./slate { Slate }

pub data Doubt { skill: Skill, day: Day, slate: Slate }

pub fn Doubt.sentence(self, child: Child) -> Text {
  "{child.first_name} went wrong in {@skill.name} on day {@day}."
}

fn wrong_slate(entry: Entry) -> Slate? {
  match entry.event {
    :quiz(_, last_wrong) => last_wrong
    :sum(sum) if sum.slate.is_wrong() => sum.slate
    else => none
  }
}

fn settles_at_once(entry: Entry, skill: Skill) -> Bool {
  match entry.event {
    :cured(flaw) => flaw.can_show_in(skill)
    :lesson(:follows | :bored) | :quiz(:nearly | :mastered, _) =>
      entry.skill == skill or entry.skill.rests_on(skill)
    else => false
  }
}

// Two right sums running may be luck, so they count only once the child has had some help.
fn has_come_right(since: [Entry], skill: Skill) -> Bool {
  var was_helped = false, was_right = false
  for entry in since {
    if entry.skill != skill { continue }
    if entry.event is :lesson(_) { was_helped = true }
    if entry.event is :sum(sum) {
      if sum.tutor is not none { was_helped = true }
      if was_helped and was_right and sum.slate.is_right() { return true }
      was_right = sum.slate.is_right()
    }
  }

  false
}

pub fn doubt_in(skill: Skill, page: [Entry]) -> Doubt? {
  // Nobody is doubted without a wrong sum in that skill, and it's their latest that's kept.
  claim if result is some(doubt) {
    doubt.skill == skill and any at in 0..page.size {
      page[at].skill == skill
        and page[at].day == doubt.day
        and wrong_slate(page[at]) == doubt.slate
        and every later in page[at + 1..] { later.skill != skill or wrong_slate(later) is none }
    }
  }

  // Nothing that came before a wrong sum can excuse it.
  claim if page.last() is some(entry) and entry.skill == skill and wrong_slate(entry) is not none {
    result is not none
  }

  at = try page.find_last_where(entry => entry.skill == skill and wrong_slate(entry) is not none)
  since = page[at + 1..]
  if since.any(entry => settles_at_once(entry, skill)) or has_come_right(since, skill) {
    return none
  }

  wrong_slate(page[at]).map(slate => Doubt { skill, day: page[at].day, slate })
}

pub fn open_doubts(page: [Entry]) -> List<Doubt> {
  Skill.all.filter_map(skill => doubt_in(skill, page))
}
