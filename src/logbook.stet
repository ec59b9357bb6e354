// What the teacher has seen of each child, in the order it happened.
import ./almanac { Day }
import ./paper { Mark }
import ./pupil { Reaction }
import ./roster { Child }
import ./skills { Flaw, Skill }
import ./slate { Slate }

pub type Hour = lesson | quiz | correction

pub type Event =
  | lesson(Reaction)
  | quiz(Mark, last_wrong: Slate?)
  | cured(Flaw)
  | not_theirs(Flaw)
  | missed(Hour)
  | sum(Sum)
  | tutoring(pupils: List<Child>)
  | away

// The sum that's on a child's slate at home time.
pub data Sum { slate: Slate, tutor: Child?, has_doodle: Bool }

pub data Entry { day: Day, skill: Skill, event: Event }

pub type Logbook { pages: List<List<Entry>> }
  claim @pages.size == Child.all.size

pub fn Logbook.new() -> Logbook {
  Logbook { pages: List.filled(Child.all.size, List<Entry>()) }
}

pub fn Logbook.page(self, child: Child) -> [Entry] { @pages[Int(child)] }

pub fn Logbook.enter(edit self, child: Child, take entry: Entry) { @pages[Int(child)].push(entry) }
