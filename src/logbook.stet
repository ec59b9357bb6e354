// What the teacher has seen of each child, in the order it happened.
import bytes { Bytes }
import ./almanac { Almanac, Day }
import ./paper { Mark }
import ./pupil { Reaction }
import ./roster { Child }
import ./skills { Flaw, Skill }
import ./slate { Slate }

pub type Hour = lesson | quiz | correction

pub type Event =
  | lesson(Reaction)
  | quiz(Mark, last_wrong: Slate?)
  | cured(Flaw)
  | not_theirs(Flaw)
  | missed(Hour)
  | sum(Sum)
  | tutoring(pupils: List<Child>)
  | away

// The sum that's on a child's slate at home time.
pub data Sum { slate: Slate, tutor: Child?, has_doodle: Bool }

pub data Entry { day: Day, skill: Skill, event: Event }

// It says that the child was away exactly when they were, and names no tutor or pupil who was.
spec fn Entry.fits_attendance(self, child: Child, almanac: Almanac) -> Bool {
  (@event is :missed(_) | :away) == almanac.is_away(child, @day) and match @event {
    :sum(sum) => if sum.tutor is some(tutor) { not almanac.is_away(tutor, @day) } else { true }
    :tutoring(pupils) => every pupil in pupils { not almanac.is_away(pupil, @day) }
    else => true
  }
}

// It's a face or a doodle, which a quiet child never shows.
spec fn Event.shows_feeling(self) -> Bool {
  match self {
    :lesson(reaction) => reaction != :nods
    :sum(sum) => sum.has_doodle
    else => false
  }
}

pub spec fn Entry.could_be_seen(self, child: Child, almanac: Almanac) -> Bool {
  @fits_attendance(child, almanac) and not (child.is_quiet and @event.shows_feeling())
}

pub type Logbook { pages: List<List<Entry>> }
  claim @pages.size == Child.all.size
  // Nothing is ever rubbed out, so a slate stays as it was chalked.
  claim every method {
    every child: Child {
      kept = (old self).page(child)
      kept.size <= @page(child).size and @page(child)[..kept.size] == kept
    }
  }

pub Logbook is Bytes
claim every logbook: Logbook { bytes.try_decode<Logbook>(bytes.encode(logbook)) == logbook }

pub fn Logbook.new() -> Logbook {
  Logbook { pages: List.filled(Child.all.size, List<Entry>()) }
}

pub fn Logbook.page(self, child: Child) -> [Entry] { @pages[Int(child)] }

pub fn Logbook.enter(edit self, child: Child, take entry: Entry) {
  claim every other: Child {
    @page(other)
      == if other == child { (old self).page(other) + [entry] } else { (old self).page(other) }
  }

  @pages[Int(child)].push(entry)
}
