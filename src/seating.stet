// The standing orders for the afternoons: who sits where, at what exercise, under which tutor.
import bytes { Bytes }
import ./roster { Child }
import ./skills { Skill }

// The room's six tables. Their initials differ from the children's.
pub table Group | title: Str | first_exercise: Skill {
  wrens         | "Wrens"    | :count
  robins        | "Robins"   | :subtract
  swifts        | "Swifts"   | :carry
  plovers       | "Plovers"  | :times
  quails        | "Quails"   | :add
  terns         | "Terns"    | :borrow
}

table group_for(age: Int) -> Group {
  6..=7   => :wrens
  8..=9   => :robins
  10..=11 => :swifts
  else    => :plovers
}

pub type Activity = away | alone(Skill) | tutored(Skill, tutor: Child) | tutoring(Skill)

pub type Seating { groups: List<Group>, exercises: List<Skill>, tutors: List<Child?> }
  claim @groups.size == Child.all.size
  claim @exercises.size == Group.all.size and @tutors.size == Group.all.size
  // A tutor has one group.
  claim every one in Group.all, other in Group.all {
    if @tutors[Int(one)] is not none and @tutors[Int(one)] == @tutors[Int(other)] { one == other }
  }

pub Seating is Bytes
claim every seating: Seating { bytes.try_decode<Seating>(bytes.encode(seating)) == seating }

// As the last teacher left it: by age, and with no tutors.
pub fn Seating.new() -> Seating {
  Seating {
    groups: Child.all.map(child => group_for(child.age)),
    exercises: Group.all.map(group => group.first_exercise),
    tutors: List.filled(Group.all.size, none),
  }
}

pub fn Seating.group_of(self, child: Child) -> Group { @groups[Int(child)] }
pub fn Seating.exercise(self, group: Group) -> Skill { @exercises[Int(group)] }
pub fn Seating.tutor(self, group: Group) -> Child? { @tutors[Int(group)] }

pub fn Seating.members(self, group: Group) -> List<Child> {
  Child.all.filter(child => @group_of(child) == group)
}

pub fn Seating.group_led_by(self, tutor: Child) -> Group? {
  Group.all.first_where(group => @tutor(group) == tutor)
}

pub fn Seating.is_tutor(self, child: Child) -> Bool { @group_led_by(child) is not none }

pub fn Seating.seat(edit self, child: Child, group: Group) { @groups[Int(child)] = group }

pub fn Seating.set_exercise(edit self, group: Group, skill: Skill) {
  @exercises[Int(group)] = skill
}

pub fn Seating.dismiss_tutor(edit self, group: Group) { @tutors[Int(group)] = none }

// A child tutors one group at a time, and so gives up any other.
pub fn Seating.appoint(edit self, group: Group, tutor: Child) {
  if @group_led_by(tutor) is some(former) { @dismiss_tutor(former) }
  @tutors[Int(group)] = tutor
}

// A child heeds only an older one, and one tutor won't be taught by another.
pub fn Seating.heeds(self, child: Child, tutor: Child) -> Bool {
  child.age < tutor.age and not @is_tutor(child)
}

pub fn Seating.pupils_of(self, tutor: Child, present: [Child]) -> List<Child> {
  present.filter(child => @tutor(@group_of(child)) == tutor and @heeds(child, tutor))
}

pub fn Seating.activity(self, child: Child, present: [Child]) -> Activity {
  claim (result == :away) == not present.has(child)
  claim if result is :tutored(_, tutor) { present.has(tutor) and tutor.age > child.age }

  // Children do the exercise that's set for their own table, under that table's tutor.
  claim if result is :alone(skill) | :tutored(skill, _) { skill == @exercise(@group_of(child)) }
  claim if result is :tutored(_, tutor) { @tutor(@group_of(child)) == tutor }

  // Whoever is younger than their table's tutor is tutored, unless they're a tutor too.
  claim if @tutor(@group_of(child)) is some(tutor) and present.has(tutor) and present.has(child) {
    (result is :tutored(_, _))
      == (child.age < tutor.age and every other: Group { @tutor(other) != child })
  }

  if not present.has(child) { return :away }
  if @group_led_by(child) is some(charge) and not @pupils_of(child, present).is_empty() {
    return :tutoring(@exercise(charge))
  }

  group = @group_of(child)
  if @tutor(group) is some(tutor) and present.has(tutor) and @heeds(child, tutor) {
    return :tutored(@exercise(group), tutor)
  }

  :alone(@exercise(group))
}

// Whoever is tutored has a tutor who spends the afternoon explaining that skill, and who counts
// them as one of the class.
pub proof fn tutor_and_pupil_agree(seating: Seating, child: Child, present: [Child]) {
  claim if seating.activity(child, present) is :tutored(skill, tutor) {
    seating.pupils_of(tutor, present).has(child)
      and seating.activity(tutor, present) == :tutoring(skill)
  }
}
