// The syllabus: what there is to learn, what each skill rests on, and how it can be misunderstood.

// A skill comes after its foundations.
pub table Skill | title: Str         | foundations: List<Skill> {
  count         | "counting"         | []
  add           | "adding"           | [:count]
  subtract      | "taking away"      | [:count]
  place         | "place value"      | [:count]
  carry         | "carrying"         | [:add, :place]
  borrow        | "borrowing"        | [:subtract, :place]
  times         | "times tables"     | [:add]
  multiply      | "multiplying"      | [:times, :carry]
  divide        | "short division"   | [:times, :borrow]
  fractions     | "adding fractions" | [:multiply, :divide]
}

// A misunderstanding: a wrong rule that a child follows faithfully.
pub table Flaw    | skill: Skill | habit: Str {
  circling        | :count       | "goes round the same ten again: 38, 39, 30"
  twins           | :count       | "leaves out the twin numbers 11, 22, 33"
  first_finger    | :add         | "counts the starting number as the first step up"
  ten_fingers     | :add         | "runs out of fingers at ten, and starts again at one"
  standstill      | :subtract    | "counts the starting number as the first step back"
  skip_ten        | :subtract    | "leaves out ten when counting back"
  as_heard        | :place       | "writes the hundreds in full, and the rest after them"
  no_zero         | :place       | "writes nothing for an empty place"
  teen_flip       | :place       | "writes a teen in the order it's said: 41 for fourteen"
  lost_carry      | :carry       | "never carries the ten"
  crowding        | :carry       | "writes both figures of the ones under the line"
  wrong_carry     | :carry       | "writes the tens figure, and carries the ones"
  upside_down     | :borrow      | "takes the smaller figure from the larger, top or bottom"
  free_ten        | :borrow      | "borrows a ten without taking it from the tens"
  gives_up        | :borrow      | "writes 0 when the top figure is too small"
  from_zero       | :times       | "starts the table at 0, and ends one step short"
  tail_off        | :times       | "knows five steps of a table, then goes on in ones"
  early_carry     | :multiply    | "adds the carry before multiplying the tens"
  ones_only       | :multiply    | "multiplies the ones, and only brings down the tens"
  no_leftovers    | :divide      | "throws away what's left over from each figure"
  closed_gap      | :divide      | "writes no 0 where the divisor won't go"
  straight_across | :fractions   | "adds the tops, and adds the bottoms"
  same_tops       | :fractions   | "finds a common bottom, but leaves the tops alone"
}

pub fn Skill.flaws(self) -> List<Flaw> { Flaw.all.filter(flaw => flaw.skill == self) }

// Whether `other` is under this skill, however far down.
pub fn Skill.rests_on(self, other: Skill) -> Bool {
  @foundations.any(foundation => foundation == other or foundation.rests_on(other))
}

// Whether the flaw can spoil a sum that's set in this skill.
pub fn Flaw.can_show_in(self, skill: Skill) -> Bool {
  skill == @skill or match @skill {
    :count => self == :twins and skill is :add | :carry
    :add => skill == :carry
    :subtract => skill == :borrow
    :carry => skill == :multiply
    :times => skill is :multiply | :divide | :fractions
    :place | :borrow | :multiply | :divide | :fractions => false
  }
}

// The name that the player reads and types.
pub fn Flaw.word(self) -> Text { @name.replace("_", "-") }

test "a skill comes after its foundations, and has two or three flaws" {
  skill = each(Skill.all)
  expect skill.foundations.all(foundation => Int(foundation) < Int(skill))
  expect 2 <= skill.flaws().size <= 3
}

test "a skill rests on its foundations, and on theirs" {
  under = Skill.all.filter(skill => Skill.multiply.rests_on(skill))
  expect under == [:count, :add, :place, :carry, :times]
}
