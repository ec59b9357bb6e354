import ./sample_minds { master_of, ready_for, sure_of }

test "a paper finds out any firm mistake, and passes a master" (seed: u32, flaw: Flaw) {
  var rng = random.new(seed)
  paper = Paper(flaw.skill, edit rng)
  expect paper.sit(sure_of(flaw)).mark == :mistaken
  expect paper.sit(master_of(flaw.skill)).mark == :mastered
}

test "a surer child gets further through the paper" {
  var rng = random.new(5), child = ready_for(:carry)
  paper = Paper(:carry, edit rng)
  expect paper.sit(child).mark == :not_begun
  for at, mark in [Mark.shaky, Mark.nearly, Mark.mastered] {
    child.learn_from_teacher(:carry, 35)
    expect paper.sit(child).mark == mark
    expect paper.sit(child).slates.size == at + 1
  }
}

test problems_reached {
  59  => 1
  60  => 2
  99  => 2
  100 => 3
}

test "two flaws that cancel out aren't taken for mastery" {
  var child = Mind()
  child.misunderstand(:twins)
  child.misunderstand(:first_finger)
  child.practice(:add, 100)
  script = Paper { skill: :add, problems: [:add(8, 5), :add(9, 4), :add(7, 6)] }.sit(child)
  expect script.slates.size == 3 and not script.slates.any(slate => slate.is_wrong())
  expect script.mark == :shaky
}

test "a child who can't count isn't nearly there in place value by a wrong rule" {
  var child = Mind()
  child.misunderstand(:teen_flip)
  child.practice(:place, 60)
  problems: List<Problem> = [:write_in_figures(305), :write_in_figures(742), :write_in_figures(314)]
  script = Paper { skill: :place, problems }.sit(child)
  expect script.slates.size == 2 and not script.slates.any(slate => slate.is_wrong())
  expect script.mark == :shaky
}
