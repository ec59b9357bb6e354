import ./sample_minds { master_of, ready_for, sure_of }

test "a paper finds out any firm mistake, and passes a master" (seed: u32, flaw: Flaw) {
  var rng = random.new(seed)
  paper = Paper(flaw.skill, edit rng)
  expect paper.sit(sure_of(flaw)).mark == :mistaken
  expect paper.sit(master_of(flaw.skill)).mark == :mastered
}

test "a surer child gets further through the paper" {
  var rng = random.new(5), mind = ready_for(:carry)
  paper = Paper(:carry, edit rng)
  expect paper.sit(mind).mark == :not_begun
  for at, mark in [Mark.shaky, Mark.nearly, Mark.mastered] {
    mind.learn_from_teacher(:carry, 35)
    expect paper.sit(mind).mark == mark
    expect paper.sit(mind).slates.size == at + 1
  }
}

test problems_reached {
  59  => 1
  60  => 2
  99  => 2
  100 => 3
}

test "two flaws that cancel out aren't taken for mastery" {
  var mind = Mind()
  mind.misunderstand(:twins)
  mind.misunderstand(:first_finger)
  mind.practice(:add, 100)
  script = Paper { skill: :add, problems: [:add(8, 5), :add(9, 4), :add(7, 6)] }.sit(mind)
  expect script.slates.size == 3 and not script.slates.any(slate => slate.is_wrong())
  expect script.mark == :shaky
}

test "a child who can't count isn't nearly there in place value by a wrong rule" {
  var mind = Mind()
  mind.misunderstand(:teen_flip)
  mind.practice(:place, 60)
  problems: List<Problem> = [:write_in_figures(305), :write_in_figures(742), :write_in_figures(314)]
  script = Paper { skill: :place, problems }.sit(mind)
  expect script.slates.size == 2 and not script.slates.any(slate => slate.is_wrong())
  expect script.mark == :shaky
}
