import ./sample_minds { master_of, ready_for, sure_of }

test "no amount of work makes up for a missing foundation" {
  var mind = master_of(:add)
  for _ in 0..10 {
    mind.learn_from_teacher(:carry, 100)
    mind.learn_from_tutor(master_of(:carry), :carry, 100)
    mind.practice(:carry, 100)
  }

  expect mind.belief(:carry) == Belief { method: :sound, firmness: 50 }

  mind.learn_from_teacher(:place, 100)
  mind.practice(:carry, 50)
  expect mind.has_mastered(:carry)
}

test "a beginner catches a tutor's mistake, and a master doesn't" {
  flaw = each(Flaw.all)
  var beginner = ready_for(flaw.skill), master = master_of(flaw.skill)
  beginner.learn_from_tutor(sure_of(flaw), flaw.skill, 20)
  master.learn_from_tutor(sure_of(flaw), flaw.skill, 100)
  expect beginner.flaws() == [flaw]
  expect master == master_of(flaw.skill)
}

test "a mistaken tutor soon undoes a half-learned method" {
  var mind = ready_for(:borrow)
  mind.learn_from_teacher(:borrow, 60)
  mind.learn_from_tutor(sure_of(:free_ten), :borrow, 20)
  expect mind.belief(:borrow) == Belief { method: :sound, firmness: 20 }
  mind.learn_from_tutor(sure_of(:free_ten), :borrow, 20)
  expect mind.holds(:free_ten)
}

test "a pupil gets no further than the tutor" {
  var tutor = Mind(), mind = Mind()
  tutor.learn_from_teacher(:count, 60)
  mind.learn_from_tutor(tutor, :count, 100)
  expect mind == tutor

  mind.learn_from_tutor(Mind(), :count, 100)
  expect mind == tutor
}

test "a less sure tutor doesn't shake a pupil who agrees with them" {
  var tutor = Mind(), mind = Mind()
  tutor.learn_from_teacher(:count, 30)
  mind.learn_from_teacher(:count, 80)
  mind.learn_from_tutor(tutor, :count, 20)
  expect mind.belief(:count) == Belief { method: :sound, firmness: 80 }
}

test "a child who has a wrong rule doesn't make up another" {
  var mind = sure_of(:free_ten)
  mind.misunderstand(:gives_up)
  expect mind == sure_of(:free_ten)
}

test "lessons wear a mistake down slowly" {
  var mind = sure_of(:free_ten)
  for _ in 0..9 { mind.learn_from_teacher(:borrow, 30) }
  expect mind.holds(:free_ten)
  mind.learn_from_teacher(:borrow, 30)
  expect mind.belief(:borrow) == Belief { method: :sound, firmness: 30 }
}

test "only the right diagnosis cures a mistake at once" {
  var mind = sure_of(:free_ten)
  mind.correct(:upside_down, 30)
  expect mind == sure_of(:free_ten)
  mind.correct(:free_ten, 30)
  expect mind.belief(:borrow) == Belief { method: :sound, firmness: 80 }
}

test "a correction is no practice for a learner who doesn't hold the mistake" {
  var mind = ready_for(:borrow)
  mind.learn_from_teacher(:borrow, 40)
  if each(false, true) { mind.misunderstand(:free_ten) }
  before = mind
  mind.correct(:upside_down, 30)
  expect mind == before
}

test "practice teaches nothing to a child who has no method" {
  var mind = Mind()
  mind.practice(:count, 100)
  expect mind == Mind()
}
