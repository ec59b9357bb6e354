import ./sample_minds { master_of, ready_for, sure_of }

test "no amount of work makes up for a missing foundation" {
  var child = master_of(:add)
  for _ in 0..10 {
    child.learn_from_teacher(:carry, 100)
    child.learn_from_tutor(master_of(:carry), :carry, 100)
    child.practice(:carry, 100)
  }

  expect child.belief(:carry) == Belief { method: :sound, firmness: 50 }

  child.learn_from_teacher(:place, 100)
  child.practice(:carry, 50)
  expect child.has_mastered(:carry)
}

test "a beginner catches a tutor's mistake, and a master doesn't" {
  flaw = each(Flaw.all)
  var beginner = ready_for(flaw.skill), master = master_of(flaw.skill)
  beginner.learn_from_tutor(sure_of(flaw), flaw.skill, 20)
  master.learn_from_tutor(sure_of(flaw), flaw.skill, 100)
  expect beginner.flaws() == [flaw]
  expect master == master_of(flaw.skill)
}

test "a mistaken tutor soon undoes a half-learned method" {
  var child = ready_for(:borrow)
  child.learn_from_teacher(:borrow, 60)
  child.learn_from_tutor(sure_of(:free_ten), :borrow, 20)
  expect child.belief(:borrow) == Belief { method: :sound, firmness: 20 }
  child.learn_from_tutor(sure_of(:free_ten), :borrow, 20)
  expect child.holds(:free_ten)
}

test "a pupil gets no further than the tutor" {
  var tutor = Mind(), child = Mind()
  tutor.learn_from_teacher(:count, 60)
  child.learn_from_tutor(tutor, :count, 100)
  expect child == tutor

  child.learn_from_tutor(Mind(), :count, 100)
  expect child == tutor
}

test "a less sure tutor doesn't shake a pupil who agrees with them" {
  var tutor = Mind(), child = Mind()
  tutor.learn_from_teacher(:count, 30)
  child.learn_from_teacher(:count, 80)
  child.learn_from_tutor(tutor, :count, 20)
  expect child.belief(:count) == Belief { method: :sound, firmness: 80 }
}

test "a child who has a wrong rule doesn't make up another" {
  var child = sure_of(:free_ten)
  child.misunderstand(:gives_up)
  expect child == sure_of(:free_ten)
}

test "lessons wear a mistake down slowly" {
  var child = sure_of(:free_ten)
  for _ in 0..9 { child.learn_from_teacher(:borrow, 30) }
  expect child.holds(:free_ten)
  child.learn_from_teacher(:borrow, 30)
  expect child.belief(:borrow) == Belief { method: :sound, firmness: 30 }
}

test "only the right diagnosis cures a mistake at once" {
  var child = sure_of(:free_ten)
  child.correct(:upside_down, 30)
  expect child == sure_of(:free_ten)
  child.correct(:free_ten, 30)
  expect child.belief(:borrow) == Belief { method: :sound, firmness: 80 }
}

test "a correction is no practice for a learner who doesn't hold the mistake" {
  var child = ready_for(:borrow)
  child.learn_from_teacher(:borrow, 40)
  if each(false, true) { child.misunderstand(:free_ten) }
  before = child
  child.correct(:upside_down, 30)
  expect child == before
}

test "practice teaches nothing to a child who has no method" {
  var child = Mind()
  child.practice(:count, 100)
  expect child == Mind()
}
