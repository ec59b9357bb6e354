import ./mind { Belief }
import ./sample_minds { master_of, ready_for, sure_of }

fn average(mind: Mind) -> Pupil {
  mistakes = mind.flaws().map(flaw => Mistake { flaw, origin: :brought })
  Pupil { mind, mistakes, quickness: 100 }
}

test "a face shows how a lesson is going" {
  expect average(Mind()).reaction(:carry) == :lost
  expect average(ready_for(:carry)).reaction(:carry) == :follows
  expect average(sure_of(:crowding)).reaction(:carry) == :objects
  expect average(master_of(:carry)).reaction(:carry) == :bored
}

test "a smaller class learns more" {
  var rng = random.new(1), few = average(Mind()), many = average(Mind())
  _ = few.attend_lesson(:count, 2, edit rng)
  _ = many.attend_lesson(:count, 6, edit rng)
  expect few.mind.belief(:count).firmness > many.mind.belief(:count).firmness
}

// How sure a beginner is of counting after one lesson, and after one afternoon with a tutor.
fn first_gains(class_size: Int, quickness: Quickness) -> (Int, Int) {
  beginner = Pupil { mind: Mind(), quickness }
  var rng = random.new(1), taught = copy beginner, tutored = copy beginner
  _ = taught.attend_lesson(:count, class_size, edit rng)
  tutored.work_with_tutor(:otto, master_of(:count), :count, class_size)
  (taught.mind.belief(:count).firmness, tutored.mind.belief(:count).firmness)
}

test first_gains {
  1, 100 => (50, 34)
  2, 100 => (50, 34)
  3, 100 => (40, 26)
  4, 100 => (40, 26)
  5, 100 => (32, 17)
  6, 100 => (32, 17)
  7, 100 => (32, 7)
  1, 80  => (40, 27)
  1, 120 => (60, 40)
}

test "a child who is lost takes in half of a lesson" {
  var rng = random.new(1), pupil = average(Mind())
  _ = pupil.attend_lesson(:add, 1, edit rng)
  expect pupil.mind.belief(:add).firmness == 25
}

test "working alone drives a method in, right or wrong, and explaining it does so faster" {
  var rng = random.new(1), mind = learner(60)
  if each(false, true) { mind.misunderstand(:crowding) }
  method = mind.belief(:carry).method
  var pupil = average(mind)
  pupil.work_alone(:carry, edit rng)
  expect pupil.mind.belief(:carry) == Belief { method, firmness: 66 }
  pupil.explain(:carry)
  expect pupil.mind.belief(:carry) == Belief { method, firmness: 76 }
}

// How many of a thousand such children come out of one lesson with a misunderstanding.
fn muddled_by_a_lesson(mind: Mind) -> Int {
  var rng = random.new(1), total = 0
  for _ in 0..1000 {
    var pupil = average(mind)
    _ = pupil.attend_lesson(:carry, 4, edit rng)
    total += pupil.mistakes.count(mistake => mistake.origin == :muddled)
  }

  total
}

test "a gap in the foundations breeds misunderstandings" {
  expect muddled_by_a_lesson(Mind()) > 3 * muddled_by_a_lesson(ready_for(:carry))
  expect muddled_by_a_lesson(master_of(:carry)) == 0
}

fn learner(firmness: Firmness) -> Mind {
  var mind = ready_for(:carry)
  mind.learn_from_teacher(:carry, firmness)
  mind
}

test "with the foundations in place, only a first lesson can breed a mistake" {
  expect muddled_by_a_lesson(ready_for(:carry)) > 0
  expect muddled_by_a_lesson(learner(10)) == 0
}

// How many of a thousand such children make up a mistake in one afternoon alone.
fn invented_alone(mind: Mind) -> Int {
  var rng = random.new(1), total = 0
  for _ in 0..1000 {
    var pupil = average(mind)
    pupil.work_alone(:carry, edit rng)
    total += pupil.mistakes.count(mistake => mistake.origin == :invented)
  }

  total
}

test "working alone breeds mistakes only in the unsure, and most in those with nothing to go on" {
  var unfounded = Mind()
  unfounded.learn_from_teacher(:carry, mastery)
  unsure = invented_alone(learner(49))
  expect invented_alone(learner(50)) == 0
  expect unsure > 0
  expect invented_alone(ready_for(:carry)) > 2 * unsure
  expect invented_alone(unfounded) > 2 * unsure
}

test "some children are slower than the average, and some quicker" {
  var rng = random.new(1)
  paces = Child.all.map(child => Pupil(child, edit rng).quickness)
  expect paces.any(pace => pace < 100) and paces.any(pace => pace > 100)
}

test "a lesson doesn't drive in a mistake that the child came with, or take the blame for it" {
  var rng = random.new(1), misled = average(Mind())
  misled.work_with_tutor(:otto, sure_of(:standstill), :subtract, 7)
  for _ in 0..100 {
    var pupil = copy misled
    _ = pupil.attend_lesson(:subtract, 1, edit rng)
    expect pupil.mistakes.filter(mistake => mistake.flaw == :standstill) == misled.mistakes
    expect not pupil.mind.holds(:standstill)
  }
}

test "a caught mistake is traced to its tutor, once" {
  var pupil = average(ready_for(:borrow))
  for _ in 0..3 { pupil.work_with_tutor(:otto, sure_of(:gives_up), :borrow, 3) }
  expect pupil.mistakes == [Mistake { flaw: :gives_up, origin: :caught(:otto) }]
}

test "nobody arrives up to standard, and what they bring is on record" (seed: u32, child: Child) {
  var rng = random.new(seed)
  pupil = Pupil(child, edit rng)
  expect Skill.all.count(skill => pupil.mind.has_mastered(skill)) < child.standard()
  expect pupil.mistakes.map(mistake => mistake.flaw) == pupil.mind.flaws()
}
