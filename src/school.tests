import ./helpers { pick }
import ./pupil { Mistake }
import ./seating { Group }
import ./working { work }

test "there are three hours in a day" {
  var school = School(1)
  _ = school.teach([:ada], :count)
  _ = school.quiz([:ada], :count)
  _ = school.correct([:ada], :twins)
  expect school.teach([:ada], :count) fails :no_hours_left
}

test "the bench seats six, and calling a child twice gives no second lesson" {
  var school = School(1)
  expect school.teach(Child.all[..7], :count) fails :bench_is_full(7)
  expect school.teach([], :count) fails :nobody_here
  expect school.teach(Child.all[..6], :count).size == 6
  expect school.teach([:ada, :ada], :count).size == 1
}

test "a lesson reaches those who are there, and leaves a gap for the rest" {
  var school = School { ..School(1), day: 7 }
  absent = Child.all.filter(child => school.is_away(child))[0]
  expect school.teach([absent], :fractions) fails :nobody_here
  expect school.teach([:ada, absent], :fractions) == [(:ada, :lost)]
  expect school.pupil(:ada).mind.belief(:fractions).firmness > 0
  expect school.pupil(absent).mind.belief(:fractions).method == :unknown
}

fn School.absent(self) -> List<Child> { Child.all.filter(child => @is_away(child)) }

test "a lesson's class is those on the bench, leaving out any who are away" {
  var school = School { ..School(1), day: 7 }, rng = random.new(1)
  bench = copy school.present()[..each(1..=6)]
  var expected = copy school.pupils
  _ = school.teach(bench + school.absent(), :fractions)
  for child in bench {
    _ = expected[Int(child)].attend_lesson(:fractions, bench.size, edit rng)
    expect school.pupil(child).mind.belief(:fractions).firmness
      == expected[Int(child)].mind.belief(:fractions).firmness
  }
}

test "a correction does more for a smaller class, and says who needed it" {
  var school = School { ..School(1), day: 7, pupils: List.filled(15, arriving_with(:free_ten)) }
  (class_size, firmness) = each((2, 100), (3, 90), (5, 82))
  bench = copy school.present()[..class_size]
  for is_needed in [true, false] {
    expect school.correct(bench + school.absent(), :free_ten)
      == bench.map(child => (child, is_needed))
    for child in bench {
      expect school.pupil(child).mind.belief(:borrow).firmness == firmness
    }
  }
}

test "a tutor's class is those who heed her, leaving out any who are away or too old" {
  var school = School { ..School(1), day: 2 }, seating = Seating()
  present = school.present()
  tutor = present[present.size - 2]
  heeding = present[..each(1..=8)]
  others = school.absent() + present.filter(child => child.age >= tutor.age)
  for child in others + heeding { seating.seat(child, :terns) }
  seating.set_exercise(:terns, :add)
  seating.appoint(:terns, tutor)

  var expected = copy school.pupils
  for child in heeding {
    expected[Int(child)].work_with_tutor(tutor, school.pupil(tutor).mind, :add, heeding.size)
  }

  school.end_day(seating)
  for child in heeding { expect school.pupil(child) == expected[Int(child)] }
  expect school.pupil(:ada).mind.belief(:add).firmness > 0
}

test "a tutor grows surer by explaining, and her pupil gets only as far as she had at noon" {
  var school = School(1), seating = Seating()
  _ = school.teach(Child.all[9..], :fractions)
  at_noon = school.pupil(:nell).mind.belief(:fractions)
  seating.seat(:ada, :terns)
  seating.set_exercise(:terns, :fractions)
  seating.appoint(:terns, :nell)
  school.end_day(seating)
  expect school.pupil(:nell).mind.belief(:fractions).firmness > at_noon.firmness
  expect school.pupil(:ada).mind.belief(:fractions) == at_noon
  expect school.slate(:nell) is none
}

test "a quiet child nods even when lost" {
  var school = School(1)
  expect school.teach([:ada, :ben], :divide) == [(:ada, :lost), (:ben, :nods)]
}

test "five children are quiet" {
  var school = School(1)
  child = each(Child.all)
  nods = school.teach([child], :count) == [(child, :nods)]
  expect nods == (child is :ben | :elsie | :hugh | :kit | :otto)
}

test "a quiz goes in the register" {
  var school = School(1)
  expect school.record(:otto).mark(:count) is none
  _ = school.quiz([:otto], :count)
  expect school.record(:otto).mark(:count) == :mastered
}

test "the register holds the last quiz, on that child's line alone" {
  var school = School(1)
  school.pupils[Int(Child.otto)] = arriving_with(:free_ten)
  _ = school.quiz([:otto], :borrow)
  expect school.record(:otto).mark(:borrow) == :mistaken
  _ = school.correct(Child.all[9..], :free_ten)
  _ = school.quiz([:otto], :borrow)
  expect school.record(:otto).mark(:borrow) == :nearly
  expect Child.all.filter(child => school.record(child) != Record()) == [:otto]
}

test "a tutor's mistake turns up on the pupils' slates, and is put down to the tutor" {
  var school = School(1), seating = Seating()
  school.pupils[Int(Child.otto)] = arriving_with(:upside_down)
  seating.set_exercise(:wrens, :borrow)
  seating.appoint(:wrens, :otto)
  school.end_day(seating)
  for child in seating.members(:wrens) {
    slate = school.slate(child) else panic("everyone was there")
    expect slate.working == work(slate.problem, [:upside_down])
    expect school.pupil(child).mistakes.last()
      == Mistake { flaw: :upside_down, origin: :caught(:otto) }
  }
}

fn arriving_with(flaw: Flaw) -> Pupil {
  var rng = random.new(1)
  loop {
    pupil = Pupil(:otto, edit rng)
    if pupil.mind.holds(flaw) { return pupil }
  }
}

test "a child who is sure doodles, right or wrong, unless they're quiet" {
  var school = School(1), seating = Seating()
  for child in [Child.nell, Child.otto] { school.pupils[Int(child)] = arriving_with(:free_ten) }
  skill = each(Skill.count, Skill.borrow, Skill.fractions)
  seating.set_exercise(:plovers, skill)
  school.end_day(seating)
  expect school.doodlers.has(:nell) == (skill != :fractions)
  expect not school.doodlers.has(:otto)
}

test "a child can master a skill alone, and doodles only on an afternoon that she began sure" {
  var school = School(1), seating = Seating()
  school.pupils[Int(Child.ada)] = arriving_with(:free_ten)
  _ = school.correct(Child.all[..3], :free_ten)
  seating.set_exercise(:wrens, :borrow)
  while not school.pupil(:ada).mind.has_mastered(:borrow) {
    expect school.day <= 3
    school.end_day(seating)
    expect not school.doodlers.has(:ada)
  }

  school.end_day(seating)
  expect school.doodlers.has(:ada)
  seating.set_exercise(:wrens, :fractions)
  school.end_day(seating)
  expect not school.doodlers.has(:ada)
}

test "the year is twenty days, and hours can't be saved up" {
  var school = School(1)
  for day in 1..=20 {
    expect school.day == day and school.hours_left == 3 and not school.is_over
    school.end_day(Seating())
  }

  expect school.is_over
  expect school.teach([:ada], :count) fails :no_hours_left
}

test "the autumn figure is what that child had mastered on the first day" (seed: u32) {
  var school = School(seed)
  first_day = school.pupils.map(pupil => Skill.all.count(skill => pupil.mind.has_mastered(skill)))
  while not school.is_over {
    _ = school.teach(school.present()[..4], :count)
    school.end_day(Seating())
  }

  expect school.examination().map(outcome => outcome.mastered_in_autumn) == first_day
}

fn School.expect_own_work(self, child: Child, slate: Slate) {
  expect slate == attempt(@pupil(child).mind, slate.problem)
  if @pupil(child).mind.has_mastered(slate.problem.skill()) { expect not slate.is_wrong() }
}

fn School.spend_day_at_random(edit self, edit seating: Seating, edit rng: Rng) {
  seating.seat(pick(Child.all, edit rng), pick(Group.all, edit rng))
  seating.set_exercise(pick(Group.all, edit rng), pick(Skill.all, edit rng))
  seating.appoint(pick(Group.all, edit rng), pick(Child.all, edit rng))
  _ = @teach(rng.sample(@present(), 5), pick(Skill.all, edit rng))
  _ = @correct(rng.sample(@present(), 5), pick(Flaw.all, edit rng))
  for (child, script) in @quiz(rng.sample(@present(), 5), pick(Skill.all, edit rng)) {
    for slate in script.slates { @expect_own_work(child, slate) }
    expect @record(child).mark(script.slates[0].problem.skill()) == script.mark
  }

  workers =
    Child.all.filter(child => seating.activity(child, @present()) is :alone(_) | :tutored(_, _))
  @end_day(seating)
  for child in workers {
    @expect_own_work(child, @slate(child) else panic("they did a sum"))
  }
}

test "through a haphazard year, slates, register and examination tell the truth" (seed: u32) {
  var school = School(seed), seating = Seating(), rng = random.stream(seed, 1)
  while not school.is_over {
    school.spend_day_at_random(edit seating, edit rng)
    for child in Child.all {
      credited = Skill.all.filter(skill => school.record(child).mark(skill) == :mastered)
      expect credited.all(skill => school.pupil(child).mind.has_mastered(skill))
    }
  }

  for outcome in school.examination() {
    for skill in Skill.all {
      is_passed = outcome.marks[Int(skill)] == :mastered
      expect is_passed == school.pupil(outcome.child).mind.has_mastered(skill)
    }
  }
}

test "a school reads back from its bytes, with the same luck to come" (seed: Int, skill: Skill) {
  var school = School(seed), seating = Seating()
  seating.appoint(:robins, :nell)
  for _ in 0..3 { school.end_day(seating) }
  _ = school.quiz([:milo, :nell, :otto], skill)

  var read_back = bytes.try_decode<School>(bytes.encode(school)) else panic("it can't be read")
  expect (read_back.day, read_back.hours_left, read_back.is_over) == (4, 2, false)
  expect read_back.pupils == school.pupils and read_back.autumn_minds == school.autumn_minds
  expect read_back.slates == school.slates and read_back.doodlers == school.doodlers
  expect read_back.register == school.register and read_back.almanac == school.almanac
  for _ in 0..4 { expect read_back.rng.next() == school.rng.next() }
}
