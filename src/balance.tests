// Stand-in teachers play whole years, to check that care is rewarded. They see only what a player
// sees: faces, slates and the register.
import ./roster { Child }
import ./school { School, bench_seats }
import ./seating { Group, Seating }
import ./skills { Flaw, Skill }
import ./slate { Slate }
import ./working { work }

type Tutors = nobody | eldest | quizzed
data Style { tutors: Tutors, reads_slates: Bool }

type Teacher {
  style: Style,
  school: School,
  progress: Map<(Child, Skill), Int> = Map(),  // a guess, where 100 is worth a quiz
  suspects: Map<Child, Flaw> = Map(),
}

fn Teacher.has_passed(self, child: Child, skill: Skill) -> Bool {
  @school.record(child).mark(skill) == :mastered
}

fn Teacher.guess(self, child: Child, skill: Skill) -> Int {
  @progress.get((child, skill)) else if Int(skill) < child.age - 6 { 100 } else { 0 }
}

// Quizzes are dear, so very early skills and long-practiced ones are taken on trust.
fn Teacher.seems_to_know(self, child: Child, skill: Skill) -> Bool {
  @has_passed(child, skill) or Int(skill) < child.age - 9 or @guess(child, skill) >= 130
}

// Those here whose first missing skill is this one, and who aren't yet up to standard.
fn Teacher.learners(self, skill: Skill) -> List<Child> {
  @school.present().filter(child => {
    Skill.all.first_where(next => not @seems_to_know(child, next)) == skill
      and Int(skill) < child.standard()
  })
}

fn Teacher.diagnose(edit self, child: Child, slate: Slate) {
  if not @style.reads_slates or not slate.is_wrong() { return }
  if Flaw.all.first_where(flaw => slate.working == work(slate.problem, [flaw])) is some(found) {
    @suspects[child] = found
    @progress[(child, found.skill)] = 50
  }
}

type Hour = quiz(Skill) | correct(Flaw) | teach(Skill)

fn Teacher.bench_for(self, hour: Hour) -> List<Child> {
  wanted = match hour {
    :quiz(skill) => @learners(skill).filter(child => @guess(child, skill) >= 100)
    :teach(skill) =>
      @learners(skill).filter(child => @guess(child, skill) < 100 and not @suspects.has(child))
    :correct(flaw) => @school.present().filter(child => @suspects.get(child) == flaw)
  }

  copy wanted.last_items(bench_seats)
}

fn Teacher.spend(edit self, hour: Hour, bench: [Child]) {
  match hour {
    :quiz(skill) => for (child, script) in @school.quiz(bench, skill) {
      @progress[(child, skill)] = 35 * min(script.slates.size, 2)
      for slate in script.slates { @diagnose(child, slate) }
    }
    :teach(skill) => for (child, _) in @school.teach(bench, skill) {
      @progress[(child, skill)] = @guess(child, skill) + 38
    }
    :correct(flaw) => for (child, _) in @school.correct(bench, flaw) {
      _ = @suspects.swap_remove(child)
    }
  }
}

// Each hour goes to whatever serves the most children. A mistake counts double.
fn Teacher.morning(edit self) {
  hours = Skill.all.flat_map(skill => [Hour.quiz(skill), Hour.teach(skill)])
    + Flaw.all.map(flaw => Hour.correct(flaw))
  while @school.hours_left > 0 {
    hour = hours.reversed()
        .max_by(one => @bench_for(one).size * if one is :correct(_) { 2 } else { 1 })
      else return
    bench = @bench_for(hour)
    if bench.is_empty() { return }
    @spend(hour, bench)
  }
}

fn Teacher.choose_tutor(self, skill: Skill, pupils: [Child], seating: Seating) -> Child? {
  free = @school.present().filter(tutor => {
    not seating.is_tutor(tutor) and pupils.any(child => child.age < tutor.age)
  })

  match @style.tutors {
    :nobody => none
    :eldest => free.last()
    :quizzed => free.last_where(tutor => @has_passed(tutor, skill))
  }
}

fn Teacher.afternoon(edit self) {
  var seating = Seating()
  wanted = Skill.all.reversed().filter(skill => not @learners(skill).is_empty())
  for at, skill in wanted.first_items(Group.all.size) {
    group = Group.all[at]
    pupils = @learners(skill)
    tutor = @choose_tutor(skill, pupils, seating)
    seating.set_exercise(group, skill)
    if tutor is some(chosen) { seating.appoint(group, chosen) }
    for child in pupils {
      seating.seat(child, group)
      @progress[(child, skill)] = @guess(child, skill) + if tutor is none { 5 } else { 22 }
    }
  }

  workers = @school.present().filter(child => not seating.is_tutor(child))
  @school.end_day(seating)
  for child in workers {
    if @school.slate(child) is some(slate) { @diagnose(child, slate) }
  }
}

// How many children are up to standard in the spring.
fn score(style: Style, seed: Int) -> Int {
  var teacher = Teacher { style, school: School(seed) }
  while not teacher.school.is_over {
    teacher.morning()
    teacher.afternoon()
  }

  teacher.school.examination().count(outcome => outcome.meets_standard())
}

fn total_of_ten_years(tutors: Tutors, reads_slates: Bool) -> Int {
  List.filled_by(10, seed => score(Style { tutors, reads_slates }, seed)).sum()
}

test "tutors, quizzing the tutors and reading slates each pay" {
  set_time_limit(120s)
  careful = total_of_ten_years(:quizzed, reads_slates: true)
  single_handed = total_of_ten_years(:nobody, reads_slates: true)
  unobservant = total_of_ten_years(:quizzed, reads_slates: false)
  trusting = total_of_ten_years(:eldest, reads_slates: false)
  expect careful >= 75
  expect careful >= single_handed + 20
  expect careful >= unobservant + 20
  expect unobservant >= trusting + 20
}

test "a teacher who does nothing brings nobody up to standard" (seed: u32) {
  var idle = School(seed)
  while not idle.is_over { idle.end_day(Seating()) }
  expect not idle.examination().any(outcome => outcome.meets_standard())
}
