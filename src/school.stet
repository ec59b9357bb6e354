// The whole state of a year. Mornings are the teacher's three hours, and afternoons are seat work.
// The children's minds are private to this module, so no report can peek at them before spring.
import bytes { Bytes }
import random { Rng }
import ./almanac { Almanac, Day, last_day }
import ./exam { Outcome, examine }
import ./mind {
  Mind, changes_only, is_corrected, is_drawn_toward, is_driven_in, is_limited_by_tutor,
  is_passed_on, is_taught, keeps_mastery, mastery,
}
import ./paper { Paper, Script }
import ./problems { draw }
import ./pupil { Pupil, Reaction, is_blamed_on }
import ./register { Record }
import ./roster { Child }
import ./seating { Activity, Seating }
import ./skills { Flaw, Skill }
import ./slate { Slate, attempt }

pub const hours_per_day = 3
pub const bench_seats = 6

type Hours = Int where 0 <= it <= hours_per_day

pub type Refusal = no_hours_left | nobody_here | bench_is_full(called: Int)

pub type School {
  pub readonly day: Day = 1,
  pub readonly hours_left: Hours = hours_per_day,
  pub readonly almanac: Almanac,
  pub readonly is_over: Bool = false,
  pub readonly doodlers: List<Child> = [],  // who had time to spare on the last afternoon
  slates: Map<Child, Slate> = Map(),        // the last sum that each child did at their table
  pupils: List<Pupil>,
  autumn_minds: List<Mind>,
  register: List<Record>,
  rng: Rng,
} where pupils.size == 15 and register.size == 15
  // The register never credits a child with a skill that they haven't mastered.
  claim every child in Child.all { @register[Int(child)].is_true_of(@pupils[Int(child)].mind) }
  // An absent pupil learns nothing that day, whatever goes on in the school.
  claim every method {
    every child: Child {
      if (old self).is_away(child) { @pupil(child) == (old self).pupil(child) }
    }
  }
  // Nor can a child stop being absent partway through the day.
  claim every method { @almanac == old @almanac }
  // Nothing that goes on in the school costs a child a skill that they've mastered.
  claim every method {
    every child: Child {
      keeps_mastery((old self).pupil(child).mind, @pupil(child).mind)
    }
  }
  // A quiet child never doodles.
  claim every child in @doodlers { not child.is_quiet }
  // What each child knew on the first day is kept for the spring.
  claim @autumn_minds.size == @pupils.size
  claim every method { @autumn_minds == old @autumn_minds }
  // The teacher has three hours a day: none comes back until the next morning, when all three do.
  claim every method {
    if @day == old @day {
      @hours_left <= old @hours_left
    } else {
      @day == old @day + 1 and @hours_left == 3
    }
  }

// Its parts are proved to read back. The whole is only tested, since the prover can't show that of
// an Rng.
pub School is Bytes

pub fn School.new(seed: Int) -> School {
  claim result.day == 1 and result.hours_left == 3
  claim every child: Child { result.autumn_minds[Int(child)] == result.pupil(child).mind }

  // Nobody in the school is blamed for what the children arrive with.
  claim every child: Child {
    every mistake in result.pupil(child).mistakes { mistake.origin == :brought }
  }

  var rng = random.new(seed)
  almanac = Almanac(edit rng)
  pupils = Child.all.map(child => Pupil(child, edit rng))
  autumn_minds = pupils.map(pupil => copy pupil.mind)
  School { almanac, pupils, autumn_minds, register: List.filled(Child.all.size, Record()), rng }
}

fn School.pupil(self, child: Child) -> read Pupil { @pupils[Int(child)] }

pub fn School.record(self, child: Child) -> Record { @register[Int(child)] }

pub fn School.is_away(self, child: Child) -> Bool { @almanac.is_away(child, @day) }

pub fn School.away_among(self, children: [Child]) -> List<Child> {
  children.filter(child => @is_away(child))
}

pub fn School.present(self) -> List<Child> {
  claim every child: Child { result.has(child) == not @is_away(child) }
  claim result.all_distinct(child => child)

  Child.all.filter(child => not @is_away(child))
}

spec fn School.bench(self, called: [Child]) -> [Child] {
  Child.all.filter(child => not @is_away(child)).filter(child => called.has(child))
}

spec fn School.can_call_up(self, called: [Child]) -> Bool {
  @hours_left > 0 and 1 <= @bench(called).size <= 6
}

// Spends an hour, and returns those who come to the bench for it, each once.
fn School.call_up(edit self, called: [Child]) -> List<Child> {
  claim succeeds == (old self).can_call_up(called)
  claim if succeeds {
    result == (old self).bench(called) and result.all_distinct(child => child)
  }

  claim if succeeds {
    every child: Child {
      result.has(child) == (called.has(child) and not @is_away(child))
    }
  }

  bench = @present().filter(child => called.has(child))
  if @hours_left == 0 { fail Refusal.no_hours_left }
  if bench.is_empty() { fail Refusal.nobody_here }
  if bench.size > bench_seats { fail Refusal.bench_is_full(bench.size) }
  @hours_left -= 1
  bench
}

pub fn School.teach(edit self, called: [Child], skill: Skill) -> List<(Child, Reaction)> {
  claim succeeds == (old self).can_call_up(called)
  claim if fails { identical(self, old self) } else { @hours_left == old @hours_left - 1 }

  // A lesson reaches only those who were called, and only in the skill that's taught.
  claim every child: Child {
    (called.has(child) or @pupil(child) == (old self).pupil(child))
      and changes_only(skill, (old self).pupil(child).mind, @pupil(child).mind)
  }

  // It does teach each of them who is there.
  claim every child: Child {
    if succeeds and called.has(child) and not @is_away(child) {
      is_taught(skill, (old self).pupil(child).mind, @pupil(child).mind)
    }
  }

  // It's blamed for just the mistakes that children leave with and didn't come with.
  claim every child: Child {
    is_blamed_on(:muddled, (old self).pupil(child), @pupil(child))
  }

  // Only those who are there show a face, and a quiet one just nods.
  claim if succeeds {
    every (child, reaction) in result {
      not @is_away(child) and if child.is_quiet { reaction == :nods }
    }
  }

  bench = @call_up(called)
  var reactions = List<(Child, Reaction)>()
  for at, child in bench {
    invariant every other: Child {
      is_blamed_on(:muddled, (old self).pupil(other), @pupil(other))
        and if bench[..at].has(other) {
          is_taught(skill, (old self).pupil(other).mind, @pupil(other).mind)
        } else {
          @pupil(other) == (old self).pupil(other)
        }
    }

    reaction = @pupils[Int(child)].attend_lesson(skill, bench.size, edit @rng)
    reactions.push((child, if child.is_quiet { :nods } else { reaction }))
  }

  reactions
}

// Returns, for each child who came, whether this was their mistake.
pub fn School.correct(edit self, called: [Child], flaw: Flaw) -> List<(Child, Bool)> {
  claim succeeds == (old self).can_call_up(called)
  claim if fails { identical(self, old self) } else { @hours_left == old @hours_left - 1 }

  // It cures those on the bench who hold the mistake, and does nothing for anyone else.
  claim every child: Child {
    if succeeds and called.has(child) and not @is_away(child) {
      is_corrected(flaw, (old self).pupil(child).mind, @pupil(child).mind)
    } else {
      @pupil(child) == (old self).pupil(child)
    }
  }

  // A mistake that's cured stays on record, so the spring report still says who handed it down.
  claim every child: Child { @pupil(child).mistakes == (old self).pupil(child).mistakes }

  // Only those who are there answer, and each says truly whether the mistake was theirs.
  claim if succeeds {
    every (child, was_held) in result {
      not @is_away(child) and was_held == (old self).pupil(child).mind.holds(flaw)
    }
  }

  bench = @call_up(called)
  var outcomes = List<(Child, Bool)>()
  for at, child in bench {
    invariant every other: Child {
      if bench[..at].has(other) {
        is_corrected(flaw, (old self).pupil(other).mind, @pupil(other).mind)
      } else {
        @pupil(other) == (old self).pupil(other)
      }
    }

    outcomes.push((child, @pupils[Int(child)].hear_correction(flaw, bench.size)))
  }

  outcomes
}

pub fn School.quiz(edit self, called: [Child], skill: Skill) -> List<(Child, Script)> {
  claim succeeds == (old self).can_call_up(called)
  claim if fails { identical(self, old self) } else { @hours_left == old @hours_left - 1 }
  claim @pupils == old @pupils

  // Everyone on the bench hands in a script, and it's their own work, truly marked.
  claim if succeeds {
    result.map(((child, _)) => child) == (old self).bench(called)
  }

  claim if succeeds {
    every (child, script) in result {
      script.mark.is_true_of(@pupil(child).mind, skill)
        and every slate in script.slates { slate.is_work_of(@pupil(child).mind, skill) }
    }
  }

  // Each mark goes in the register.
  claim if succeeds {
    every (child, script) in result { @record(child).mark(skill) == script.mark }
  }

  bench = @call_up(called)
  paper = Paper(skill, edit @rng)
  var scripts = List<(Child, Script)>()
  for child in bench {
    script = paper.sit(@pupil(child).mind)
    @register[Int(child)].enter(skill, script.mark)
    scripts.push((child, script))
  }

  scripts
}

pub fn School.slate(self, child: Child) -> Slate? { @slates.get(child) }

// The slate of a child who has done an exercise.
pub fn School.slate_of_worker(self, child: Child) -> Slate {
  @slate(child) else panic("a child who worked has a slate")
}

// A child who is sure of a method finishes early, whether or not it's the right one.
fn School.would_doodle(self, child: Child, skill: Skill) -> Bool {
  not child.is_quiet and @pupil(child).mind.belief(skill).firmness == mastery
}

// An afternoon that's spent in this way may leave the child as `after`.
spec fn School.may_leave(self, child: Child, activity: Activity, after: Pupil) -> Bool {
  before = @pupil(child)
  match activity {
    :away => after == before
    :alone(skill) =>
      changes_only(skill, before.mind, after.mind) and is_blamed_on(:invented, before, after)
    :tutoring(skill) =>
      is_driven_in(skill, before.mind, after.mind) and after.mistakes == before.mistakes
    // Tutors pass on what they themselves believe and nothing else, in the skill that's set, and
    // make nobody surer of it than they are.
    :tutored(skill, tutor) => is_passed_on(before.mind, after.mind, @pupil(tutor).mind)
      and is_limited_by_tutor(skill, before.mind, after.mind, @pupil(tutor).mind)
      and is_drawn_toward(@pupil(tutor).mind.belief(skill), skill, before.mind, after.mind)
      and is_blamed_on(:caught(tutor), before, after)
  }
}

// The child as this afternoon will leave them.
fn School.after_seat_work(self, child: Child, seating: Seating, edit rng: Rng) -> Pupil {
  claim keeps_mastery(@pupil(child).mind, result.mind)
  claim @may_leave(child, seating.activity(child, @present()), result)

  var pupil = copy @pupil(child)
  match seating.activity(child, @present()) {
    :away => {}
    :alone(skill) => pupil.work_alone(skill, edit rng)
    :tutoring(skill) => pupil.explain(skill)
    :tutored(skill, tutor) => {
      class_size = seating.pupils_of(tutor, @present()).size
      pupil.work_with_tutor(tutor, @pupil(tutor).mind, skill, class_size)
    }
  }

  pupil
}

// An exercise leaves the child's own work on their slate. Otherwise nobody writes on it.
spec fn School.has_own_slate(self, child: Child, activity: Activity, earlier: Slate?) -> Bool {
  if activity is :alone(skill) | :tutored(skill, _) {
    @slate(child) is some(slate) and slate.is_work_of(@pupil(child).mind, skill)
  } else {
    @slate(child) == earlier
  }
}

// Runs the afternoon, and sends everyone home. Hours that weren't used are lost.
pub fn School.end_day(edit self, seating: Seating) {
  require not @is_over

  // Each child learns only what their tutor, their exercise or their own explaining could give
  // them.
  claim every child: Child {
    (old self).may_leave(child, seating.activity(child, (old self).present()), @pupil(child))
  }

  // The slates are each child's own work, by what they believe at home time.
  claim every child: Child {
    @has_own_slate(child, seating.activity(child, (old self).present()), (old self).slate(child))
  }

  noon = copy self
  @doodlers.clear()
  for at, child in Child.all {
    invariant every other: Child {
      if Int(other) < at {
        @has_own_slate(other, seating.activity(other, noon.present()), noon.slate(other))
      } else {
        @slate(other) == noon.slate(other)
      }
    }

    @pupils[Int(child)] = noon.after_seat_work(child, seating, edit @rng)
    if seating.activity(child, @present()) is :alone(skill) | :tutored(skill, _) {
      problem = draw(skill, edit @rng)
      @slates[child] = attempt(@pupil(child).mind, problem)
      if noon.would_doodle(child, skill) { @doodlers.push(child) }
    }
  }

  if @day == last_day {
    @is_over = true
    @hours_left = 0
  } else {
    @day += 1
    @hours_left = hours_per_day
  }
}

pub fn School.examination(self) -> List<Outcome> {
  require @is_over
  claim result.size == Child.all.size
  claim every at, outcome in result {
    outcome.child == Child.all[at] and outcome.is_true_of(@autumn_minds[at], @pupils[at])
  }

  var rng = copy @rng
  papers = Skill.all.map(skill => Paper(skill, edit rng))
  prove every skill: Skill { papers[Int(skill)].skill == skill }
  Child.all.map(child => examine(child, @autumn_minds[Int(child)], @pupil(child), papers))
}
