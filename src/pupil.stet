// How a child fares in a lesson, with a tutor or alone. The game's luck and pace are all here.
import bytes { Bytes }
import random { Rng }
import ./mind {
  Firmness, Mind, changes_only, is_corrected, is_drawn_toward, is_driven_in, is_limited_by_tutor,
  is_passed_on, is_taught, keeps_mastery, mastery,
}
import ./roster { Child }
import ./skills { Flaw, Skill }

// An effort is the firmness that an average child gains in one sitting.
table lesson_effort(class_size: Int) -> Firmness {
  1..=2 => 50
  3..=4 => 40
  else  => 32
}

table tutoring_effort(class_size: Int) -> Firmness {
  1..=2 => 34
  3..=4 => 26
  5..=6 => 17
  else  => 7
}

const effort_alone = 6
const effort_of_explaining = 10

// A method that's less firm than this can drift when nobody is watching.
const settled = 50

pub type Origin = brought | muddled | invented | caught(Child)
pub data Mistake { flaw: Flaw, origin: Origin }

// What the teacher can read in a child's face.
pub type Reaction = nods | follows | bored | lost | objects

// A percentage of the average child's pace.
type Quickness = Int where 80 <= it <= 120

pub type Pupil {
  pub readonly mind: Mind,
  pub readonly mistakes: List<Mistake> = [],  // every one picked up, cured or not, oldest first
  quickness: Quickness,
}
  // The spring report can say where every flaw came from.
  claim every flaw in Flaw.all {
    if @mind.holds(flaw) { @mistakes.any(mistake => mistake.flaw == flaw) }
  }
  claim every method { keeps_mastery(old @mind, @mind) }

pub Pupil is Bytes
claim every pupil: Pupil { bytes.try_decode<Pupil>(bytes.encode(pupil)) == pupil }

spec fn Mistake.is_new(self, before: Mind, after: Mind, origin: Origin) -> Bool {
  @origin == origin and after.holds(@flaw) and not before.holds(@flaw)
}

// The record is as it was, followed by just the flaws that the child picked up, each put down to
// this origin.
pub spec fn is_blamed_on(origin: Origin, before: Pupil, after: Pupil) -> Bool {
  kept = before.mistakes.size
  kept <= after.mistakes.size
    and after.mistakes[..kept] == before.mistakes
    and every mistake: Mistake {
      after.mistakes[kept..].has(mistake) == mistake.is_new(before.mind, after.mind, origin)
    }
}

fn any_flaw(skill: Skill, edit rng: Rng) -> Flaw {
  claim result.skill == skill

  rng.choice(skill.flaws()) else panic("every skill has flaws")
}

// The last teacher got through about a skill a year, and the latest ones didn't always take.
pub fn Pupil.new(child: Child, edit rng: Rng) -> Pupil {
  claim every mistake in result.mistakes { mistake.origin == :brought }

  var pupil = Pupil { mind: Mind(), quickness: rng.between(80, 120) }
  taught = Skill.all[..child.age - 6]
  if rng.chance(0.6) and rng.choice(taught.last_items(3)) is some(skill) {
    pupil.go_wrong(any_flaw(skill, edit rng), :brought)
    pupil.mind.practice(skill, mastery)
  }

  for skill in taught {
    if pupil.mind.belief(skill).method == :unknown { pupil.mind.learn_from_teacher(skill, mastery) }
  }

  if rng.chance(0.5) {
    pupil.mind.learn_from_teacher(Skill.all[taught.size], rng.between(10, 50))
  }

  pupil
}

fn Pupil.paced(self, effort: Firmness) -> Int { effort * @quickness / 100 }

fn new_mistakes(before: Mind, after: Mind, origin: Origin) -> List<Mistake> {
  claim every mistake: Mistake { result.has(mistake) == mistake.is_new(before, after, origin) }

  after.flaws().filter(flaw => not before.holds(flaw)).map(flaw => Mistake { flaw, origin })
}

fn Pupil.go_wrong(edit self, flaw: Flaw, origin: Origin) {
  claim changes_only(flaw.skill, old @mind, @mind)
  claim is_blamed_on(origin, old self, self)

  before = @mind
  @mind.misunderstand(flaw)
  @mistakes += new_mistakes(before, @mind, origin)
}

fn Pupil.reaction(self, skill: Skill) -> Reaction {
  if @mind.has_mastered(skill) { return :bored }
  if not @mind.is_ready_for(skill) { return :lost }
  if @mind.belief(skill).method is :flawed(_) { :objects } else { :follows }
}

// A child who lacks the foundations takes in half as much, and often fills the gap with a guess.
pub fn Pupil.attend_lesson(edit self, skill: Skill, class_size: Int, edit rng: Rng) -> Reaction {
  claim changes_only(skill, old @mind, @mind)
  claim is_taught(skill, old @mind, @mind)
  claim is_blamed_on(:muddled, old self, self)

  reaction = @reaction(skill)
  came_with = @mind.belief(skill).method
  effort = @paced(lesson_effort(class_size))
  @mind.learn_from_teacher(skill, if reaction == :lost { effort / 2 } else { effort })
  prove every flaw: Flaw {
    came_with == :flawed(flaw) or @mind.holds(flaw) == (old @mind).holds(flaw)
  }

  risk = if reaction == :lost { 0.4 } else if came_with == :unknown { 0.1 } else { 0.0 }
  if rng.chance(risk) {
    // A child doesn't fall back on the mistake that this very lesson has worn away.
    guess = any_flaw(skill, edit rng)
    if came_with != :flawed(guess) { @go_wrong(guess, :muddled) }
  }

  reaction
}

// Returns whether the diagnosis was right.
pub fn Pupil.hear_correction(edit self, flaw: Flaw, class_size: Int) -> Bool {
  claim result == (old @mind).holds(flaw)
  claim is_corrected(flaw, old @mind, @mind)

  was_held = @mind.holds(flaw)
  @mind.correct(flaw, lesson_effort(class_size))
  was_held
}

pub fn Pupil.work_with_tutor(
  edit self,
  tutor: Child,
  tutor_mind: Mind,
  skill: Skill,
  class_size: Int,
) {
  claim is_passed_on(old @mind, @mind, tutor_mind)
  claim is_limited_by_tutor(skill, old @mind, @mind, tutor_mind)
  claim is_drawn_toward(tutor_mind.belief(skill), skill, old @mind, @mind)
  claim is_blamed_on(:caught(tutor), old self, self)

  before = @mind
  @mind.learn_from_tutor(tutor_mind, skill, @paced(tutoring_effort(class_size)))
  @mistakes += new_mistakes(before, @mind, :caught(tutor))
}

// Explaining a method makes a tutor surer of it, right or wrong.
pub fn Pupil.explain(edit self, skill: Skill) {
  claim is_driven_in(skill, old @mind, @mind)

  @mind.practice(skill, @paced(effort_of_explaining))
}

pub fn Pupil.work_alone(edit self, skill: Skill, edit rng: Rng) {
  claim changes_only(skill, old @mind, @mind)
  claim is_blamed_on(:invented, old self, self)

  belief = @mind.belief(skill)
  risk = if belief.method == :unknown or not @mind.is_ready_for(skill) {
    0.15
  } else if belief.firmness < settled {
    0.05
  } else {
    0.0
  }

  if rng.chance(risk) { @go_wrong(any_flaw(skill, edit rng), :invented) }
  @mind.practice(skill, @paced(effort_alone))
}
