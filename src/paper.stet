// A short paper on one skill, as set in a quiz or the examination, and how it's marked.
import random { Rng }
import ./mind { Firmness, Mind }
import ./problems { Problem, draw }
import ./skills { Flaw, Skill }
import ./slate { Slate, attempt }
import ./working { work }

const problems_per_paper = 3

pub table Mark | symbol: Str | meaning: Str {
  not_begun    | "-"         | "not begun"
  mistaken     | "X"         | "makes mistakes"
  shaky        | "~"         | "shaky"
  nearly       | "+"         | "nearly there"
  mastered     | "#"         | "mastered"
}

// What a mark tells the teacher is so. Only a right method on firm foundations is nearly there.
pub spec fn Mark.is_true_of(self, mind: Mind, skill: Skill) -> Bool {
  method = mind.belief(skill).method
  (self == :mastered) == mind.has_mastered(skill)
    and (self == :not_begun) == (method == :unknown)
    and if self == :nearly { method == :sound and mind.is_ready_for(skill) }
}

pub type Paper { pub readonly skill: Skill, problems: List<Problem> }
  claim every problem in @problems { problem.skill() == @skill }

// The slates are those that the child reached in the time.
pub data Script { slates: List<Slate>, mark: Mark }

fn draw_telling(flaw: Flaw, taken: [Problem], edit rng: Rng) -> Problem {
  claim result.skill() == flaw.skill

  loop {
    problem = draw(flaw.skill, edit rng)
    if taken.has(problem) { continue }
    if work(problem, [flaw]).answer != problem.true_answer() { return problem }
  }
}

// Unlike an exercise, a paper has a problem to bring out each flaw of its skill.
pub fn Paper.new(skill: Skill, edit rng: Rng) -> Paper {
  claim result.skill == skill

  var problems = List<Problem>()
  for flaw in skill.flaws() {
    invariant every problem in problems { problem.skill() == skill }

    problems.push(draw_telling(flaw, problems, edit rng))
  }

  while problems.size < problems_per_paper { problems.push_unique(draw(skill, edit rng)) }

  rng.shuffle(edit problems)
  Paper { skill, problems }
}

table problems_reached(firmness: Firmness) -> Size {
  0..=59  => 1
  60..=99 => 2
  else    => problems_per_paper
}

pub fn Paper.sit(self, mind: Mind) -> Script {
  claim result.mark.is_true_of(mind, @skill)
  claim (result.mark == :mistaken) == result.slates.any(slate => slate.is_wrong())
  claim every slate in result.slates { slate.is_work_of(mind, @skill) }

  // Without its foundations, no method gets further than shaky.
  claim if not mind.is_ready_for(@skill) { result.mark is :not_begun | :mistaken | :shaky }

  belief = mind.belief(@skill)
  slates =
    @problems.first_items(problems_reached(belief.firmness)).map(problem => attempt(mind, problem))
  mark: Mark = if belief.method == :unknown {
    :not_begun
  } else if slates.any(slate => slate.is_wrong()) {
    :mistaken
  } else if mind.has_mastered(@skill) {
    // Three right answers wouldn't show this, since two flaws can cancel each other out.
    :mastered
  } else if slates.size > 1 and belief.method == :sound {
    // A wrong method can be lucky in the sums that it reaches, but it never leads to mastery.
    :nearly
  } else {
    :shaky
  }

  Script { slates, mark }
}
