// One child's attempt at one problem. Only `attempt` can write on a new slate.
import bytes { Bytes }
import ./mind { Mind }
import ./problems { Problem }
import ./skills { Flaw, Skill }
import ./working { Working, is_sound_in, work }

// A child who has no method copies the problem, and leaves it at that.
pub type Slate { pub readonly problem: Problem, pub readonly working: Working? }

pub Slate is Bytes
claim every slate: Slate { bytes.try_decode<Slate>(bytes.encode(slate)) == slate }

pub fn Slate.is_wrong(self) -> Bool {
  @working is some(written) and written.answer != @problem.true_answer()
}

pub type Verdict = unanswered | wrong | right

pub fn Slate.verdict(self) -> Verdict {
  if @working is none { :unanswered } else if @is_wrong() { :wrong } else { :right }
}

pub fn Slate.is_right(self) -> Bool { @verdict() == :right }

// The slate shows a problem in this skill, worked with this child's own flaws and no others, or
// left unanswered if the child has no method.
pub spec fn Slate.is_work_of(self, mind: Mind, skill: Skill) -> Bool {
  has_method = mind.belief(skill).method != :unknown
  @problem.skill() == skill
    and if @working is some(written) {
      has_method and written == work(@problem, mind.flaws())
    } else {
      not has_method
    }
}

pub fn attempt(mind: Mind, problem: Problem) -> Slate {
  claim result.problem == problem
  claim (result.working is none) == (mind.belief(problem.skill()).method == :unknown)

  // What's written is this child's own flaws, applied to the problem that's shown.
  claim if result.working is some(written) { written == work(problem, mind.flaws()) }

  // Nobody is marked wrong who has misunderstood nothing.
  claim if result.is_wrong() {
    any flaw: Flaw { mind.holds(flaw) }
  }

  // Nor is a master of the skill, whatever they've misunderstood elsewhere.
  claim if mind.has_mastered(problem.skill()) { not result.is_wrong() }

  proof a_master_is_sound(mind, problem.skill())

  if mind.belief(problem.skill()).method == :unknown { return Slate { problem, working: none } }
  Slate { problem, working: work(problem, mind.flaws()) }
}

proof fn a_master_is_sound(mind: Mind, skill: Skill) {
  claim if mind.has_mastered(skill) { is_sound_in(skill, mind.flaws()) }
  decreases Int(skill)

  prove every foundation in skill.foundations {
    if mind.has_mastered(foundation) { is_sound_in(foundation, mind.flaws()) }
  } by {
    a_master_is_sound(mind, foundation)
  }
}
