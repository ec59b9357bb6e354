// The spring examination: every child sits a paper in every skill.
import ./mind { Mind }
import ./paper { Mark, Paper }
import ./pupil { Mistake, Pupil }
import ./roster { Child }
import ./skills { Flaw, Skill }

pub data Outcome {
  child: Child,
  marks: List<Mark>,  // one for each paper
  mastered_in_autumn: Int,
  mistakes: List<Mistake>,  // all of the year's
  flaws_left: List<Flaw>,
}

// Each mark is true of the child, and the rest of the line is their own.
pub spec fn Outcome.is_true_of(self, autumn: Mind, spring: Pupil) -> Bool {
  @marks.size == Skill.all.size
    and (every skill: Skill { @marks[Int(skill)].is_true_of(spring.mind, skill) })
    and @mastered_in_autumn == Skill.all.count(skill => autumn.has_mastered(skill))
    and @mistakes == spring.mistakes
    and every flaw: Flaw { @flaws_left.has(flaw) == spring.mind.holds(flaw) }
}

pub fn examine(child: Child, autumn: Mind, spring: Pupil, papers: [Paper]) -> Outcome {
  claim result.marks.size == papers.size
  claim every at, paper in papers { result.marks[at].is_true_of(spring.mind, paper.skill) }

  Outcome {
    child,
    marks: papers.map(paper => paper.sit(spring.mind).mark),
    mastered_in_autumn: Skill.all.count(skill => autumn.has_mastered(skill)),
    mistakes: spring.mistakes,
    flaws_left: spring.mind.flaws(),
  }
}

pub fn Outcome.passes(self) -> Int { @marks.count(mark => mark == :mastered) }

pub fn Outcome.meets_standard(self) -> Bool { @passes() >= @child.standard() }
