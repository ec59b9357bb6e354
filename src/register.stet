// What the teacher has found out by quizzes. It can be out of date, but never too hopeful.
import ./paper { Mark }
import ./skills { Skill }

// One child's line in the register. A skill that has never been quizzed has no mark.
pub type Record { marks: [Mark?; 10] }

pub fn Record.new() -> Record { Record { marks: [none; 10] } }

pub fn Record.mark(self, skill: Skill) -> Mark? { @marks[Int(skill)] }

// Mastery of a skill vouches for everything under it.
pub fn Record.enter(edit self, skill: Skill, mark: Mark) {
  @marks[Int(skill)] = mark
  if mark == :mastered {
    for foundation in skill.foundations { @enter(foundation, :mastered) }
  }
}

test "mastery vouches for the foundations, and a mistake says nothing of them" {
  var record = Record()
  record.enter(:carry, :mastered)
  record.enter(:borrow, :mistaken)
  expect Skill.all.map(skill => record.mark(skill)?.symbol else ".").join("") == "##.##X...."
}
