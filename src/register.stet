// What the teacher has found out by quizzes. Any mark but "mastered" can be out of date.
import bytes { Bytes }
import ./mind { Mind }
import ./paper { Mark }
import ./skills { Skill }

// One child's line in the register. A skill that has never been quizzed has no mark.
pub type Record { marks: [Mark?; 10] }

pub Record is Bytes
claim every record: Record { bytes.try_decode<Record>(bytes.encode(record)) == record }

pub fn Record.new() -> Record { Record { marks: [none; 10] } }

pub fn Record.mark(self, skill: Skill) -> Mark? { @marks[Int(skill)] }

// It credits the child with no skill that they haven't mastered.
pub spec fn Record.is_true_of(self, mind: Mind) -> Bool {
  every skill in Skill.all {
    if @mark(skill) == :mastered { mind.has_mastered(skill) }
  }
}

// Mastery of a skill vouches for everything under it.
pub fn Record.enter(edit self, skill: Skill, mark: Mark) {
  claim @mark(skill) == mark
  claim every other: Skill {
    other == skill or @mark(other) == (old self).mark(other) or @mark(other) == :mastered
  }

  // If the mark was earned, so were those that it fills in.
  claim every mind: Mind {
    if (old self).is_true_of(mind) and (mark != :mastered or mind.has_mastered(skill)) {
      @is_true_of(mind)
    }
  }

  @marks[Int(skill)] = mark
  if mark == :mastered {
    for foundation in skill.foundations { @enter(foundation, :mastered) }
  }
}

test "mastery vouches for the foundations, and a mistake says nothing of them" {
  var record = Record()
  record.enter(:carry, :mastered)
  record.enter(:borrow, :mistaken)
  expect Skill.all.map(skill => record.mark(skill)?.symbol else ".").join("") == "##.##X...."
}
