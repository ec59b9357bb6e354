// Minds for the tests of any module.
import ./mind { Mind, mastery }
import ./skills { Flaw, Skill }

// Has mastered every skill that comes before this one.
pub fn ready_for(skill: Skill) -> Mind {
  var child = Mind()
  for earlier in Skill.all[..Int(skill)] { child.learn_from_teacher(earlier, mastery) }
  child
}

pub fn master_of(skill: Skill) -> Mind {
  var child = ready_for(skill)
  child.learn_from_teacher(skill, mastery)
  child
}

pub fn sure_of(flaw: Flaw) -> Mind {
  var child = ready_for(flaw.skill)
  child.misunderstand(flaw)
  child.practice(flaw.skill, mastery)
  child
}

// Holds just these flaws, and has a right method for every other skill, so no sum goes unanswered.
pub fn with_flaws(flaws: [Flaw]) -> Mind {
  var child = Mind()
  for flaw in flaws { child.misunderstand(flaw) }
  for skill in Skill.all {
    if child.belief(skill).method == :unknown { child.learn_from_teacher(skill, mastery) }
  }

  child
}
