// Minds for the tests of any module.
import ./mind { Mind, mastery }
import ./skills { Flaw, Skill }

// Has mastered every skill that comes before this one.
pub fn ready_for(skill: Skill) -> Mind {
  var mind = Mind()
  for earlier in Skill.all[..Int(skill)] { mind.learn_from_teacher(earlier, mastery) }
  mind
}

pub fn master_of(skill: Skill) -> Mind {
  var mind = ready_for(skill)
  mind.learn_from_teacher(skill, mastery)
  mind
}

pub fn sure_of(flaw: Flaw) -> Mind {
  var mind = ready_for(flaw.skill)
  mind.misunderstand(flaw)
  mind.practice(flaw.skill, mastery)
  mind
}

// Holds just these flaws, and has a right method for every other skill, so no sum goes unanswered.
pub fn with_flaws(flaws: [Flaw]) -> Mind {
  var mind = Mind()
  for flaw in flaws { mind.misunderstand(flaw) }
  for skill in Skill.all {
    if mind.belief(skill).method == :unknown { mind.learn_from_teacher(skill, mastery) }
  }

  mind
}
