import random
import ./exam { examine }
import ./mind { Mind }
import ./minds { master_of, sure_of }
import ./paper { Paper }
import ./pupil { Pupil }
import ./skills { Skill }

test "the report shows how far a child came, and who taught her a mistake" {
  var rng = random.new(1)
  var ada = Pupil(:ada, edit rng)
  for _ in 0..5 {
    ada.work_with_tutor(:nell, master_of(:count), :count, 1)
    ada.work_with_tutor(:otto, sure_of(:first_finger), :add, 1)
  }

  papers = Skill.all.map(skill => Paper(skill, edit rng))
  expect report([examine(:ada, Mind(), ada, papers)])[1..].join("\n") == """
    == The spring examination ====================================================
              cou add sub pla car bor tim mul div fra  autumn  now  needs
    Ada    6   #   X   -   -   -   -   -   -   -   -        0    1      3
    - not begun  X makes mistakes  ~ shaky  + nearly there  # mastered

    Mistakes that tutors handed down:
      Otto gave first-finger to Ada.

    Mistakes still believed:
      Ada: first-finger (from Otto).

    And so, this summer:
      Ada must wait another year to count the hens in at night.

    Up to standard: 0 of 1. Skills mastered since autumn: 1.
    The inspector caps his pen. "The Board will be asking whether the building
    might do for storing turnips."
    """
}
