import random
import ./exam { examine }
import ./mind { Mind }
import ./sample_minds { master_of, sure_of }
import ./paper { Mark, Paper }
import ./pupil { Pupil }
import ./skills { Skill }

test "the report shows how far a child came, and who taught her a mistake" {
  var rng = random.new(1)
  var ada = Pupil(:ada, edit rng)
  for _ in 0..5 {
    ada.work_with_tutor(:nell, master_of(:count), :count, 1)
    ada.work_with_tutor(:otto, sure_of(:first_finger), :add, 1)
  }

  papers = Skill.all.map(skill => Paper(skill, edit rng))
  expect report([examine(:ada, Mind(), ada, papers)])[1..].join("\n") == """
    == The spring examination ====================================================
              cou add sub pla car bor tim mul div fra  autumn  now  needs
    Ada    6   #   X   -   -   -   -   -   -   -   -        0    1      3
    - not begun  X makes mistakes  ~ shaky  + nearly there  # mastered

    Mistakes that tutors handed down:
      Otto gave first-finger to Ada.

    Mistakes still believed:
      Ada: first-finger (from Otto).

    And so, this summer:
      Ada must wait another year to count the hens in at night.

    Up to standard: 0 of 1. Skills mastered since autumn: 1.
    The inspector caps his pen. "The Board will be asking whether the building
    might do for storing turnips."
    """
}

fn passing(child: Child, passes: Int) -> Outcome {
  marks = Skill.all.map(skill => if Int(skill) < passes { Mark.mastered } else { Mark.nearly })
  Outcome { child, marks, mastered_in_autumn: 0, mistakes: [], flaws_left: [] }
}

test "the standard is a child's age less three" {
  (child, passes) = (each(Child.all), each(0..=10))
  expect passing(child, passes).meets_standard() == (passes >= child.age - 3)
}

test "the report keeps the children apart, and traces a mistake to where it was last picked up" {
  from_nell = Mistake { flaw: :free_ten, origin: :caught(:nell) }
  ada = Outcome { ..passing(:ada, 3), mistakes: [from_nell] }
  cora = Outcome {
    ..passing(:cora, 3),
    mastered_in_autumn: 1,
    mistakes: [from_nell, Mistake { flaw: :free_ten, origin: :muddled }],
    flaws_left: [:free_ten],
  }

  ivy = Outcome {
    ..passing(:ivy, 4),
    mastered_in_autumn: 4,
    mistakes: [
      Mistake { flaw: :crowding, origin: :brought },
      Mistake { flaw: :tail_off, origin: :caught(:otto) },
      Mistake { flaw: :free_ten, origin: :invented },
    ],
    flaws_left: [:crowding, :free_ten],
  }

  expect report([ada, cora, ivy])[2..].join("\n") == """
              cou add sub pla car bor tim mul div fra  autumn  now  needs
    Ada    6   #   #   #   +   +   +   +   +   +   +        0    3      3  PASS
    Cora   7   #   #   #   +   +   +   +   +   +   +        1    3      4
    Ivy   10   #   #   #   #   +   +   +   +   +   +        4    4      7
    - not begun  X makes mistakes  ~ shaky  + nearly there  # mastered

    Mistakes that tutors handed down:
      Nell gave free-ten to Ada and Cora.
      Otto gave tail-off to Ivy.

    Mistakes still believed:
      Cora: free-ten (from a lesson of yours).
      Ivy: crowding (from before your time) and free-ten (made up alone).

    And so, this summer:
      Ada is ready to count the hens in at night.
      Cora is very nearly ready to go to the shop alone.
      Ivy must wait another year to keep the dairy book.

    Up to standard: 1 of 3. Skills mastered since autumn: 5.
    The inspector caps his pen. "The Board will be asking whether the building
    might do for storing turnips."
    """
}

test "the inspector counts all fifteen only if they all passed" {
  failures = each(0..=15)
  lines = report(Child.all.map(child => passing(child, if Int(child) < failures { 0 } else { 10 })))
  expect lines.any(line => line.starts_with("Up to standard: {15 - failures} of 15."))
  expect lines.any(line => line.contains("All fifteen.")) == (failures == 0)
}
