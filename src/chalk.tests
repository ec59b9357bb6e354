import random
import ./mind { Mind }
import ./sample_minds { master_of, sure_of, with_flaws }
import ./problems { draw }
import ./skills { Flaw, Skill }
import ./slate { attempt }

test "slates show the working, right or wrong" {
  problem = Problem.subtract_columns(52, 38)
  drawn = draw_slates([
    ("Ada", attempt(master_of(:borrow), problem)),
    ("Ben", attempt(sure_of(:free_ten), problem)),
    ("Cora", attempt(Mind(), problem)),
  ])
  expect drawn.join("\n") == """
    +- Ada ------------------+ +- Ben ------------------+ +- Cora -----------------+
    |            4 12        | |            5 12        | |                        |
    |            5  2        | |            5  2        | |            5  2        |
    |         -  3  8        | |         -  3  8        | |         -  3  8        |
    |        --------        | |        --------        | |        --------        |
    |            1  4        | |            2  4        | |               ?        |
    +- right ----------------+ +- WRONG: it's 14 -------+ +- not tried ------------+
    """
}

test "a sum in one line" {
  mind = sure_of(:no_zero)
  expect in_one_line(attempt(mind, :write_in_figures(305))) == "three hundred and five = 35"
  expect in_one_line(attempt(mind, :write_in_figures(742))) == "seven hundred and forty-two = 742"
  expect in_one_line(attempt(mind, :write_in_figures(190))) == "one hundred and ninety = 190"
  expect in_one_line(attempt(mind, :divide(416, 4))) == "416 / 4 = ?"
}

const half_and_two_thirds: Problem =
  :add_fractions(Fraction { top: 1, bottom: 2 }, Fraction { top: 2, bottom: 3 })

test question {
  :count_on(37, 4)          => "4 on from 37"
  :add(8, 5)                => "8 + 5"
  :subtract(9, 3)           => "9 - 3"
  :write_in_figures(300)    => "three hundred"
  :add_columns(47, 38)      => "47 + 38"
  :subtract_columns(52, 38) => "52 - 38"
  :times(7, 6)              => "7 x 6"
  :multiply(47, 3)          => "47 x 3"
  :divide(572, 4)           => "572 / 4"
  half_and_two_thirds       => "1/2 + 2/3"
}

test "each kind of written sum shows the problem that was worked, and the child's own jottings" {
  drawn = draw_slates([
    ("Ada", attempt(sure_of(:wrong_carry), :add_columns(47, 38))),
    ("Ben", attempt(sure_of(:early_carry), :multiply(47, 3))),
    ("Cora", attempt(sure_of(:closed_gap), :divide(416, 4))),
    ("Davy", attempt(sure_of(:as_heard), :write_in_figures(342))),
    ("Elsie", attempt(sure_of(:tail_off), :times(7, 6))),
    ("Finn", attempt(sure_of(:same_tops), half_and_two_thirds)),
  ])
  expect drawn.join("\n") == """
    +- Ada ------------------+ +- Ben ------------------+ +- Cora -----------------+
    |            5           | |            2           | |            1  4        |
    |            4  7        | |            4  7        | |      ----------        |
    |         +  3  8        | |         x     3        | |   4  )  4  1  6        |
    |        --------        | |        --------        | |         4  1 16        |
    |         1  2  1        | |         1  8  1        | |                        |
    | 7 + 8 = 15             | | 7 x 3 = 21             | |                        |
    +- WRONG: it's 85 -------+ +- WRONG: it's 141 ------+ +- WRONG: it's 104 ------+
    +- Davy -----------------+ +- Elsie ----------------+ +- Finn -----------------+
    | three hundred          | | 7 x 6 = 32             | | 1/2 + 2/3              |
    | and forty-two          | | 6 12 18 24 30 31 32    | | = 1/6 + 2/6            |
    |   3  0  0  4  2        | |                        | | = 3/6                  |
    +- WRONG: it's 342 ------+ +- WRONG: it's 42 -------+ +- WRONG: it's 7/6 ------+
    """
}

// The slate of a child who has just this flaw, with the flaw's name on the frame.
fn spoiled_by(flaw: Flaw, problem: Problem) -> (Text, Slate) {
  (flaw.word(), attempt(with_flaws([flaw]), problem))
}

test "the ones column tells a miscount from a mistake in carrying" {
  drawn = draw_slates([
    spoiled_by(:ten_fingers, :add_columns(14, 17)),
    spoiled_by(:lost_carry, :add_columns(14, 17)),
    ("Ada", attempt(master_of(:carry), :add_columns(14, 17))),
    spoiled_by(:tail_off, :multiply(18, 4)),
    spoiled_by(:wrong_carry, :multiply(18, 4)),
    ("Ada", attempt(master_of(:multiply), :multiply(18, 4))),
  ])
  expect drawn.join("\n") == """
    +- ten-fingers ----------+ +- lost-carry -----------+ +- Ada ------------------+
    |                        | |                        | |            1           |
    |            1  4        | |            1  4        | |            1  4        |
    |         +  1  7        | |         +  1  7        | |         +  1  7        |
    |        --------        | |        --------        | |        --------        |
    |            2  1        | |            2  1        | |            3  1        |
    | 4 + 7 = 1              | | 4 + 7 = 11             | | 4 + 7 = 11             |
    +- WRONG: it's 31 -------+ +- WRONG: it's 31 -------+ +- right ----------------+
    +- tail-off -------------+ +- wrong-carry ----------+ +- Ada ------------------+
    |            2           | |            2           | |            3           |
    |            1  8        | |            1  8        | |            1  8        |
    |         x     4        | |         x     4        | |         x     4        |
    |        --------        | |        --------        | |        --------        |
    |            6  3        | |            6  3        | |            7  2        |
    | 8 x 4 = 23             | | 8 x 4 = 32             | | 8 x 4 = 32             |
    +- WRONG: it's 72 -------+ +- WRONG: it's 72 -------+ +- right ----------------+
    """
}

test "an unanswered slate has no line for the ones column" {
  drawn = draw_slates([
    ("Ada", attempt(Mind(), :add_columns(14, 17))),
    ("Ben", attempt(Mind(), :multiply(18, 4))),
  ])
  expect drawn.join("\n") == """
    +- Ada ------------------+ +- Ben ------------------+
    |                        | |                        |
    |            1  4        | |            1  8        |
    |         +  1  7        | |         x     4        |
    |        --------        | |        --------        |
    |               ?        | |               ?        |
    +- not tried ------------+ +- not tried ------------+
    """
}

test "a number in words reads back as that number" {
  ones = "one two three four five six seven eight nine ten".words().list()
  teens =
    "eleven twelve thirteen fourteen fifteen sixteen seventeen eighteen nineteen".words().list()
  tens = "twenty thirty forty fifty sixty seventy eighty ninety".words().list()
  for number in 100..=999 {
    spoken = question(:write_in_figures(number)).replace("-", " ")
    var heard = 0
    for word in spoken.words() {
      if ones.find(word) is some(at) { heard += at + 1 }
      if teens.find(word) is some(at) { heard += at + 11 }
      if tens.find(word) is some(at) { heard += 10 * (at + 2) }
      if word == "hundred" { heard *= 100 }
    }

    expect heard == number
  }
}

test "the chalk stays inside the frame" {
  flaw = each(Flaw.all)
  var rng = random.new(4)
  for _ in 0..100 {
    problem = draw(flaw.skill, edit rng)
    for mind in [sure_of(flaw), master_of(flaw.skill)] {
      expect draw_slates([("Ada", attempt(mind, problem))]).all(line => line.size == 26)
    }
  }
}

// Counted by hand from the ranges in `draw`, to show that the draws below miss none.
table problems_that_can_be_set(skill: Skill) -> Int {
  :count     => 48
  :add       => 30
  :subtract  => 35
  :place     => 810
  :carry     => 1134
  :borrow    => 1232
  :times     => 42
  :multiply  => 288
  :divide    => 613
  :fractions => 52
}

fn every_problem(skill: Skill) -> Set<Problem> {
  var rng = random.new(1)
  drawn = Set.of(List.filled_by(50_000, _ => draw(skill, edit rng)))
  expect drawn.size == problems_that_can_be_set(skill)
  drawn
}

test "no two mistakes leave the same wrong slate, for any sum that can be set" {
  set_time_limit(120s)
  minds = Flaw.all.map(flaw => with_flaws([flaw]))
  for problem in every_problem(each(Skill.all)) {
    wrong = minds.map(mind => attempt(mind, problem)).filter(slate => slate.is_wrong())
    pictures = wrong.map(slate => draw_slates([("Ada", copy slate)]))
    expect Set.of(pictures).keys() == pictures
  }
}

test "a division's jottings stay apart, and end under the ones" {
  mind = with_flaws([each(Flaw.from_zero, Flaw.tail_off)])
  for problem in every_problem(:divide) {
    slate = attempt(mind, problem)
    some(:divided(parts)) = slate.working?.jottings else panic("the child can divide")
    line = chalk_lines(slate)[3]
    expect line.size == 15 and line.words().map(word => "{word}") == parts.map(part => "{part}")
  }
}

test "a fraction that's marked wrong is never the right amount in other figures" {
  mind =
    with_flaws([each(Skill.times.flaws()), each(Skill.times.flaws() + Skill.fractions.flaws())])
  for problem in every_problem(:fractions) {
    slate = attempt(mind, problem)
    some(:fraction(own)) = slate.working?.answer else panic("the child can add fractions")
    :fraction(key) = problem.true_answer() else panic("so can the teacher")
    expect slate.is_wrong() == (own.top * key.bottom != key.top * own.bottom)
  }
}
