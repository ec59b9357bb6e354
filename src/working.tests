import random
import ./problems { draw }
import ./skills { Skill }

fn over(top: Int, bottom: Int) -> Fraction { Fraction { top, bottom } }

// Worked by hand, from each flaw's description.
table by_hand(flaw: Flaw) -> (Problem, Answer) {
  :circling        => (:count_on(37, 4), :whole(31))
  :twins           => (:count_on(19, 4), :whole(24))
  :first_finger    => (:add(8, 5), :whole(12))
  :ten_fingers     => (:add(8, 5), :whole(3))
  :standstill      => (:subtract(9, 3), :whole(7))
  :skip_ten        => (:subtract(13, 5), :whole(7))
  :as_heard        => (:write_in_figures(342), :whole(30042))
  :no_zero         => (:write_in_figures(305), :whole(35))
  :teen_flip       => (:write_in_figures(314), :whole(341))
  :lost_carry      => (:add_columns(47, 38), :whole(75))
  :crowding        => (:add_columns(47, 38), :whole(715))
  :wrong_carry     => (:add_columns(47, 38), :whole(121))
  :upside_down     => (:subtract_columns(52, 38), :whole(26))
  :free_ten        => (:subtract_columns(52, 38), :whole(24))
  :gives_up        => (:subtract_columns(52, 38), :whole(20))
  :from_zero       => (:times(7, 6), :whole(36))
  :tail_off        => (:times(7, 6), :whole(32))
  :early_carry     => (:multiply(47, 3), :whole(181))
  :ones_only       => (:multiply(47, 3), :whole(61))
  :no_leftovers    => (:divide(572, 4), :whole(110))
  :closed_gap      => (:divide(416, 4), :whole(14))
  :straight_across => (:add_fractions(over(1, 2), over(1, 3)), :fraction(over(2, 5)))
  :same_tops       => (:add_fractions(over(1, 2), over(1, 3)), :fraction(over(2, 6)))
}

test "each flaw gives its own telltale answer" {
  flaw = each(Flaw.all)
  (problem, answer) = by_hand(flaw)
  expect work(problem, [flaw]).answer == answer
}

fn as_written(figures: Str) -> Int { figures.to_int() else panic("these are all figures") }

// What one flaw makes of a problem in its own skill, by a formula from the flaw's description. It
// takes none of the child's steps, so it shares no slip with `work`.
fn by_formula(flaw: Flaw, problem: Problem) -> Answer {
  if problem is :add_fractions(a, b) {
    bottom = if flaw == :straight_across { a.bottom + b.bottom } else { a.bottom * b.bottom }
    return :fraction(over(a.top + b.top, bottom))
  }

  :whole(match (flaw, problem) {
    (:circling, :count_on(start, steps)) => start / 10 * 10 + (start + steps) % 10
    (:twins, :count_on(start, steps)) => start + steps + (start + steps) / 11 - start / 11
    (:first_finger, :add(a, b)) => a + b - 1
    (:ten_fingers, :add(a, b)) => (a + b - 1) % 10 + 1
    (:standstill, :subtract(a, b)) => a - b + 1
    (:skip_ten, :subtract(a, b)) => if a - b <= 10 < a { a - b - 1 } else { a - b }
    (:as_heard, :write_in_figures(n)) => as_written("{n / 100}00{n % 100}")
    (:no_zero, :write_in_figures(n)) => as_written("{n}".replace("0", ""))
    (:teen_flip, :write_in_figures(n)) => if n % 100 is 13..=19 {
      as_written("{n / 100}{n % 10}1")
    } else {
      n
    }
    (:lost_carry, :add_columns(a, b)) => a + b - 10
    (:crowding, :add_columns(a, b)) => as_written("{a / 10 + b / 10}{a % 10 + b % 10}")
    (:wrong_carry, :add_columns(a, b)) => as_written("{a / 10 + b / 10 + (a + b) % 10}1")
    (:upside_down, :subtract_columns(a, b)) => as_written("{a / 10 - b / 10}{b % 10 - a % 10}")
    (:free_ten, :subtract_columns(a, b)) => a - b + 10
    (:gives_up, :subtract_columns(a, b)) => (a / 10 - b / 10) * 10
    (:from_zero, :times(steps, size)) => (steps - 1) * size
    (:tail_off, :times(steps, size)) => min(steps, 5) * size + max(steps - 5, 0)
    (:early_carry, :multiply(a, b)) => a * b + a % 10 * b / 10 * (b - 1) * 10
    (:ones_only, :multiply(a, b)) => a / 10 * 10 + a % 10 * b
    (:no_leftovers, :divide(a, b)) => as_written("{a / 100 / b}{a / 10 % 10 / b}{a % 10 / b}")
    (:closed_gap, :divide(a, b)) => as_written("{a / b}".replace("0", ""))
    else => panic("the problem is in the flaw's own skill")
  })
}

test "each flaw does what the notebook says, on the problems that are set" {
  flaw = each(Flaw.all)
  var rng = random.new(1)
  for _ in 0..1000 {
    problem = draw(flaw.skill, edit rng)
    expect work(problem, [flaw]).answer == by_formula(flaw, problem)
  }
}

// The earlier skills' flaws that can spoil a problem in this one.
fn inherited_flaws(skill: Skill) -> Text {
  var rng = random.new(1)
  drawn = List.filled_by(500, _ => draw(skill, edit rng))
  spoilers = Flaw.all.filter(flaw => {
    flaw.skill != skill
      and drawn.any(problem => work(problem, [flaw]).answer != problem.true_answer())
  })

  spoilers.map(flaw => flaw.word()).join(" ")
}

test inherited_flaws {
  :count     => ""
  :add       => "twins"
  :subtract  => ""
  :place     => ""
  :carry     => "twins first-finger ten-fingers"
  :borrow    => "standstill skip-ten"
  :times     => ""
  :multiply  => "lost-carry crowding wrong-carry from-zero tail-off"
  :divide    => "from-zero tail-off"
  :fractions => "from-zero tail-off"
}

test "a flaw is said to show in just the skills whose sums it spoils" {
  skill = each(Skill.all)
  var rng = random.new(1)
  drawn = List.filled_by(500, _ => draw(skill, edit rng))
  for flaw in Flaw.all {
    expect flaw.can_show_in(skill)
      == drawn.any(problem => work(problem, [flaw]).answer != problem.true_answer())
  }
}

test "a flaw stays hidden where the problem doesn't touch it" {
  expect work(:subtract_columns(58, 32), [:upside_down]).answer == :whole(26)
  expect work(:add_columns(41, 38), [:wrong_carry]).answer == :whole(79)
  expect work(:write_in_figures(342), [:no_zero]).answer == :whole(342)
  expect work(:times(5, 7), [:tail_off]).answer == :whole(35)
  expect work(:divide(572, 4), [:closed_gap]).answer == :whole(143)
}

test "a flaw in a foundation shows in later work, and flaws combine" {
  expect work(:add(8, 5), [:twins]).jottings == :counted([9, 10, 12, 13, 14])
  expect work(:add_columns(47, 38), [:first_finger]).answer == :whole(74)
  expect work(:multiply(47, 3), [:lost_carry]).answer == :whole(121)
  expect work(:multiply(47, 3), [:crowding, :tail_off]).answer == :whole(1217)
}

fn division(parts: [Int], answer: Int) -> Working {
  Working { jottings: :divided(parts), answer: :whole(answer) }
}

test divide {
  756, 6, []                          => division([7, 15, 36], 126)
  756, 6, [:from_zero]                => division([7, 15, 36], 237)
  756, 6, [:tail_off]                 => division([7, 15, 36], 129)
  600, 6, [:from_zero]                => division([6, 0, 0], 211)
  894, 3, [:tail_off]                 => division([8, 29, 104], 299)
  327, 3, [:from_zero]                => division([3, 2, 27], 219)
  756, 6, [:from_zero, :no_leftovers] => division([7, 5, 6], 212)
  416, 4, [:from_zero, :closed_gap]   => division([4, 1, 16], 215)
  424, 4, [:tail_off, :closed_gap]    => division([4, 2, 24], 19)
}

// Where a table has got to after this many steps, by a formula in place of a chant.
fn table_at(steps: Int, size: Int, flaws: [Flaw]) -> Int {
  if flaws.has(:from_zero) { return max(steps - 1, 0) * size }
  if flaws.has(:tail_off) { min(steps, 5) * size + max(steps - 5, 0) } else { steps * size }
}

// The ways to hold at most one of this skill's flaws.
fn at_most_one_of(skill: Skill) -> List<List<Flaw>> {
  [List<Flaw>()] + skill.flaws().map(flaw => List.filled(1, flaw))
}

test "every division is worked by the child's own table" {
  flaws = each(at_most_one_of(:times)) + each(at_most_one_of(:divide))
  for number in 100..=999 {
    for divisor in 2..=9 {
      var parts = List<Int>(), answer = "0", left_over = 0
      for figure in "{number}".chars {
        part = as_written("{left_over}{figure}")
        steps = [1, 2, 3, 4, 5, 6, 7, 8, 9].count(step => table_at(step, divisor, flaws) <= part)
        parts.push(part)
        answer.add_int(steps)
        if not flaws.has(:no_leftovers) { left_over = part - table_at(steps, divisor, flaws) }
      }

      if flaws.has(:closed_gap) { answer = "0" + answer.replace("0", "") }
      expect work(:divide(number, divisor), flaws) == division(parts, as_written(answer))
    }
  }
}

fn renaming(left: Int, right: Int, bottom: Int) -> Working {
  Working {
    jottings: :renamed(over(left, bottom), over(right, bottom)),
    answer: :fraction(over(left + right, bottom)),
  }
}

test add_fractions {
  over(1, 2), over(5, 7), [:from_zero]             => renaming(0, 8, 7)
  over(1, 2), over(5, 7), [:tail_off]              => renaming(7, 10, 14)
  over(1, 2), over(6, 7), [:tail_off]              => renaming(7, 11, 14)
  over(1, 2), over(5, 7), [:from_zero, :same_tops] => renaming(1, 5, 7)
}

fn proper_fractions() -> List<Fraction> {
  var fractions = List<Fraction>()
  for bottom in 2..=9 {
    for top in 1..bottom { fractions.push(over(top, bottom)) }
  }

  fractions
}

test "every sum of fractions is worked by the child's own table, unless it's straight across" {
  flaws = each(at_most_one_of(:times))
  for a in proper_fractions() {
    for b in proper_fractions() {
      problem = Problem.add_fractions(a, b)
      bottom = table_at(a.bottom, b.bottom, flaws)
      (left, right) = (table_at(a.top, b.bottom, flaws), table_at(b.top, a.bottom, flaws))
      expect work(problem, flaws) == renaming(left, right, bottom)
      expect work(problem, flaws + [:same_tops]) == renaming(a.top, b.top, bottom)
      expect work(problem, flaws + [:straight_across]) == work(problem, [:straight_across])
    }
  }
}

fn leads_to(early: Skill, skill: Skill) -> Bool {
  early == skill or skill.foundations.any(foundation => leads_to(early, foundation))
}

test "a flaw spoils only its own skill and those built on it" {
  var rng = random.new(2)
  for skill in Skill.all {
    unrelated = Flaw.all.filter(flaw => not leads_to(flaw.skill, skill))
    for _ in 0..500 {
      problem = draw(skill, edit rng)
      expect work(problem, unrelated).answer == problem.true_answer()
    }
  }
}

test "any mix of flaws gives a number that a child could write" {
  var rng = random.new(3)
  for skill in Skill.all {
    for _ in 0..3000 {
      flaws = rng.sample(Flaw.all, 6)
      if work(draw(skill, edit rng), flaws).answer is :whole(number) { expect number >= 0 }
    }
  }
}

// Every way to hold at most one flaw in this skill, and in each that leads to it.
fn mixes_under(skill: Skill) -> List<List<Flaw>> {
  var mixes: List<List<Flaw>> = [[]]
  for early in Skill.all.filter(one => leads_to(one, skill)) {
    mixes += mixes.flat_map(mix => early.flaws().map(flaw => mix + [flaw]))
  }

  mixes
}

// These are the sums where one flaw's wrong figure feeds another step's precondition.
test "no mix of flaws stops a sum in columns, or takes it off the slate" {
  skill = each(Skill.carry, Skill.borrow, Skill.multiply)
  var rng = random.new(1)
  drawn = Set.of(List.filled_by(50_000, _ => draw(skill, edit rng)))
  for flaws in mixes_under(skill) {
    for problem in drawn { expect work(problem, flaws).answer is :whole(0..=9999) }
  }
}
