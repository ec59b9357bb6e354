// The sums that can be set, and their true answers.
import random { Rng }
import ./skills { Skill }

pub type Digit = Int where 0 <= it <= 9
pub type Factor = Int where 2 <= it <= 9
pub type TwoFigures = Int where 10 <= it <= 99
pub type ThreeFigures = Int where 100 <= it <= 999

pub data Fraction { top: Int, bottom: Int }
pub type ProperFraction = Fraction where 1 <= it.top < it.bottom <= 9

pub type Problem =
  | count_on(start: TwoFigures, steps: Digit)
  | add(Digit, Digit)
  | subtract(Size, Digit)
  | write_in_figures(ThreeFigures)
  | add_columns(TwoFigures, TwoFigures)
  | subtract_columns(TwoFigures, TwoFigures)
  | times(steps: Factor, size: Factor)
  | multiply(TwoFigures, Factor)
  | divide(ThreeFigures, Factor)
  | add_fractions(ProperFraction, ProperFraction)

pub fn Problem.skill(self) -> Skill {
  match self {
    :count_on(_, _) => :count
    :add(_, _) => :add
    :subtract(_, _) => :subtract
    :write_in_figures(_) => :place
    :add_columns(_, _) => :carry
    :subtract_columns(_, _) => :borrow
    :times(_, _) => :times
    :multiply(_, _) => :multiply
    :divide(_, _) => :divide
    :add_fractions(_, _) => :fractions
  }
}

pub type Answer = whole(Int) | fraction(Fraction)

// The teacher's key. It shares nothing with the children's ways of working.
pub fn Problem.true_answer(self) -> Answer {
  match self {
    :count_on(start, steps) => :whole(start + steps)
    :add(a, b) => :whole(a + b)
    :subtract(a, b) => :whole(a - b)
    :write_in_figures(number) => :whole(number)
    :add_columns(a, b) => :whole(a + b)
    :subtract_columns(a, b) => :whole(a - b)
    :times(a, b) => :whole(a * b)
    :multiply(a, b) => :whole(a * b)
    :divide(a, b) => :whole(a / b)
    :add_fractions(a, b) =>
      :fraction(Fraction { top: a.top * b.bottom + b.top * a.bottom, bottom: a.bottom * b.bottom })
  }
}

// These have no common factor, so their product is the lowest common bottom.
const bottoms: List<(Int, Int)> = [(2, 3), (2, 5), (3, 4), (3, 5), (4, 5), (2, 7), (3, 7), (5, 6)]

fn draw_fraction(bottom: Int, edit rng: Rng) -> Fraction {
  loop {
    top = rng.between(1, bottom - 1)
    if top.gcd(bottom) == 1 { return Fraction { top, bottom } }
  }
}

// Every problem that's set has this shape. Doubling is left out, since from-zero and tail-off both
// make 7 x 2 = 12, and a multiplying slate doesn't show the chant.
pub spec fn Problem.is_fair(self) -> Bool {
  match self {
    :subtract(a, b) => a > b
    :add_columns(a, b) => a % 10 + b % 10 >= 10 and a + b < 100
    :subtract_columns(a, b) => a % 10 < b % 10 and a > b
    :multiply(a, b) => a % 10 * b >= 10 and b > 2
    else => true
  }
}

// Makes up a problem that needs the skill: a sum for carrying always has a ten to carry.
pub fn draw(skill: Skill, edit rng: Rng) -> Problem {
  claim result.skill() == skill
  claim result.is_fair()

  match skill {
    :count => :count_on(10 * rng.between(1, 6) + rng.between(6, 9), rng.between(4, 5))
    :add => :add(rng.between(4, 9), rng.between(2, 6))
    :subtract => :subtract(rng.between(8, 14), rng.between(2, 6))
    :place => {
      tens = match rng.below(3) {
        0 => 0
        1 => 1
        else => rng.between(2, 9)
      }

      :write_in_figures(100 * rng.between(1, 9) + 10 * tens + rng.between(1, 9))
    }
    :carry => {
      tens = rng.between(1, 6)
      ones = rng.between(3, 9)
      :add_columns(10 * tens + ones, 10 * rng.between(1, 8 - tens) + rng.between(10 - ones, 9))
    }
    :borrow => {
      tens = rng.between(3, 9)
      ones = rng.between(0, 7)
      :subtract_columns(10 * tens + ones, 10 * rng.between(1, tens - 2) + rng.between(ones + 1, 9))
    }
    :times => :times(rng.between(3, 8), rng.between(3, 9))
    :multiply => :multiply(10 * rng.between(1, 8) + rng.between(4, 9), rng.between(3, 8))
    :divide => {
      divisor = rng.between(3, 8)
      :divide(divisor * rng.between(101, 999 / divisor), divisor)
    }
    :fractions => {
      (left, right) = bottoms[rng.below(bottoms.size)]
      :add_fractions(draw_fraction(left, edit rng), draw_fraction(right, edit rng))
    }
  }
}

test "a drawn problem needs its skill, and comes out exactly" {
  skill = each(Skill.all)
  var rng = random.new(1)
  for _ in 0..2000 {
    problem = draw(skill, edit rng)
    expect problem.skill() == skill
    expect match problem {
      :count_on(start, steps) => skill == :count and start % 10 + steps >= 10
      :add(_, _) => skill == :add
      :subtract(a, b) => skill == :subtract and a > b
      :write_in_figures(_) => skill == :place
      :add_columns(a, b) => skill == :carry and a % 10 + b % 10 >= 10
      :subtract_columns(a, b) => skill == :borrow and a > b and a % 10 < b % 10
      :times(_, _) => skill == :times
      :multiply(a, b) => skill == :multiply and a % 10 * b >= 10
      :divide(a, b) => skill == :divide and a % b == 0
      :add_fractions(a, b) => skill == :fractions and a.bottom.gcd(b.bottom) == 1
    }
  }
}
