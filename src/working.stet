// Arithmetic as a child does it, step by step. Each flaw bends one step, so a flaw in an early
// skill also shows in the later work that uses that step. Nothing here is left to chance.
import ./problems { Answer, Factor, Fraction, Problem, ProperFraction, ThreeFigures, TwoFigures }
import ./skills { Flaw, Skill }

// What a child chalks on the way to an answer.
pub type Jottings =
  | nothing
  | counted(List<Int>)
  | regrouped(ones_total: Int, carry: Int)  // what the ones column came to, and what was carried
  | borrowed(tens: Int, ones: Int)
  | divided(List<Int>)  // the number that was divided at each figure
  | renamed(Fraction, Fraction)

pub data Working { jottings: Jottings = :nothing, answer: Answer }

// None of these flaws is in the skill, or in anything that it rests on.
pub spec fn is_sound_in(skill: Skill, flaws: [Flaw]) -> Bool {
  decreases Int(skill)

  (every flaw in flaws { flaw.skill != skill })
    and every foundation in skill.foundations { is_sound_in(foundation, flaws) }
}

// The numbers that a child says aloud, and the one where they stop.
data Chant { said: List<Int> = [], reached: Int }

fn Chant.say(edit self, number: Int) {
  @said.push(number)
  @reached = number
}

fn Chant.working(self) -> Working {
  Working { jottings: :counted(@said), answer: :whole(@reached) }
}

fn number_after(number: Int, flaws: [Flaw]) -> Int {
  next = number + 1
  if flaws.has(:circling) and next >= 20 and next % 10 == 0 { return next - 10 }
  if flaws.has(:twins) and next % 11 == 0 { return next + 1 }
  next
}

fn count_on(start: Int, steps: Size, flaws: [Flaw]) -> Chant {
  claim if is_sound_in(:count, flaws) { result.reached == start + steps }
  claim if not flaws.has(:twins) { result.reached <= start + steps }
  claim if not flaws.has(:circling) { result.reached >= start + steps }

  var chant = Chant { reached: start }
  for _ in 0..steps { chant.say(number_after(chant.reached, flaws)) }
  chant
}

fn add(start: Int, steps: Size, flaws: [Flaw]) -> Chant {
  claim if is_sound_in(:add, flaws) { result.reached == start + steps }
  claim if flaws is [flaw] and 0 <= start <= 10 and steps <= 9 {
    result.reached
      == start + steps + match flaw {
        :first_finger if steps > 0 => -1
        :ten_fingers if start + steps > 10 => -10
        :twins if start + steps > 10 => 1
        else => 0
      }
  }

  var chant = Chant { reached: start }
  for step in 0..steps {
    if step == 0 and flaws.has(:first_finger) {
      chant.say(start)
    } else if chant.reached == 10 and flaws.has(:ten_fingers) {
      chant.say(1)
    } else {
      chant.say(number_after(chant.reached, flaws))
    }
  }

  chant
}

fn subtract(start: Int, steps: Size, flaws: [Flaw]) -> Chant {
  claim if is_sound_in(:subtract, flaws) { result.reached == start - steps }
  claim if flaws is [flaw] {
    result.reached
      == start - steps + match flaw {
        :standstill if steps > 0 => 1
        :skip_ten if start - steps <= 10 < start => -1
        else => 0
      }
  }

  var chant = Chant { reached: start }
  for step in 0..steps {
    if step == 0 and flaws.has(:standstill) {
      chant.say(start)
    } else if chant.reached == 11 and flaws.has(:skip_ten) {
      chant.say(9)
    } else {
      chant.say(chant.reached - 1)
    }
  }

  chant
}

// Where a child's table has got to after this many steps.
spec fn own_product(steps: Int, size: Int, flaws: [Flaw]) -> Int {
  in_ones = if flaws.has(:tail_off) { max(steps - 5, 0) } else { 0 }
  lost = if flaws.has(:from_zero) { min(steps, 1) } else { 0 }
  (steps - in_ones - lost) * size + in_ones
}

fn times(steps: Size, size: Factor, flaws: [Flaw]) -> Chant {
  claim if is_sound_in(:times, flaws) { result.reached == steps * size }
  claim result.reached == own_product(steps, size, flaws) and result.said.size == steps
  claim every at, number in result.said { number == own_product(at + 1, size, flaws) }

  var chant = Chant { reached: 0 }
  for step in 0..steps {
    if step == 0 and flaws.has(:from_zero) {
      chant.say(0)
    } else if step >= 5 and flaws.has(:tail_off) {
      chant.say(chant.reached + 1)
    } else {
      chant.say(chant.reached + size)
    }
  }

  chant
}

// The number that's read when one is written beside the other: 7 and 15 make 715.
fn side_by_side(left: Int, right: Int) -> Int {
  require 0 <= right <= 99

  if right < 10 { left * 10 + right } else { left * 100 + right }
}

fn write_in_figures(number: ThreeFigures, flaws: [Flaw]) -> Int {
  hundreds = number / 100
  spoken = number % 100
  rest = if flaws.has(:teen_flip) and 13 <= spoken <= 19 { spoken % 10 * 10 + 1 } else { spoken }
  if flaws.has(:as_heard) and rest > 0 { return side_by_side(hundreds * 100, rest) }
  if flaws.has(:no_zero) { return side_by_side(hundreds, rest) }
  hundreds * 100 + rest
}

// Splits the total of the ones column into what's carried and what's written under the line.
fn regroup(total: Int, flaws: [Flaw]) -> (Int, Int) {
  if total < 10 or flaws.has(:crowding) { return (0, total) }
  if flaws.has(:lost_carry) { return (0, total % 10) }
  if flaws.has(:wrong_carry) { return (total % 10, total / 10) }
  (total / 10, total % 10)
}

fn add_columns(a: TwoFigures, b: TwoFigures, flaws: [Flaw]) -> Working {
  claim result.jottings is :regrouped(total, _) and total == add(a % 10, b % 10, flaws).reached

  ones_total = add(a % 10, b % 10, flaws).reached
  (carry, ones) = regroup(ones_total, flaws)
  tens = add(a / 10 + carry, b / 10, flaws).reached
  Working { jottings: :regrouped(ones_total, carry), answer: :whole(side_by_side(tens, ones)) }
}

fn subtract_columns(a: TwoFigures, b: TwoFigures, flaws: [Flaw]) -> Working {
  (top, bottom) = (a % 10, b % 10)
  var tens = a / 10, jottings = Jottings.nothing
  ones = if top >= bottom {
    subtract(top, bottom, flaws).reached
  } else if flaws.has(:upside_down) {
    subtract(bottom, top, flaws).reached
  } else if flaws.has(:gives_up) {
    0
  } else {
    if not flaws.has(:free_ten) { tens -= 1 }
    jottings = :borrowed(tens, top + 10)
    subtract(top + 10, bottom, flaws).reached
  }

  Working { jottings, answer: :whole(side_by_side(subtract(tens, b / 10, flaws).reached, ones)) }
}

fn multiply(a: TwoFigures, b: Factor, flaws: [Flaw]) -> Working {
  claim result.jottings is :regrouped(total, _) and total == own_product(a % 10, b, flaws)

  ones_total = times(a % 10, b, flaws).reached
  (carry, ones) = regroup(ones_total, flaws)
  tens = if flaws.has(:early_carry) {
    times(a / 10 + carry, b, flaws).reached
  } else if flaws.has(:ones_only) {
    a / 10 + carry
  } else {
    times(a / 10, b, flaws).reached + carry
  }

  Working { jottings: :regrouped(ones_total, carry), answer: :whole(side_by_side(tens, ones)) }
}

// How many of the first nine steps of a child's table don't pass the number.
spec fn own_figure(number: Int, size: Int, flaws: [Flaw]) -> Int {
  steps = number / size + if flaws.has(:from_zero) { 1 } else { 0 }
  goes_on_in_ones = steps >= 5 and flaws.has(:tail_off)
  min(if goes_on_in_ones { 5 + number - own_product(5, size, flaws) } else { steps }, 9)
}

// The child says the table, nine steps at most, and stops before it passes the number.
fn table_up_to(number: Size, size: Factor, flaws: [Flaw]) -> Chant {
  claim result.said.size == own_figure(number, size, flaws)
  claim result.reached == own_product(result.said.size, size, flaws)

  // They never take away more than there is, and stop no sooner than they must.
  claim result.reached <= number
  claim result.said.size == 9 or own_product(result.said.size + 1, size, flaws) > number

  var chant = Chant { reached: 0 }
  for next in times(9, size, flaws).said {
    if next > number { break }
    chant.say(next)
  }

  chant
}

spec data Division { parts: List<Int>, quotient: Int, left_over: Int }

// A child's division, once they've brought down one more figure.
spec fn Division.then(self, figure: Int, divisor: Int, flaws: [Flaw]) -> Division {
  part = @left_over * 10 + figure
  steps = own_figure(part, divisor, flaws)
  Division {
    parts: @parts + [part],
    quotient: if steps == 0 and flaws.has(:closed_gap) {
      @quotient
    } else {
      @quotient * 10 + steps
    },
    left_over: if flaws.has(:no_leftovers) { 0 } else { part - own_product(steps, divisor, flaws) },
  }
}

spec fn own_division(number: Int, divisor: Int, flaws: [Flaw], figures_done: Int) -> Division {
  blank = Division { parts: [], quotient: 0, left_over: 0 }
  hundreds = blank.then(number / 100, divisor, flaws)
  tens = hundreds.then(number / 10 % 10, divisor, flaws)
  match figures_done {
    0 => blank
    1 => hundreds
    2 => tens
    else => tens.then(number % 10, divisor, flaws)
  }
}

fn divide(number: ThreeFigures, divisor: Factor, flaws: [Flaw]) -> Working {
  claim if is_sound_in(:divide, flaws) { result.answer == :whole(number / divisor) }

  spec own = own_division(number, divisor, flaws, 3)
  claim result.answer is :whole(written) and written == own.quotient
  claim result.jottings is :divided(jotted) and jotted == own.parts

  var parts = List<Int>(), quotient = 0, left_over = 0
  for at, figure in [number / 100, number / 10 % 10, number % 10] {
    invariant Division { parts, quotient, left_over } == own_division(number, divisor, flaws, at)

    part = left_over * 10 + figure
    parts.push(part)
    chant = table_up_to(part, divisor, flaws)
    steps = chant.said.size
    if steps > 0 or not flaws.has(:closed_gap) { quotient = quotient * 10 + steps }
    left_over = if flaws.has(:no_leftovers) { 0 } else { part - chant.reached }
  }

  Working { jottings: :divided(parts), answer: :whole(quotient) }
}

fn add_fractions(a: ProperFraction, b: ProperFraction, flaws: [Flaw]) -> Working {
  // A wrong table never leaves a bottom of 0.
  claim result.answer is :fraction(sum) and sum.top >= 0 and sum.bottom > 0

  if flaws.has(:straight_across) {
    return Working {
      answer: :fraction(Fraction { top: a.top + b.top, bottom: a.bottom + b.bottom }),
    }
  }

  bottom = times(a.bottom, b.bottom, flaws).reached
  (left, right) = if flaws.has(:same_tops) {
    (a.top, b.top)
  } else {
    (times(a.top, b.bottom, flaws).reached, times(b.top, a.bottom, flaws).reached)
  }

  Working {
    jottings: :renamed(Fraction { top: left, bottom }, Fraction { top: right, bottom }),
    answer: :fraction(Fraction { top: left + right, bottom }),
  }
}

pub fn work(problem: Problem, flaws: [Flaw]) -> Working {
  // Without a misunderstanding, there's no wrong answer. The next claim covers this, but only if
  // `is_sound_in` is right. This one doesn't rest on it, and spares `attempt` a long proof.
  claim if flaws.is_empty() { result.answer == problem.true_answer() }

  // A misunderstanding spoils only its own skill, and those that are built on it.
  claim if is_sound_in(problem.skill(), flaws) { result.answer == problem.true_answer() }

  match problem {
    :count_on(start, steps) => count_on(start, steps, flaws).working()
    :add(a, b) => add(a, b, flaws).working()
    :subtract(a, b) => subtract(a, b, flaws).working()
    :write_in_figures(number) => Working { answer: :whole(write_in_figures(number, flaws)) }
    :add_columns(a, b) => add_columns(a, b, flaws)
    :subtract_columns(a, b) => subtract_columns(a, b, flaws)
    :times(steps, size) => times(steps, size, flaws).working()
    :multiply(a, b) => multiply(a, b, flaws)
    :divide(a, b) => divide(a, b, flaws)
    :add_fractions(a, b) => add_fractions(a, b, flaws)
  }
}

// No two flaws leave the same wrong working, on any problem that can be set.
pub proof fn each_flaw_is_telltale(problem: Problem, one: Flaw, other: Flaw) {
  require problem.is_fair() and one != other

  claim if work(problem, [one]).answer != problem.true_answer() {
    work(problem, [one]) != work(problem, [other])
  }

  if problem is :divide(number, divisor) {
    how_a_division_goes_wrong(number, divisor, one)
    how_a_division_goes_wrong(number, divisor, other)
  }
}

// Only from-zero puts the hundreds too high. Of the rest, only tail-off makes the answer too large,
// and only closed-gap spoils it while the jottings are right.
proof fn how_a_division_goes_wrong(number: ThreeFigures, divisor: Factor, flaw: Flaw) {
  spec own = own_division(number, divisor, [flaw], 3)
  spec right = own_division(number, divisor, [], 3)
  claim (own.quotient / 100 > right.quotient / 100) == (flaw == :from_zero)
  claim if flaw == :tail_off { own.quotient >= right.quotient }
  claim if flaw == :closed_gap { own.quotient <= right.quotient and own.parts == right.parts }

  claim if flaw == :no_leftovers {
    own.quotient <= right.quotient and (own.parts != right.parts or own.quotient == right.quotient)
  }

  claim if flaw.skill is not :times | :divide { own == right }
  claim right.quotient == number / divisor
}
