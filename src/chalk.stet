// How sums look, in one line or drawn on slates.
import ./problems { Answer, Fraction, Problem, ThreeFigures }
import ./slate { Slate }
import ./working { Jottings }

// Three slates fit side by side in 80 columns.
const slate_width = 22
const slates_across = 3

const small_words: List<Text> = [
  "", "one", "two", "three", "four", "five", "six", "seven", "eight", "nine", "ten", "eleven",
  "twelve", "thirteen", "fourteen", "fifteen", "sixteen", "seventeen", "eighteen", "nineteen",
]

const tens_words: List<Text> = [
  "", "", "twenty", "thirty", "forty", "fifty", "sixty", "seventy", "eighty", "ninety",
]

// The hundreds, and then the rest if there is any.
fn in_words(number: ThreeFigures) -> List<Text> {
  hundreds = "{small_words[number / 100]} hundred"
  rest = number % 100
  if rest == 0 { return [hundreds] }
  if rest < 20 { return [hundreds, "and {small_words[rest]}"] }
  ones = if rest % 10 == 0 { "" } else { "-{small_words[rest % 10]}" }
  [hundreds, "and {tens_words[rest / 10]}{ones}"]
}

fn fraction_text(fraction: Fraction) -> Text { "{fraction.top}/{fraction.bottom}" }

fn answer_text(answer: Answer) -> Text {
  match answer {
    :whole(number) => "{number}"
    :fraction(fraction) => fraction_text(fraction)
  }
}

fn question(problem: Problem) -> Text {
  match problem {
    :count_on(start, steps) => "{steps} on from {start}"
    :add(a, b) => "{a} + {b}"
    :subtract(a, b) => "{a} - {b}"
    :write_in_figures(number) => in_words(number).join(" ")
    :add_columns(a, b) => "{a} + {b}"
    :subtract_columns(a, b) => "{a} - {b}"
    :times(a, b) => "{a} x {b}"
    :multiply(a, b) => "{a} x {b}"
    :divide(a, b) => "{a} / {b}"
    :add_fractions(a, b) => "{fraction_text(a)} + {fraction_text(b)}"
  }
}

fn written_answer(slate: Slate) -> Text {
  if slate.working is some(working) { answer_text(working.answer) } else { "?" }
}

pub fn in_one_line(slate: Slate) -> Text { "{question(slate.problem)} = {written_answer(slate)}" }

// Sets cells in columns, with the last one in the ones column. A cell of three figures pushes those
// before it to the left.
fn in_columns(cells: [Text]) -> Text {
  cells.map(cell => " {cell}".pad_start(3)).join("").pad_start(15)
}

fn figures(number: Str) -> List<Text> { number.char_list().map(figure => "{figure}") }

fn jottings_text(jottings: Jottings) -> Text {
  match jottings {
    :nothing | :regrouped(_, 0) => ""
    :counted(numbers) => numbers.map(number => "{number}").join(" ")
    :regrouped(_, carry) => in_columns(["{carry}", ""])
    :borrowed(tens, ones) => in_columns(["{tens}", "{ones}"])
    :divided(parts) => in_columns(parts.map(part => "{part}"))
    :renamed(a, b) => "= {fraction_text(a)} + {fraction_text(b)}"
  }
}

fn column_sum(top: Int, sign: Str, bottom: Int, jottings: Jottings, answer: Str) -> List<Text> {
  var lines: List<Text> = [
    jottings_text(jottings),
    in_columns(figures("{top}")),
    in_columns(figures(sign + "{bottom}".pad_start(2))),
    "--------".pad_start(15),
    in_columns(figures(answer)),
  ]

  // Without this line, a miscounted column could pass for a mistake in carrying.
  if jottings is :regrouped(ones_total, _) {
    lines.push("{top % 10} {sign} {bottom % 10} = {ones_total}")
  }

  lines
}

fn chalk_lines(slate: Slate) -> List<Text> {
  answer = written_answer(slate)
  jottings = slate.working?.jottings else Jottings.nothing
  match slate.problem {
    :count_on(_, _) | :add(_, _) | :subtract(_, _) | :times(_, _) => [
      in_one_line(slate),
      jottings_text(jottings),
    ]
    :write_in_figures(number) => in_words(number) + [in_columns(figures(answer))]
    :add_columns(a, b) => column_sum(a, "+", b, jottings, answer)
    :subtract_columns(a, b) => column_sum(a, "-", b, jottings, answer)
    :multiply(a, b) => column_sum(a, "x", b, jottings, answer)
    :divide(a, b) => [
      in_columns(figures(answer)),
      "----------".pad_start(15),
      in_columns(figures("{b}){a}")),
      jottings_text(jottings),
    ]
    :add_fractions(_, _) => [question(slate.problem), jottings_text(jottings), "= {answer}"]
  }
}

fn edge(label: Str) -> Text {
  spaced = if label.is_empty() { "" } else { "- {label} " }
  "+{spaced.pad_end(slate_width + 2, '-')}+"
}

// The owner's name goes on the top of the frame, and the teacher's mark on the bottom.
fn framed(name: Str, slate: Slate, height: Size) -> List<Text> {
  var lines = chalk_lines(slate)
  lines.grow_to(height, "")
  mark = match slate.verdict() {
    :unanswered => "not tried"
    :wrong => "WRONG: it's {answer_text(slate.problem.true_answer())}"
    :right => "right"
  }

  [edge(name)] + lines.map(line => "| {line.pad_end(slate_width)} |") + [edge(mark)]
}

// Draws named slates side by side, in as many rows as they need.
pub fn draw_slates(slates: [(Text, Slate)]) -> List<Text> {
  var lines = List<Text>()
  for row in slates.chunks(slates_across) {
    height =
      row.map(((_, slate)) => chalk_lines(slate).size).max() else panic("a row is never empty")
    frames = row.map(((name, slate)) => framed(name, slate, height))
    for at in 0..height + 2 { lines.push(frames.map(frame => frame[at]).join(" ")) }
  }

  lines
}
