// The inspector's report, where everything that was hidden comes out.
import ./exam { Outcome }
import ./prose { banner, listed, names, paragraph }
import ./pupil { Mistake }
import ./roster { Child }
import ./skill_chart { mark_cell }
import ./skills { Flaw }

table closing_remark(up_to_standard: Int) -> Str {
  0..=2   => "The Board will be asking whether the building might do for storing turnips."
  3..=6   => "Some teaching has evidently taken place. I shall call again in the autumn."
  7..=10  => "A sound country school. The Board hopes that you will stay another year."
  11..=14 => "I have seen town schools with four teachers do worse. You shall have a new stove."
  else    => "All fifteen. I counted twice, and then had the smallest one check my work."
}

fn chart(outcomes: [Outcome]) -> List<Text> {
  var lines: List<Text> = ["{skill_chart.heading()}  autumn  now  needs"]
  for outcome in outcomes {
    lines.push(
      skill_chart.row(outcome.child, skill => mark_cell(outcome.marks[Int(skill)]))
        + "{outcome.mastered_in_autumn}".pad_start(8)
        + "{outcome.passes()}".pad_start(5)
        + "{outcome.child.standard()}".pad_start(7)
        + if outcome.meets_standard() { "  PASS" } else { "" }
    )
  }

  lines + [skill_chart.key_to_marks()]
}

fn handed_down(outcomes: [Outcome]) -> List<Text> {
  var lines = List<Text>()
  for tutor in Child.all {
    for flaw in Flaw.all {
      mistake = Mistake { flaw, origin: :caught(tutor) }
      heirs =
        outcomes.filter(outcome => outcome.mistakes.has(mistake)).map(outcome => outcome.child)
      if heirs.is_empty() { continue }
      lines += paragraph("{tutor.first_name} gave {flaw.word()} to {names(heirs)}.", "  ")
    }
  }

  lines
}

fn history(flaw: Flaw, outcome: Outcome) -> Text {
  latest = outcome.mistakes.last_where(mistake => mistake.flaw == flaw)
    else panic("every flaw is noted when it's picked up")
  source = match latest.origin {
    :brought => "from before your time"
    :muddled => "from a lesson of yours"
    :invented => "made up alone"
    :caught(tutor) => "from {tutor.first_name}"
  }

  "{flaw.word()} ({source})"
}

fn still_believed(outcomes: [Outcome]) -> List<Text> {
  outcomes.filter(outcome => not outcome.flaws_left.is_empty()).flat_map(outcome => {
    flaws = outcome.flaws_left.map(flaw => history(flaw, outcome))
    paragraph("{outcome.child.first_name}: {listed(flaws)}.", "  ")
  })
}

fn prospect(outcome: Outcome) -> Text {
  (name, dream) = (outcome.child.first_name, outcome.child.dream)
  if outcome.meets_standard() { return "  {name} is ready to {dream}." }
  if outcome.passes() + 1 == outcome.child.standard() {
    return "  {name} is very nearly ready to {dream}."
  }

  "  {name} must wait another year to {dream}."
}

fn section(heading: Str, body: [Text]) -> List<Text> {
  if body.is_empty() { return [] }
  var lines: List<Text> = ["", heading]
  lines.extend(body)
  lines
}

pub fn report(outcomes: [Outcome]) -> List<Text> {
  up_to_standard = outcomes.count(outcome => outcome.meets_standard())
  gained = outcomes.sum(outcome => outcome.passes() - outcome.mastered_in_autumn)
  section(banner("The spring examination"), chart(outcomes))
    + section("Mistakes that tutors handed down:", handed_down(outcomes))
    + section("Mistakes still believed:", still_believed(outcomes))
    + section("And so, this summer:", outcomes.map(prospect))
    + section(
      "Up to standard: {up_to_standard} of {outcomes.size}. Skills mastered since autumn: {gained}.",
      paragraph("The inspector caps his pen. \"{closing_remark(up_to_standard)}\""),
    )
}
