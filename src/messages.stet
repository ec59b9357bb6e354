// What the game itself says to the player, as against what the teacher sees in the school.
import ./almanac { last_day }
import ./saving { SaveResult }
import ./school { Refusal, School, bench_seats }

pub const welcome = """
  You are the new teacher: fifteen children, one pair of hands, and {last_day} school
  days until the inspector examines them in arithmetic. He expects three skills
  of a six-year-old, and one more for each year after that.

  Each morning you have three hours to teach, quiz or correct a few of them.
  Each afternoon the groups do the exercises you've set. That's slow work alone,
  and much quicker with an older child for a tutor. But a tutor hands on what
  they believe, right or wrong, and you don't yet know what anyone believes.

  Try 'quiz plovers subtract', 'teach wrens count' or 'tutor robins nell', and
  'next' to end the day. 'book' lists the skills, and 'help' all of the orders.
  """

pub const welcome_back = "You unlock the door, and take up the year again."

pub const farewell = "You bank the stove, and lock the door behind you."

pub fn title(seed: Int, greeting: Str) -> List<Text> {
  var lines: List<Text> = ["THE ONE ROOM SCHOOL (seed {seed})", ""]
  for line in greeting.lines() { lines.push(line) }
  lines
}

pub fn prompt(school: School) -> Text {
  if school.hours_left == 0 {
    return "[Day {school.day}: no hours left. Arrange the afternoon, then 'next'.]"
  }

  "[Day {school.day}: {school.hours_left.with_noun("hour")} left]"
}

pub fn explain(refusal: Refusal) -> Text {
  match refusal {
    :no_hours_left => "The morning is gone. That will have to wait for another day."
    :nobody_here => "There's nobody here to call up. Try 'room'."
    :bench_is_full(called) => "The bench seats {bench_seats}, and you've called {called}."
  }
}

pub fn after_saving(outcome: SaveResult) -> List<Text> {
  match outcome {
    :saved(day) => ["Day {day} is saved. Start with --resume to take it up again."]
    :refused(seed, day) => [
      "Not saved: school.save holds day {day} of seed {seed}.",
      "Type 'save anyway' to replace it.",
    ]
    :failed => ["The year couldn't be saved."]
  }
}
