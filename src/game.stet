// Turns each line that the player types into the lines to print.
import bytes { Bytes }
import ./almanac { Day, last_day }
import ./desk
import ./log_pages
import ./logbook { Entry, Event, Hour, Logbook, Sum }
import ./orders { Misread, Order, parse }
import ./prose { names, paragraph }
import ./roster { Child }
import ./save_file
import ./saving { SaveResult }
import ./scenes
import ./school { Refusal, School, bench_seats }
import ./seating { Group, Seating }
import ./skills { Flaw, Skill }
import ./spring

pub type Game {
  pub readonly seed: Int,
  pub readonly school: School,
  seating: Seating = Seating(),
  logbook: Logbook = Logbook(),
  has_quit: Bool = false,
}
  // The log credits nobody with anything on a day when they were away, and never gives a quiet
  // child a face or a doodle.
  claim every child in Child.all {
    every entry in @logbook.page(child) { entry.could_be_seen(child, @school.almanac) }
  }

pub Game is Bytes { is_saved = true }

pub fn Game.new(seed: Int) -> Game { Game { seed, school: School(seed) } }

pub fn Game.is_over(self) -> Bool { @has_quit or @school.is_over }

pub const welcome = """
  You are the new teacher: fifteen children, one pair of hands, and {last_day} school
  days until the inspector examines them in arithmetic. He expects three skills
  of a six-year-old, and one more for each year after that.

  Each morning you have three hours to teach, quiz or correct a few of them.
  Each afternoon the groups do the exercises you've set. That's slow work alone,
  and much quicker with an older child for a tutor. But a tutor hands on what
  they believe, right or wrong, and you don't yet know what anyone believes.

  Try 'quiz plovers subtract', 'teach wrens count' or 'tutor robins nell', and
  'next' to end the day. 'book' lists the skills, and 'help' all of the orders.
  """

pub const welcome_back = "You unlock the door, and take up the year again."

pub fn Game.opening(self, greeting: Str) -> List<Text> {
  var lines: List<Text> = ["THE ONE ROOM SCHOOL (seed {@seed})", ""]
  for line in greeting.lines() { lines.push(line) }
  lines + [""] + desk.room(@school, @seating, @logbook) + [""] + scenes.morning(@school)
}

pub fn Game.prompt(self) -> Text {
  if @school.hours_left == 0 {
    return "[Day {@school.day}: no hours left. Arrange the afternoon, then 'next'.]"
  }

  "[Day {@school.day}: {@school.hours_left.with_noun("hour")} left]"
}

fn explain(refusal: Refusal) -> Text {
  match refusal {
    :no_hours_left => "The morning is gone. That will have to wait for another day."
    :nobody_here => "There's nobody here to call up. Try 'room'."
    :bench_is_full(called) => "The bench seats {bench_seats}, and you've called {called}."
  }
}

fn Game.note(edit self, child: Child, skill: Skill, take event: Event) {
  proved require Entry { day: @school.day, skill, event }.could_be_seen(child, @school.almanac)

  @logbook.enter(child, Entry { day: @school.day, skill, event })
}

// Logs those who were called while away, and names them.
fn Game.note_missing(edit self, called: [Child], skill: Skill, hour: Hour) -> List<Text> {
  away = called.filter(child => @school.is_away(child))
  for child in away { @note(child, skill, :missed(hour)) }
  if away.is_empty() { [] } else { paragraph("{names(away)} missed it, being away.", "  ") }
}

fn Game.teach(edit self, called: [Child], skill: Skill) -> List<Text> {
  reactions = @school.teach(called, skill)
  for (child, reaction) in reactions { @note(child, skill, :lesson(reaction)) }
  scenes.lesson(skill, reactions) + @note_missing(called, skill, :lesson)
}

fn Game.quiz(edit self, called: [Child], skill: Skill) -> List<Text> {
  claim if fails { identical(self, old self) }

  scripts = @school.quiz(called, skill)
  for (child, script) in scripts {
    @note(child, skill, :quiz(script.mark, script.slates.last_where(slate => slate.is_wrong())))
  }

  scenes.quiz(skill, scripts) + @note_missing(called, skill, :quiz)
}

fn Game.correct(edit self, called: [Child], flaw: Flaw) -> List<Text> {
  outcomes = @school.correct(called, flaw)
  for (child, was_held) in outcomes {
    @note(child, flaw.skill, if was_held { :cured(flaw) } else { :not_theirs(flaw) })
  }

  scenes.correction(flaw, outcomes) + @note_missing(called, flaw.skill, :correction)
}

fn Game.describe(self, group: Group) -> List<Text> {
  desk.describe_group(group, @school, @seating, @logbook)
}

fn Game.appoint(edit self, group: Group, tutor: Child) -> List<Text> {
  former = @seating.tutored_by(tutor)
  @seating.appoint(group, tutor)
  var lines = @describe(group)
  if former is some(left) and left != group {
    lines.push("That leaves the {left.title} with no tutor.")
  }

  if @school.is_away(tutor) {
    lines.push("{tutor.first_name} is away, so today they'll work alone.")
  }

  lines
}

fn Game.last_sum(self, child: Child, tutor: Child?) -> Event {
  slate = @school.slate(child) else panic("a child who worked has a slate")
  :sum(Sum { slate, tutor, has_doodle: @school.doodlers.has(child) })
}

// `present` is who was there on `day`, which the school has just ended.
fn Game.home_time_entry(self, child: Child, day: Day, present: [Child]) -> Entry {
  proved require every other: Child {
    present.has(other) == not @school.almanac.is_away(other, day)
  }

  claim result.could_be_seen(child, @school.almanac)

  match @seating.activity(child, present) {
    :away => Entry { day, skill: @seating.exercise(@seating.group_of(child)), event: :away }
    :alone(skill) => Entry { day, skill, event: @last_sum(child, none) }
    :tutored(skill, tutor) => Entry { day, skill, event: @last_sum(child, tutor) }
    :tutoring(skill) => Entry { day, skill, event: :tutoring(@seating.pupils_of(child, present)) }
  }
}

fn Game.end_day(edit self) -> List<Text> {
  (day, present) = (@school.day, @school.present())
  @school.end_day(@seating)
  for child in Child.all { @logbook.enter(child, @home_time_entry(child, day, present)) }

  evening = scenes.afternoon(@school, @seating, present)
  if @school.is_over { return evening + spring.report(@school.examination()) }
  evening + [""] + scenes.morning(@school)
}

fn after_saving(outcome: SaveResult) -> List<Text> {
  match outcome {
    :saved(day) => ["Day {day} is saved. Start with --resume to take it up again."]
    :refused(seed, day) => [
      "Not saved: school.save holds day {day} of seed {seed}.",
      "Type 'save anyway' to replace it.",
    ]
    :failed => ["The year couldn't be saved."]
  }
}

fn Game.obey(edit self, order: Order) -> List<Text> {
  // An order that's refused costs nothing.
  claim if fails { identical(self, old self) }

  // Reading the log is never refused, and changes nothing.
  claim if order is :log(_) { succeeds and identical(self, old self) }

  // The same goes for saving, whether or not the file is written. No other order saves.
  claim if order is :save | :save_anyway { succeeds and identical(self, old self) }
  claim if order is not :save | :save_anyway { save_file.write never called }
  claim never uses files except [saving.try_to_save, saving.try_to_save_anyway]

  // A plain 'save' is always guarded, and 'save anyway' never is.
  claim before saving.try_to_save(_) { order is :save }
  claim before saving.try_to_save_anyway(_) { order is :save_anyway }

  match order {
    :teach(called, skill) => @teach(called, skill)
    :quiz(called, skill) => @quiz(called, skill)
    :correct(called, flaw) => @correct(called, flaw)
    :group(group, children) => {
      for child in children { @seating.seat(child, group) }
      @describe(group)
    }
    :set(group, skill) => {
      @seating.set_exercise(group, skill)
      @describe(group)
    }
    :tutor(group, some(tutor)) => @appoint(group, tutor)
    :tutor(group, none) => {
      @seating.dismiss_tutor(group)
      @describe(group)
    }
    :room => desk.room(@school, @seating, @logbook)
    :slates(children) => desk.slates(children, @school)
    :register => desk.register(@school, @seating)
    :log(some(children)) => log_pages.pages(children, @logbook)
    :log(none) => log_pages.chart(@logbook, @school)
    :book(some(skill)) => desk.page(skill)
    :book(none) => desk.contents()
    :almanac => desk.almanac(@school)
    :help => desk.help()
    :next => @end_day()
    :save => after_saving(saving.save(self))
    :save_anyway => after_saving(saving.save_anyway(self))
    :quit => {
      @has_quit = true
      ["You bank the stove, and lock the door behind you."]
    }
  }
}

pub fn Game.respond(edit self, line: Str) -> List<Text> {
  require not @is_over()

  typed = parse(line, @seating) catch Misread(misread) { return [misread.message] }
  order = typed else return []
  @obey(order) catch refusal { [explain(refusal)] }
}
