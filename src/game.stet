// Turns each line that the player types into the lines to print.
import bytes { Bytes }
import ./desk
import ./log_entries
import ./log_pages
import ./logbook { Entry, Logbook }
import ./messages
import ./orders { Order, parse }
import ./roster { Child }
import ./save_file
import ./saving
import ./scenes
import ./school { School }
import ./seating { Group, Seating }
import ./skills { Flaw, Skill }
import ./spring
import ./vocabulary { Misread }

pub type Game {
  pub readonly seed: Int,
  pub readonly school: School,
  seating: Seating = Seating(),
  logbook: Logbook = Logbook(),
  has_quit: Bool = false,
}
  // The log credits nobody with anything on a day when they were away, and never gives a quiet
  // child a face or a doodle.
  claim every child in Child.all {
    every entry in @logbook.page(child) { entry.could_be_seen(child, @school.almanac) }
  }

pub Game is Bytes { is_saved = true }

pub fn Game.new(seed: Int) -> Game { Game { seed, school: School(seed) } }

pub fn Game.is_over(self) -> Bool { @has_quit or @school.is_over }

pub fn Game.opening(self, greeting: Str) -> List<Text> {
  room = desk.room(@school, @seating, @logbook)
  messages.title(@seed, greeting) + [""] + room + [""] + scenes.morning(@school)
}

pub fn Game.prompt(self) -> Text { messages.prompt(@school) }

fn Game.note(edit self, take entries: List<(Child, Entry)>) {
  proved require every (child, entry) in entries { entry.could_be_seen(child, @school.almanac) }

  for (child, entry) in take entries { @logbook.enter(child, entry) }
}

fn Game.teach(edit self, called: [Child], skill: Skill) -> List<Text> {
  reactions = @school.teach(called, skill)
  away = @school.away_among(called)
  @note(log_entries.lesson(skill, reactions, @school.day))
  @note(log_entries.missed(:lesson, skill, away, @school.day))
  scenes.lesson(skill, reactions) + scenes.missed(away)
}

fn Game.quiz(edit self, called: [Child], skill: Skill) -> List<Text> {
  claim if fails { identical(self, old self) }

  scripts = @school.quiz(called, skill)
  away = @school.away_among(called)
  @note(log_entries.quiz(skill, scripts, @school.day))
  @note(log_entries.missed(:quiz, skill, away, @school.day))
  scenes.quiz(skill, scripts) + scenes.missed(away)
}

fn Game.correct(edit self, called: [Child], flaw: Flaw) -> List<Text> {
  outcomes = @school.correct(called, flaw)
  away = @school.away_among(called)
  @note(log_entries.correction(flaw, outcomes, @school.day))
  @note(log_entries.missed(:correction, flaw.skill, away, @school.day))
  scenes.correction(flaw, outcomes) + scenes.missed(away)
}

fn Game.describe(self, group: Group) -> List<Text> {
  desk.describe_group(group, @school, @seating, @logbook)
}

fn Game.appoint(edit self, group: Group, tutor: Child) -> List<Text> {
  former = @seating.group_led_by(tutor)
  @seating.appoint(group, tutor)
  @describe(group) + desk.appointment_notes(tutor, former, group, @school)
}

fn Game.end_day(edit self) -> List<Text> {
  (day, present) = (@school.day, @school.present())
  @school.end_day(@seating)
  for child in Child.all {
    @logbook.enter(child, log_entries.afternoon(child, @school, @seating, present, day))
  }

  evening = scenes.afternoon(@school, @seating, present)
  if @school.is_over { return evening + spring.report(@school.examination()) }
  evening + [""] + scenes.morning(@school)
}

fn Game.obey(edit self, order: Order) -> List<Text> {
  // An order that's refused costs nothing.
  claim if fails { identical(self, old self) }

  // Reading the log is never refused, and changes nothing.
  claim if order is :log(_) { succeeds and identical(self, old self) }

  // The same goes for saving, whether or not the file is written. No other order saves.
  claim if order is :save | :save_anyway { succeeds and identical(self, old self) }
  claim if order is not :save | :save_anyway { save_file.write never called }
  claim never uses files except [saving.try_to_save, saving.try_to_save_anyway]

  // A plain 'save' is always guarded, and 'save anyway' never is.
  claim before saving.try_to_save(_) { order is :save }
  claim before saving.try_to_save_anyway(_) { order is :save_anyway }

  match order {
    :teach(called, skill) => @teach(called, skill)
    :quiz(called, skill) => @quiz(called, skill)
    :correct(called, flaw) => @correct(called, flaw)
    :group(group, children) => {
      for child in children { @seating.seat(child, group) }
      @describe(group)
    }
    :set(group, skill) => {
      @seating.set_exercise(group, skill)
      @describe(group)
    }
    :tutor(group, some(tutor)) => @appoint(group, tutor)
    :tutor(group, none) => {
      @seating.dismiss_tutor(group)
      @describe(group)
    }
    :room => desk.room(@school, @seating, @logbook)
    :slates(children) => desk.slates(children, @school)
    :register => desk.register(@school, @seating)
    :log(some(children)) => log_pages.pages(children, @logbook)
    :log(none) => log_pages.chart(@logbook, @school)
    :book(some(skill)) => desk.page(skill)
    :book(none) => desk.contents()
    :almanac => desk.almanac(@school)
    :help => desk.help()
    :next => @end_day()
    :save => messages.after_saving(saving.save(self))
    :save_anyway => messages.after_saving(saving.save_anyway(self))
    :quit => {
      @has_quit = true
      [messages.farewell]
    }
  }
}

pub fn Game.respond(edit self, line: Str) -> List<Text> {
  require not @is_over()

  typed = parse(line, @seating) catch Misread(misread) { return [misread.message] }
  order = typed else return []
  @obey(order) catch refusal { [messages.explain(refusal)] }
}
