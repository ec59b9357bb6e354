// Turns each line that the player types into the lines to print.
import bytes { Bytes }
import ./almanac { Day }
import ./desk
import ./log_pages
import ./logbook { Entry, Event, Hour, Logbook, Sum }
import ./messages
import ./orders { Misread, Order, parse }
import ./roster { Child }
import ./save_file
import ./saving
import ./scenes
import ./school { School }
import ./seating { Group, Seating }
import ./skills { Flaw, Skill }
import ./spring

pub type Game {
  pub readonly seed: Int,
  pub readonly school: School,
  seating: Seating = Seating(),
  logbook: Logbook = Logbook(),
  has_quit: Bool = false,
}
  // The log credits nobody with anything on a day when they were away, and never gives a quiet
  // child a face or a doodle.
  claim every child in Child.all {
    every entry in @logbook.page(child) { entry.could_be_seen(child, @school.almanac) }
  }

pub Game is Bytes { is_saved = true }

pub fn Game.new(seed: Int) -> Game { Game { seed, school: School(seed) } }

pub fn Game.is_over(self) -> Bool { @has_quit or @school.is_over }

pub fn Game.opening(self, greeting: Str) -> List<Text> {
  room = desk.room(@school, @seating, @logbook)
  messages.title(@seed, greeting) + [""] + room + [""] + scenes.morning(@school)
}

pub fn Game.prompt(self) -> Text { messages.prompt(@school) }

fn Game.note(edit self, child: Child, skill: Skill, take event: Event) {
  proved require Entry { day: @school.day, skill, event }.could_be_seen(child, @school.almanac)

  @logbook.enter(child, Entry { day: @school.day, skill, event })
}

fn Game.note_missing(edit self, called: [Child], skill: Skill, hour: Hour) {
  for child in @school.away_among(called) { @note(child, skill, :missed(hour)) }
}

fn Game.teach(edit self, called: [Child], skill: Skill) -> List<Text> {
  reactions = @school.teach(called, skill)
  for (child, reaction) in reactions { @note(child, skill, :lesson(reaction)) }
  @note_missing(called, skill, :lesson)
  scenes.lesson(skill, reactions) + scenes.missed(called, @school)
}

fn Game.quiz(edit self, called: [Child], skill: Skill) -> List<Text> {
  claim if fails { identical(self, old self) }

  scripts = @school.quiz(called, skill)
  for (child, script) in scripts {
    @note(child, skill, :quiz(script.mark, script.slates.last_where(slate => slate.is_wrong())))
  }

  @note_missing(called, skill, :quiz)
  scenes.quiz(skill, scripts) + scenes.missed(called, @school)
}

fn Game.correct(edit self, called: [Child], flaw: Flaw) -> List<Text> {
  outcomes = @school.correct(called, flaw)
  for (child, was_held) in outcomes {
    @note(child, flaw.skill, if was_held { :cured(flaw) } else { :not_theirs(flaw) })
  }

  @note_missing(called, flaw.skill, :correction)
  scenes.correction(flaw, outcomes) + scenes.missed(called, @school)
}

fn Game.describe(self, group: Group) -> List<Text> {
  desk.describe_group(group, @school, @seating, @logbook)
}

fn Game.appoint(edit self, group: Group, tutor: Child) -> List<Text> {
  former = @seating.tutored_by(tutor)
  @seating.appoint(group, tutor)
  @describe(group) + desk.appointment_notes(tutor, former, group, @school)
}

fn Game.last_sum(self, child: Child, tutor: Child?) -> Event {
  slate = @school.slate(child) else panic("a child who worked has a slate")
  :sum(Sum { slate, tutor, has_doodle: @school.doodlers.has(child) })
}

// `present` is who was there on `day`, which the school has just ended.
fn Game.home_time_entry(self, child: Child, day: Day, present: [Child]) -> Entry {
  proved require every other: Child {
    present.has(other) == not @school.almanac.is_away(other, day)
  }

  claim result.could_be_seen(child, @school.almanac)

  match @seating.activity(child, present) {
    :away => Entry { day, skill: @seating.exercise(@seating.group_of(child)), event: :away }
    :alone(skill) => Entry { day, skill, event: @last_sum(child, none) }
    :tutored(skill, tutor) => Entry { day, skill, event: @last_sum(child, tutor) }
    :tutoring(skill) => Entry { day, skill, event: :tutoring(@seating.pupils_of(child, present)) }
  }
}

fn Game.end_day(edit self) -> List<Text> {
  (day, present) = (@school.day, @school.present())
  @school.end_day(@seating)
  for child in Child.all { @logbook.enter(child, @home_time_entry(child, day, present)) }

  evening = scenes.afternoon(@school, @seating, present)
  if @school.is_over { return evening + spring.report(@school.examination()) }
  evening + [""] + scenes.morning(@school)
}

fn Game.obey(edit self, order: Order) -> List<Text> {
  // An order that's refused costs nothing.
  claim if fails { identical(self, old self) }

  // Reading the log is never refused, and changes nothing.
  claim if order is :log(_) { succeeds and identical(self, old self) }

  // The same goes for saving, whether or not the file is written. No other order saves.
  claim if order is :save | :save_anyway { succeeds and identical(self, old self) }
  claim if order is not :save | :save_anyway { save_file.write never called }
  claim never uses files except [saving.try_to_save, saving.try_to_save_anyway]

  // A plain 'save' is always guarded, and 'save anyway' never is.
  claim before saving.try_to_save(_) { order is :save }
  claim before saving.try_to_save_anyway(_) { order is :save_anyway }

  match order {
    :teach(called, skill) => @teach(called, skill)
    :quiz(called, skill) => @quiz(called, skill)
    :correct(called, flaw) => @correct(called, flaw)
    :group(group, children) => {
      for child in children { @seating.seat(child, group) }
      @describe(group)
    }
    :set(group, skill) => {
      @seating.set_exercise(group, skill)
      @describe(group)
    }
    :tutor(group, some(tutor)) => @appoint(group, tutor)
    :tutor(group, none) => {
      @seating.dismiss_tutor(group)
      @describe(group)
    }
    :room => desk.room(@school, @seating, @logbook)
    :slates(children) => desk.slates(children, @school)
    :register => desk.register(@school, @seating)
    :log(some(children)) => log_pages.pages(children, @logbook)
    :log(none) => log_pages.chart(@logbook, @school)
    :book(some(skill)) => desk.page(skill)
    :book(none) => desk.contents()
    :almanac => desk.almanac(@school)
    :help => desk.help()
    :next => @end_day()
    :save => messages.after_saving(saving.save(self))
    :save_anyway => messages.after_saving(saving.save_anyway(self))
    :quit => {
      @has_quit = true
      [messages.farewell]
    }
  }
}

pub fn Game.respond(edit self, line: Str) -> List<Text> {
  require not @is_over()

  typed = parse(line, @seating) catch Misread(misread) { return [misread.message] }
  order = typed else return []
  @obey(order) catch refusal { [messages.explain(refusal)] }
}
