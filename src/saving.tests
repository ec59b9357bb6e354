import file_details
import system { FakeDisk }
import ./almanac { last_day }
import ./helpers { DayPlan, play }

with Fs, Disk, FileInfo, FileControl = FakeDisk.new()

test "saving and resuming gives back no hour that was spent" {
  var game = Game(1)
  for hours in ["3 hours", "2 hours", "1 hour"] {
    expect game.prompt() == "[Day 1: {hours} left]"
    _ = play(edit game, ["teach ada count", "save"])
    game = resume()
  }

  expect play(edit game, ["teach ada count"]).starts_with("The morning is gone.")
}

// With so few seeds and days, games often tie with the save.
type Move = next | teach | save | save_anyway | resume | begin(Bool) | damage

test "only 'save anyway' replaces a year of another seed or a later day" (moves: [Move; 30]) {
  var game = Game(7), kept: (Int, Int)? = none
  for move in moves {
    before = copy Fs.files.get("school.save")
    match move {
      :next => if game.school.day < last_day { _ = play(edit game, ["next"]) }
      :teach => _ = play(edit game, ["teach ada ben count"])
      :begin(is_same_seed) => game = Game(if is_same_seed { 7 } else { -7 })
      :resume => if kept is some(year) {
        game = resume()
        expect (game.seed, game.school.day) == year
      }
      :damage => {
        Fs.files["school.save"] = concat([before else [], "Eggs, flour, chalk."])
        kept = none
      }
      :save if kept is some((seed, day)) and not (seed == game.seed and day <= game.school.day) => {
        expect game.respond("save") == [
          "Not saved: school.save holds day {day} of seed {seed}.",
          "Type 'save anyway' to replace it.",
        ]
        expect Fs.files.get("school.save") == before
      }
      :save | :save_anyway => {
        expect play(edit game, [if move is :save { "save" } else { "save anyway" }])
          == "Day {game.school.day} is saved. Start with --resume to take it up again."
        expect save_file.without_checksum(save_file.read()) == bytes.encode(game)
        kept = (game.seed, game.school.day)
      }
    }
  }
}

test "no fault of the disk lets 'save' replace another year" {
  var first = Game(7), second = Game(8)
  _ = play(edit first, ["save"])
  Fs.failing_calls = [each(0..12)]
  expect not play(edit second, ["save"]).contains("is saved")
  Fs.failing_calls = []
  expect resume().seed == 7
}

test "'save anyway' goes ahead when the disk won't show what it's replacing" {
  var first = Game(7), second = Game(8)
  _ = play(edit first, ["save"])
  Fs.failing_calls = [0]
  expect play(edit second, ["save anyway"]).starts_with("Day 1 is saved.")
  expect resume().seed == 8
}

test "'save' replaces a file that isn't a year, or that the player may not read" {
  if each(true, false) {
    save_file.write("Eggs, flour, chalk.", :no_file)
  } else {
    save_file.write(bytes.encode(Game(7)), :no_file)
    file_details.chmod("school.save", 0o200)
  }

  expect resume() fails
  var game = Game(8)
  expect play(edit game, ["save"]).starts_with("Day 1 is saved.")
}

test "a save with a bit changed is neither resumed nor guarded" (at: u16, bit: u8) {
  expect save(Game(7)) == :saved(1)
  var damaged = save_file.read()
  damaged[Int(at) % damaged.size] ^= u8(1 << (bit % 8))
  Fs.files["school.save"] = damaged
  expect resume() fails NotASavedYear {}
  expect save(Game(8)) == :saved(1)
}

// This was written by a build from before there was a 'save anyway'.
const older_save: [u8] = embed "golden/seed-7-day-3.save"

test "a save from an older build resumes, and is guarded" {
  Fs.files["school.save"] = copy older_save
  var game = Game(each(7, 8))
  expect play(edit game, ["save"]).starts_with("Not saved: school.save holds day 3 of seed 7.")
  expect resume().prompt() == "[Day 3: 2 hours left]"
}

fn DayPlan.orders(self) -> List<Text> {
  [
    "teach {@child.name} {@lesson.name}",
    "group {@group.name} {@child.name}",
    "correct {@group.name} {@flaw.word()}",
    "set {@group.name} {@exercise.name}",
    "quiz {@group.name} {@quiz.name}",
    "tutor {@group.name} {@tutor.name}",
    "next",
  ]
}

test "a year that's resumed every day goes just like one that's never saved" (
  seed: Int,
  days: [(DayPlan, u8); 20],
) {
  set_time_limit(120s)
  var resumed = Game(seed), unbroken = Game(seed)
  for (plan, stop) in days {
    lines = plan.orders()
    for at, line in lines {
      if at == Int(stop) % lines.size {
        _ = play(edit resumed, ["save"])
        resumed = resume()
        expect resumed.opening("") == unbroken.opening("")
        for look in ["slates", "register", "log wrens robins swifts plovers quails terns"] {
          expect play(edit resumed, [look]) == play(edit unbroken, [look])
        }
      }

      expect resumed.prompt() == unbroken.prompt()
      expect play(edit resumed, [line]) == play(edit unbroken, [line])
    }
  }

  expect resumed.school.examination() == unbroken.school.examination()
}
