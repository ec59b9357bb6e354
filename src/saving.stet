// Saves and resumes a year, and keeps a plain 'save' from destroying another.
import bytes
import io
import ./almanac { Day }
import ./game { Game }
import ./save_file { Seen }

pub type SaveResult = saved(Day) | refused(kept_seed: Int, kept_day: Day) | failed

pub data NotASavedYear {}

pub NotASavedYear is Shown {
  fn text(self) -> LogLine { "school.save is cut short, or isn't a saved year" }
}

// Resuming and the guard both ask this, so a file is guarded exactly when it could be resumed.
fn year_in(contents: [u8]) -> Game? {
  bytes.try_decode<Game>(try save_file.without_checksum(contents))
}

// The year goes on with the hours that it had left. A fresh three would let a player teach all day,
// by saving and resuming.
pub fn resume() -> Game {
  claim never uses files except [files.read]

  year_in(save_file.read()) else fail NotASavedYear {}
}

fn may_replace(game: Game, kept: Game) -> Bool {
  kept.seed == game.seed and kept.school.day <= game.school.day
}

fn try_to_save(game: Game) -> SaveResult {
  // It never writes without looking, nor over a year of another seed or a later day.
  claim before save_file.write(_, replaced) {
    last save_file.look returned found and found == replaced
  }

  claim before save_file.write(_, replaced) {
    if replaced is :file(contents) and year_in(contents) is some(lost) {
      lost.seed == game.seed and lost.school.day <= game.school.day
    }
  }

  seen = save_file.look()
  if seen is :file(contents) and year_in(contents) is some(kept) and not may_replace(game, kept) {
    return :refused(kept.seed, kept.school.day)
  }

  save_file.write(bytes.encode(game), seen)
  :saved(game.school.day)
}

// This looks only so that its write takes turns with other games' saves.
fn try_to_save_anyway(game: Game) -> SaveResult {
  seen = save_file.look() catch _ { Seen.unreadable }
  save_file.write(bytes.encode(game), seen)
  :saved(game.school.day)
}

// Tries again whenever another game saves between the look and the write.
fn with_retries(attempt: fn() -> SaveResult fails io.Error) -> SaveResult {
  loop {
    return attempt() catch e {
      if e.reason is :changed { continue }
      :failed
    }
  }
}

pub fn save(game: Game) -> SaveResult { with_retries(() => try_to_save(game)) }

pub fn save_anyway(game: Game) -> SaveResult { with_retries(() => try_to_save_anyway(game)) }
