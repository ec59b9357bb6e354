// The file that a year is kept in. It ends with a checksum, so damage can't pass for another year.
import crc { crc32 }
import file_changes { Snapshot }
import file_details
import io

const path: Path = "school.save"
const checksum_size = 4

pub data NotASavedYear {}

pub NotASavedYear is Shown {
  fn text(self) -> LogLine { "school.save is cut short, or isn't a saved year" }
}

// A pipe or a device could hold up the game for ever.
fn read_ordinary_file() -> List<u8> {
  file = file_details.open_regular_file(path) catch e {
    fail io.error(path, e.reason)  // Its own error can put "./" before the name.
  }

  file.read_all()
}

fn is_seen_to_hold(contents: [u8]) -> Bool {
  (read_ordinary_file() == contents) catch _ { false }
}

// Returns none if what's there isn't for reading, such as a device, or a file that's closed to the
// player. A fault of the disk fails instead, since it could be hiding a year.
pub fn look() -> Snapshot? {
  contents = read_ordinary_file() catch e {
    return match e.reason {
      :missing => Snapshot { bytes: none }
      :not_file | :denied => none
      else => fail e
    }
  }

  Snapshot { bytes: contents }
}

// Replaces what was `seen`, and fails with `changed` if the file no longer holds that. Given none,
// it replaces whatever is there.
pub fn write(year: [u8], seen: Snapshot?) {
  contents = concat([year, crc32(0, year).be_bytes()])
  was_there = is_seen_to_hold(contents)
  put(contents, seen) catch e {
    // The folder is synced last. If only that fails, the year has replaced the earlier save, and
    // it's too late to say that it couldn't be saved.
    if was_there or not is_seen_to_hold(contents) { fail e }
  }
}

fn put(contents: [u8], seen: Snapshot?) {
  match seen {
    some(snapshot) => snapshot.replace_if_unchanged(path, contents)
    none => io.save(path, contents)
  }
}

// Returns none if the checksum is wrong.
pub fn without_checksum(contents: [u8]) -> [u8]? {
  year = try contents.slice(0, contents.size - checksum_size)
  if contents.be32(year.size) == crc32(0, year) { year } else { none }
}

pub fn read() -> List<u8> {
  contents = read_ordinary_file()
  without_checksum(contents) else fail NotASavedYear {}
}
