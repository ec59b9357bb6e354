// The file that a year is kept in. It ends with a checksum, so damage can't pass for another year.
import crc { crc32 }
import io

const path: Path = "school.save"
const checksum_size = 4

pub data NotASavedYear {}

pub NotASavedYear is Shown {
  fn text(self) -> LogLine { "school.save is cut short, or isn't a saved year" }
}

// A pipe or a device could hold up the game for ever. A folder fails by itself, in its own words.
fn read_ordinary_file() -> List<u8> {
  if io.stat(path) is some(found) and found.kind is not :file | :folder {
    fail io.error(path, :not_file)
  }

  io.read(path)
}

fn is_seen_to_hold(contents: [u8]) -> Bool {
  (read_ordinary_file() == contents) catch _ { false }
}

pub fn write(year: [u8]) {
  contents = concat([year, crc32(0, year).be_bytes()])
  was_there = is_seen_to_hold(contents)
  io.save(path, contents) catch e {
    // The folder is synced last. If only that fails, the year has replaced the earlier save, and
    // it's too late to say that it couldn't be saved.
    if was_there or not is_seen_to_hold(contents) { fail e }
  }
}

pub fn read() -> List<u8> {
  var year = read_ordinary_file()
  if year.size < checksum_size { fail NotASavedYear {} }
  checksum = year.split_off(year.size - checksum_size)
  if checksum.be32(0) != crc32(0, year) { fail NotASavedYear {} }
  year
}
