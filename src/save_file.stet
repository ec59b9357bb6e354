// The file that a year is kept in. It ends with a checksum, so damage can't pass for another year.
import crc { crc32 }
import io

const path: Path = "school.save"
const checksum_size = 4

pub data NotASavedYear {}

pub NotASavedYear is Shown {
  fn text(self) -> LogLine { "school.save is cut short, or isn't a saved year" }
}

// Only a plain file is read, since a pipe would hold up the game.
fn is_seen_to_hold(contents: [u8]) -> Bool {
  (io.stat(path)?.kind == :file and io.read(path) == contents) catch _ { false }
}

pub fn write(year: [u8]) {
  contents = concat([year, crc32(0, year).be_bytes()])
  was_there = is_seen_to_hold(contents)
  io.save(path, contents) catch e {
    // The folder is synced last. If only that fails, the year has replaced the earlier save, and
    // it's too late to say that it couldn't be saved.
    if was_there or not is_seen_to_hold(contents) { fail e }
  }
}

pub fn read() -> List<u8> {
  var year = io.read(path)
  if year.size < checksum_size { fail NotASavedYear {} }
  checksum = year.split_off(year.size - checksum_size)
  if checksum.be32(0) != crc32(0, year) { fail NotASavedYear {} }
  year
}
