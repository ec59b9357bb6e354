// The file that a year is kept in. It ends with a checksum, so damage can't pass for another year.
import crc { crc32 }
import file_changes { Snapshot }
import file_details
import io

const path: Path = "school.save"
const checksum_size = 4

// What a look at the file showed.
pub type Seen =
  | no_file
  | file(contents: List<u8>)
  | unreadable  // such as a device, or a file that's closed to the player

fn with_checksum(year: [u8]) -> List<u8> { concat([year, crc32(0, year).be_bytes()]) }

// Returns none if the checksum is wrong.
pub fn without_checksum(contents: [u8]) -> [u8]? {
  year = try contents.slice(0, contents.size - checksum_size)
  if contents.be32(year.size) == crc32(0, year) { year } else { none }
}

// Refuses anything but an ordinary file, since a pipe or a device could hold up the game for ever.
pub fn read() -> List<u8> {
  file = file_details.open_regular_file(path) catch e {
    fail io.error(path, e.reason)  // Its own error can put "./" before the name.
  }

  file.read_all()
}

// A fault of the disk is a failure, and not `unreadable`, since it could be hiding a year.
pub fn look() -> Seen {
  contents = read() catch e {
    return match e.reason {
      :missing => :no_file
      :not_file | :denied => :unreadable
      else => fail e
    }
  }

  :file(contents)
}

fn is_seen_to_hold(contents: [u8]) -> Bool {
  (read() == contents) catch _ { false }
}

fn put(contents: [u8], take seen: Seen) {
  match take seen {
    :no_file => Snapshot { bytes: none }.replace_if_unchanged(path, contents)
    :file(earlier) => Snapshot { bytes: earlier }.replace_if_unchanged(path, contents)
    :unreadable => io.save(path, contents)
  }
}

// Replaces what was `seen`, and fails with `changed` if the file has changed since. What was
// unreadable can't be compared, so it's replaced whatever it holds.
pub fn write(year: [u8], take seen: Seen) {
  contents = with_checksum(year)

  // The folder is synced last. If only that fails, the year has replaced the earlier save, and it's
  // too late to say that it couldn't be saved. Finding the year in the file shows that this is what
  // happened, unless it was there all along, as when the same year is saved again to a full disk.
  was_there = is_seen_to_hold(contents)
  put(contents, seen) catch e {
    has_arrived = not was_there and is_seen_to_hold(contents)
    if not has_arrived { fail e }
  }
}
