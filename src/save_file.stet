// The file that a year is kept in. It ends with a checksum, so damage can't pass for another year.
import crc { crc32 }
import io

const path: Path = "school.save"
const checksum_size = 4

pub data NotASavedYear {}

pub NotASavedYear is Shown {
  fn text(self) -> LogLine { "school.save is cut short, or isn't a saved year" }
}

pub fn write(year: [u8]) { io.save(path, concat([year, crc32(0, year).be_bytes()])) }

pub fn read() -> List<u8> {
  var year = io.read(path)
  if year.size < checksum_size { fail NotASavedYear {} }
  checksum = year.split_off(year.size - checksum_size)
  if checksum.be32(0) != crc32(0, year) { fail NotASavedYear {} }
  year
}
