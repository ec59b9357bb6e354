// The file that a year is kept in. It ends with a checksum, so damage can't pass for another year.
import crc { crc32 }
import io

const path: Path = "school.save"

pub fn write(year: [u8]) { io.save(path, concat([year, crc32(0, year).be_bytes()])) }
