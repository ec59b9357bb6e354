import system { FakeDisk }

with Fs, Disk, FileInfo, FileControl = FakeDisk.new()

fn kept() -> List<u8>? { without_checksum(read()) }

test "a file that's cut anywhere, or has any bit changed, is refused" {
  write("a year", look())
  expect kept() == "a year".bytes
  whole = io.read(path)
  for at in 0..whole.size {
    io.save(path, whole[..at])
    expect kept() is none
    for bit in 0..8 {
      var damaged = copy whole
      damaged[at] ^= u8(1 << bit)
      io.save(path, damaged)
      expect kept() is none
    }
  }
}

// Tries both ways to write.
fn could_write(year: Str) -> Bool {
  write(year, if each(true, false) { look() } else { :unreadable }) catch _ { return false }
  true
}

test "whichever step of a save fails, the earlier one is kept unless the new one succeeds" {
  write("autumn", look())
  Fs.failing_changes = [each(0..10)]
  expected = if could_write("winter") { "winter" } else { "autumn" }
  expect kept() == expected.bytes
}

test "a save to a full disk fails, even if it's the same year again" {
  write("autumn", look())
  Fs.free_bytes = each(0, 3)
  expect not could_write(each("autumn", "winter"))
  expect kept() == "autumn".bytes
}

test "a power cut leaves the earlier save or the new one, and the new one once it has succeeded" {
  write("autumn", look())
  Disk.power_loss_after = each(0..10)
  was_saved = could_write("winter")
  Disk.restart(each(0..10))
  expect kept() == "winter".bytes or (not was_saved and kept() == "autumn".bytes)
}
