import system { FakeDisk }

with Fs, Disk, FileInfo, FileControl = FakeDisk.new()

test "a file that's cut anywhere, or has any bit changed, is refused" {
  write("a year")
  expect read() == "a year".bytes
  whole = io.read(path)
  for at in 0..whole.size {
    io.save(path, whole[..at])
    expect read() fails NotASavedYear {}
    for bit in 0..8 {
      var damaged = copy whole
      damaged[at] ^= u8(1 << bit)
      io.save(path, damaged)
      expect read() fails NotASavedYear {}
    }
  }
}
