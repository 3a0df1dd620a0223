import system { FakeDisk }
import ./pairs { pair }
import ./samples { SmallFormat, links_in }

with Fs, Disk, FileInfo, FileControl = FakeDisk.new()

test "the format, worked by hand" {
  section: List<u8> = [2, 0, 0, 0, 1, 0, 0, 0, 4, 0, 0, 0, 3, 0, 0, 0]
  outline: List<u8> = [3, 0, 0, 0, 6, 0, 0, 0, 5, 0, 0, 0, 3, 0, 0, 0, 0, 0, 0, 0, 2, 0, 0, 0]
  bytes = concat([
    section,
    crc.crc32c(0, section).le_bytes(),
    outline,
    crc.crc32c(0, outline).le_bytes(),
    "ripple/1",
  ])

  sorted = [pair(1, 2), pair(3, 4), pair(5, 6)]
  io.save("index", bytes)
  expect links_in("index") == sorted
  expect SmallFormat.pairs(2).bytes(sorted) == bytes
}
