import system { FakeDisk }

with Fs, Disk, FileInfo, FileControl = FakeDisk.new()

fn add_all(contents: [Str]) {
  var received = Spool.open("spool")
  for text in contents {
    received.add(Piece.of(text).check(copy text.bytes) else panic("a piece matches itself"))
  }
}

fn can_read(text: Str) -> Bool { Spool.open("spool").read(Piece.of(text)) is not none }

test "wherever a spool is cut, its whole pieces are kept and more can be added" {
  add_all(["one", "two"])
  size = each(0..=14)
  io.save("spool", io.read("spool")[..size])
  add_all(["three"])
  expect can_read("one") == (size >= 7) and can_read("two") == (size == 14) and can_read("three")
}

test "a damaged piece is forgotten, and those after it are kept" {
  add_all(["one", "two"])
  io.save("spool", io.read("spool").replace("one", "eno"))
  expect not Spool.open("spool").has(Piece.of("one")) and can_read("two")
}
