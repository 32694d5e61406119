import system { FakeDisk }

with Fs, Disk, FileInfo, FileControl = FakeDisk.new()

fn checked(text: Str) -> Checked {
  Piece.of(text).check(copy text.bytes) else panic("a piece matches itself")
}

fn add_all(contents: [Str]) {
  folder = PullFolder.open(".")
  var received = Spool.open(folder)
  for text in contents { received.add(checked(text)) }
}

fn can_read(text: Str) -> Bool {
  folder = PullFolder.open(".")
  Spool.open(folder).read(Piece.of(text)) is not none
}

test "wherever a spool is cut, its whole pieces are kept and more can be added" {
  add_all(["one", "two"])
  size = each(0..=14)
  io.save("spool", io.read("spool")[..size])
  add_all(["three"])
  expect can_read("one") == (size >= 7) and can_read("two") == (size == 14) and can_read("three")
}

test "a damaged piece is forgotten, and those after it are kept" {
  add_all(["one", "two"])
  io.save("spool", io.read("spool").replace("one", "eno"))
  expect can_read("two")
  folder = PullFolder.open(".")
  expect not Spool.open(folder).has(Piece.of("one"))
}

test "a snapshot that's taken between two pieces keeps what it had, and so does the spool" {
  contents = ["a".repeat(piece.max_size), "two", "three"]
  folder = PullFolder.open(".")
  var received = Spool.open(folder), snapshots = List<List<u8>>()
  for at, text in contents {
    file_details.make_hard_link("spool", "./snapshot{at}")
    snapshots.push(io.read("spool"))
    received.add(checked(text))
  }

  for at, had in snapshots { expect io.read("./snapshot{at}") == had }
  reopened = Spool.open(folder)
  for text in contents {
    expect received.read(Piece.of(text)) is not none and reopened.read(Piece.of(text)) is not none
  }
}

test "a spool that's shared with a read-only snapshot is resumed" {
  add_all(["one"])
  file_details.make_hard_link("spool", "snapshot")
  file_details.chmod("snapshot", 0o400)
  add_all(["two"])
  expect can_read("one") and can_read("two")
  expect file_details.metadata("snapshot", follow: false)?.mode == 0o400
}
