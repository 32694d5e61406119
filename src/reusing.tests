import file_details
import system { FakeDisk }
import unix { FileIdentity }

with Fs, Disk, FileInfo, FileControl = FakeDisk.new()

fn searched(contents: [Text], skipped: [Metadata] = []) -> Reused {
  var reused = Reused.open("x")
  reused.search(contents.map(text => Piece.of(text)), skipped)
  reused
}

// Returns those of the contents that a search of x finds, and checks that it can read just those.
fn found(contents: [Text], skipped: [Metadata] = []) -> List<Text> {
  var reused = searched(contents, skipped)
  for text in contents {
    expect (reused.read(Piece.of(text)) is not none) == reused.has(Piece.of(text))
  }

  contents.filter(text => reused.has(Piece.of(text)))
}

// Each file holds its own name.
fn write_files(names: [Text]) {
  for name in names { Fs.write_file("x/{name}", name) }
}

test "a piece is only found where cutting its file from the start gives it" {
  (a, b) = ("a".repeat(piece.max_size), "b".repeat(piece.max_size))
  Fs.write_file("x/deep/er/q", a + "end")
  Fs.write_file("x/r", "z" + b)
  Fs.write_file("x/empty", "")
  expect found([a, b, "end", "en", "a", "b", "z"]) == [a, "end", "b"]
}

test "links aren't followed, and pipes aren't read" {
  write_files(["mine"])
  Fs.write_file("other/file", "theirs")
  file_details.make_symlink("/here/other", "x/folder")
  file_details.make_symlink("/here/other/file", "x/file")
  file_details.make_symlink("/here/x", "x/loop")
  file_details.make_pipe("x/a-pipe", 0o600)
  expect found(["mine", "theirs"]) == ["mine"]
}

test "what's unreadable, mounted or skipped is passed over, and the rest is searched" {
  names: List<Text> = ["a", "b/c", "d", "e"]
  write_files(names)
  path: Path = each("x/b", "x/d")
  var skipped = List<Metadata>()
  match each("mode", "denied", "mounted", "skipped") {
    "mode" => file_details.chmod(path, each(0, 0o300))
    "denied" => Fs.denied = [path.display()]
    "mounted" => Fs.mount(path.display())
    else => skipped.push(file_details.metadata(path, follow: false) else panic("it was written"))
  }

  expect found(names, skipped) == names.filter(name => not "x/{name}".starts_with(path.display()))
}

test "a bind mount isn't searched, though it has the same device" {
  names: List<Text> = [each("a", "a/b"), "c"]
  write_files(names)
  for mount in [1, 2, 1] {
    FileInfo.id_of.answer_next(:ok(FileIdentity { mount, created: none }))
  }

  expect found(names) == ["c"]
}

test "a file that the disk can't read is passed over, but a lack of handles fails the search" {
  write_files(["a", "b"])
  Disk.read_at.answer_next(:failed(:other))
  expect found(["a", "b"]) == ["b"]

  var reused = Reused.open("x")
  Disk.open.answer_next(:failed(:too_many))
  expect reused.search([Piece.of("a")], []) fails io.Error { reason: :too_many, .. }
}

test "a folder that can't be both listed and entered isn't opened" {
  write_files(["a"])
  expect Reused.open("x/a") fails io.Error { path: "x/a", .. }
  file_details.chmod("x", each(0, 0o300, 0o600))
  expect Reused.open("x") fails io.Error { path: "x", reason: :denied, .. }
}

test "a file is read once whatever its names, and not at all if its size is of no use" {
  write_files(["a", "longer"])
  for name in ["b", "c"] { file_details.make_hard_link("x/a", "x/{name}") }
  expect found(["z"]).is_empty() and Disk.read_at.calls.size == 1
}

test "a file of over 64 MiB is only searched if it takes a sixteenth of that on disk" {
  (size, on_disk, is_searched) = each(
    (64 << 20, 0, true),
    ((64 << 20) + 1, 0, false),
    ((64 << 20) + 1, 4 << 20, false),
    ((64 << 20) + 1, (4 << 20) + 512, true),
    (1 << 40, (1 << 36) - 512, false),
    (1 << 40, 1 << 36, true),
  )

  letters = "a".repeat(piece.max_size)
  Fs.write_file("x/a", letters)
  write_files(["b"])
  about = file_details.metadata("x/a", follow: false) else panic("it was written")
  var reused = Reused.open("x")
  FileInfo.stat.answer_next(:ok(Metadata { ..about, size, blocks: on_disk / 512 }))
  reused.search([Piece.of(letters), Piece.of("b")], [])
  expect reused.has(Piece.of(letters)) == is_searched and reused.has(Piece.of("b"))
}

test "a piece isn't read once its file has changed" {
  write_files(["a", "b"])
  var reused = searched(["a", "b"])
  io.rename("x/a", "x/moved")
  match each("gone", "edited", "link", "pipe") {
    "edited" => io.save("x/a", each("A", ""))
    "link" => file_details.make_symlink("/here/x/moved", "x/a")
    "pipe" => file_details.make_pipe("x/a", 0o600)
    else => {}
  }

  expect reused.read(Piece.of("a")) is none and reused.read(Piece.of("b")) is not none
}

test "a nest is searched all through, with a few calls for each name, however deep or wide" {
  (depth, width) = each((31, 1), (32, 1), (33, 1), (400, 1), (70, 20))
  var contents = List<Text>()
  for branch in 0..width {
    for level in 1..=depth {
      if level < depth and level % 16 > 1 { continue }
      contents.push("{branch} {level}")
      Fs.write_file("x/{branch}/" + "d/".repeat(level - 1) + "f", "{branch} {level}")
    }
  }

  var reused = searched(contents + ["absent"])
  expect Disk.open.calls.size <= 10 + 2 * width * depth + 2 * contents.size
  expect contents.all(text => reused.read(Piece.of(text)) is not none)
}
