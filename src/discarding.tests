import system { FakeDisk }
import unix { FileIdentity }

with Fs, Disk, FileInfo, FileControl = FakeDisk.new()

fn write_files(names: [Text]) {
  for name in names { Fs.write_file("out/{name}", "") }
}

fn discard_old() { discard(io.Folder.open_to_edit("out"), "old") }

fn names_left() -> Text { io.walk("out", _ => true).map(entry => entry.name).join(" ") }

fn mode_of(path: Path) -> Int? { file_details.metadata(path, follow: false)?.mode }

test "a tree is removed whatever its modes, and a file with a name elsewhere keeps its own" {
  write_files(["old/a/b/c", "old/a.b", "old/a0"])
  file_details.make_hard_link("out/old/a/b/c", "out/kept")
  mode = each(0, 0o100, 0o300, 0o444, 0o555)
  paths: List<Path> = ["out/kept", "out/old/a/b", "out/old/a", "out/old"]
  for path in paths { file_details.chmod(path, mode) }

  discard_old()
  expect names_left() == "kept" and mode_of("out/kept") == mode
}

test "a file or a link in the tree's place is removed, and nothing that it leads to" {
  write_files(["other/kept"])
  file_details.chmod("out/other", 0o555)
  if each(true, false) {
    write_files(["old"])
  } else {
    file_details.make_symlink("/here/out/other", "out/old")
  }

  discard_old()
  expect names_left() == "other other/kept" and mode_of("out/other") == 0o555
}

test "another file system is left as it was, and the rest is removed" {
  write_files(["old/a", "old/d/disk/kept", "old/z"])
  mode = each(0o555, 0o755)
  file_details.chmod("out/old/d/disk", mode)
  if each("disk", "bind mount") == "disk" {
    Fs.mount("out/old/d/disk")
  } else {
    for mount in [1, 1, 1, 2] {
      FileInfo.id_of.answer_next(:ok(FileIdentity { mount, created: none }))
    }
  }

  expect discard_old() fails io.Error { path: "out/old/d/disk", .. }
  expect names_left() == "old old/d old/d/disk old/d/disk/kept"
    and mode_of("out/old/d/disk") == mode
}

test "a file system that's mounted in the tree's place isn't emptied" {
  write_files(["old/kept"])
  Fs.mount("out/old")
  expect discard_old() fails io.Error { path: "out/old", .. }
  expect names_left() == "old old/kept"
}

test "a power cut can't bring a half-removed tree back to the name that it was swapped from" {
  write_files(["rootfs/a", "rootfs/b", "old/new"])
  parent = io.Folder.open_to_edit("out")
  parent.sync_tree()
  expect parent.swap("old", "rootfs", durable: false)

  Disk.power_loss_after = each(0..8)
  discard(parent, "old") catch _ {}
  Disk.restart(each(0..10))
  expect io.list_names("out/rootfs").join(" ") is "a b" | "new"
}

type Depth = Int where 0 <= it <= 100

// What each folder of a nest is like. Its names may be those that a removal would pick.
type Nest { depth: Depth, name: NestName, is_locked: Bool, has_siblings: Bool }
type NestName = letter | number | longest

// Makes the nest in out/old, with links to out/other, and returns how many names it has.
fn Nest.make(self) -> Int {
  name = match @name {
    :letter => "d"
    :number => "1"
    :longest => "d".repeat(255)
  }

  var folder = io.Folder.open_or_create("out/old")
  for _ in 0..@depth {
    folder.make_folders(name)
    _ = FileControl.any_link_in("/here/out/other", folder.handle, "link")
    if @has_siblings { folder.make_folders("2/3") }
    if @is_locked { file_details.set_metadata(folder, mode: 0o500) }
    folder = folder.subfolder(name)
  }

  1 + @depth * if @has_siblings { 4 } else { 2 }
}

test "whatever a tree's shape, it's all removed, with a few calls for each name" (nest: Nest) {
  write_files(["other/kept"])
  names = nest.make()
  opened_before = Disk.open.calls.size
  discard_old()
  expect Disk.open.calls.size - opened_before <= 10 + 5 * names
  expect names_left() == "other other/kept"
}

test "another file system is left as it was at any depth, and is named where it then lies" {
  depth = max_open_levels + each(-1..=1)
  path = "old/" + "d/".repeat(depth) + "disk"
  write_files(["{path}/kept"])
  Fs.mount("out/{path}")

  for _ in 0..2 {
    expect discard_old() fails io.Error { .. }
    kept = io.walk("out", _ => true).filter(entry => entry.stat.kind is :file)
    expect kept.size == 1 and kept[0].name.ends_with("/disk/kept")
    discard_old() catch left { expect "{left.path}/kept" == "out/{kept[0].name}" }
  }
}
