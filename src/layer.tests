import streams
import ./archives { archive, entry, file, folder, hard_link, patched, symlink }

fn scanned(bytes: [u8]) -> Layer {
  var at: Size = 0
  scan(() => streams.next_from(bytes, edit at))
}

fn changes_of(entries: [List<u8>]) -> List<Change> { scanned(archive(entries)).changes }

test "every spelling of a name is read the same way" {
  expect changes_of([folder(each("a/b", "./a/b/", "/a//./b"))]) is [:put("./a/b", _)]
  expect changes_of([folder(each(".", "./", "/"))]) is [:put(".", _)]
}

test "whiteouts and hard links become changes" {
  entries = [file("a/.wh.b"), file("a/.wh..wh..opq"), file(".wh..wh..opq"), hard_link("c", "/d")]
  expect changes_of(entries) == [:delete("./a/b"), :empty("./a"), :empty("."), :link("./c", "./d")]
  expect changes_of([file("not.wh.out")]) is [:put("./not.wh.out", _)]
}

test "links, devices and pipes keep their kinds" {
  devices = [u8('3'), '4'].map(flag => patched(patched(entry(flag, "d"), 329, "1"), 337, "3"))
  changes = changes_of(devices + [symlink("s", "../x/"), entry('6', "p")])
  expect changes.filter_map(change => if change is :put(_, made) { made.kind } else { none })
    == [:char_device(1, 3), :block_device(1, 3), :symlink("../x/"), :pipe]
}

test "a name that could reach outside its folder is refused" {
  name = each("../a", "a/../../b", "a/.wh.", "a/.wh..", "a/.wh...", ".wh.a/b")
  expect changes_of([file(name)]) fails BadName { .. }
  expect changes_of([hard_link("a", "../b")]) fails BadName { .. }
  expect changes_of([symlink("a", "")]) fails BadName { .. }
}

test "a symbolic link's target may have 4,095 bytes and no more" {
  longest = List.filled(4095, each(u8('a'), 0xff))
  expect changes_of([entry('K', "", longest), symlink("s", "cut")]) is [:put(_, made)]
    and made.kind == :symlink(system.decode_file_name(longest))
  expect changes_of([entry('K', "", longest + ['b']), symlink("s", "cut")]) fails LongTarget { .. }
}

test "a file's pieces are found at their offsets, and make up its content" {
  size = each(0, 1, piece.max_size, piece.max_size + 1)
  content = List.filled_by(size, at => u8(at % 251))
  bytes = archive([file("before", "x"), file("a", content)])
  Layer { changes, offsets } = scanned(bytes)
  [_, :put(_, found)] = changes else panic("two files")

  expect found.pieces().size == size.ceil_div(piece.max_size)
  for index, part in found.pieces() {
    offset = offsets.get(part) else panic("every piece has an offset")
    stored = bytes[offset..offset + part.size]
    expect Piece.of(stored) == part
    expect stored == content[index * piece.max_size..].first_items(piece.max_size)
  }
}
