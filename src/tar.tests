import ./archives { archive, entry, file, folder, hard_link, patched, symlink }

// Reads an archive that arrives in chunks of an awkward size.
fn read_all(bytes: [u8]) -> List<(Header, List<u8>)> {
  var reader = Reader.new(), entries = List<(Header, List<u8>)>()
  var chunks = bytes.chunks(77).map(chunk => copy chunk).reversed()
  while reader.next_header(() => chunks.pop()) is some(header) {
    size = if header.kind is :file(length) { length } else { 0 }
    entries.push((header, reader.read(size, () => chunks.pop())))
  }

  entries
}

fn headers(entries: [List<u8>]) -> List<Header> { read_all(archive(entries)).map(read => read.0) }

test "each kind of entry is read" {
  device = patched(patched(entry('3', "null"), 329, "1"), 337, "3")
  read = headers([
    file("f", "abc"),
    folder("d/"),
    entry(0, "old/"),
    hard_link("h", "f"),
    symlink("s", "/f"),
    device,
    entry('6', "p"),
  ])
  expect read.map(header => header.kind)
    == [:file(3), :folder, :folder, :hard_link("f"), :symlink("/f"), :char_device(1, 3), :pipe]
}

test "content is read whole, on each side of a block's edge" {
  content = List.filled(each(0, 1, 511, 512, 513), u8(7))
  read = read_all(archive([file("a", content), file("b", "next")]))
  expect read[0].1 == content and read[1].1 == "next"
}

test "a long name applies to one entry" {
  long = "n".repeat(150)
  read = headers([
    entry('L', "", concat([long, [0]])),
    entry('K', "", long),
    symlink("cut", "cut"),
    patched(file("name"), 345, "prefix"),
    patched(patched(file("gnu"), 257, "ustar  "), 345, "1234"),
  ])
  expect read.map(header => header.name) == [long, "prefix/name", "gnu"]
  expect read[0].kind == :symlink(long)
}

test "pax records override the header" {
  records = "12 path=a=b\n15 uid=3000000\n15 mtime=-1.25\n27 SCHILY.xattr.user.k=v\nw\n"
  [header] = headers([entry('x', "", records), file("short")]) else panic("one entry")
  expect header.name == "a=b" and header.attributes.user == 3_000_000
  expect header.attributes.modified == FileTime.from_seconds(-2, 750_000_000)
  expect header.attributes.extended == [Extended { name: "user.k", value: "v\nw" }]
}

test "an empty pax path leaves an entry its own name" {
  expect headers([entry('x', "", "8 path=\n"), folder("d")]).map(header => header.name) == ["d"]
}

// The answers in the next three tests are those of Go's reader, which most container tools use.
fn pax(key: Str, value: Str) -> List<u8> {
  record = " {key}={value}\n"
  entry('x', "", (record.size + 3).zero_pad(3) + record)
}

const pax_keys: List<Text> = ["path", "linkpath", "size", "uid", "gid", "mtime"]

test "an extension that's empty, or that pax doesn't define, changes nothing" {
  key = each(Field.all).name
  extension = each(
    pax(key, if pax_keys.has(key) { "" } else { each("", "7", "x") }),
    entry(each(u8('L'), 'K'), "", [0]),
  )

  plain = each(file("f", "abc"), folder("d"), symlink("s", "t"), entry('3', "null"))
  expect headers([extension, plain]) == headers([plain])
}

test "of two pax headers, only the later counts" {
  earlier = pax(each(pax_keys + ["SCHILY.xattr.user.k"]), "7")
  rest = [pax(each(pax_keys), "0"), each(file("f"), symlink("s", "t"))]
  expect headers([earlier] + rest) == headers(rest)
}

test "a GNU long name outranks a pax one, whichever comes first" {
  long = entry('L', "", "name") + entry('K', "", "target")
  other = pax(each("path", "linkpath"), "other")
  expect headers([each(long + other, other + long), symlink("s", "t")])
    == headers([symlink("name", "target")])
}

test "an extended attribute may be empty" {
  expect headers([pax("SCHILY.xattr.user.k", ""), file("f")])[0].attributes.extended
    == [Extended { name: "user.k", value: [] }]
}

expect parse_number([0x80, 0, 1, 0]) == 256
expect parse_number([0xff, 0xff, 0xfe]) == -2
expect parse_number([0x80, 1, 0, 0, 0, 0, 0, 0, 0, 0]) is none

test "an archive that's cut short is refused, even between entries" {
  whole = archive([file("a", "content")])
  expect read_all(whole[..each(0, 100, 512, 515, 1024, 1500)]) fails Invalid.cut_short
}

test "what can't be read exactly is refused" {
  expect read_all([0x1f, 0x8b, 8, 0]) fails Invalid.compressed
  expect read_all(archive([]) + file("late")) fails Invalid.trailing_data
  expect headers([concat(["b", file("a")[1..]])]) fails Invalid.bad_header
  expect headers([entry('x', "", "99 path=a\n"), file("a")]) fails Invalid.bad_header
  expect headers([entry('x', "", "11 size=-1\n"), file("a")]) fails Invalid.bad_header
  expect headers([entry('S', "sparse")]) fails Invalid.unsupported
  expect headers([entry('x', "", "22 GNU.sparse.major=1\n"), file("a")]) fails Invalid.unsupported
}

test "an archive's first name may begin as a compressed file does" {
  name: List<u8> = each([0x1f, 0x8b], [0x28, 0xb5, 0x2f, 0xfd])
  expect headers([file(name)]).map(header => header.name) == [system.decode_file_name(name)]
}

test "an extension header may have 1 MiB and no more" {
  largest = concat(["name", List.filled((1 << 20) - 4, u8(0))])
  expect headers([entry('L', "", largest), file("cut")]).map(header => header.name) == ["name"]
  expect headers([entry('L', "", largest + [0]), file("cut")]) fails Invalid.bad_header
}

type HeaderOffset = Int where 0 <= it < 500

test "no header makes the reader panic" (at: HeaderOffset, damage: [u8; 12], records: List<u8>) {
  _ = headers([patched(file("a", "content"), at, damage)]) catch _ {}
  _ = headers([entry('x', "", records), file("a")]) catch _ {}
}
