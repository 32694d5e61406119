// Writes tar archives for the other tests.

// Changes part of an entry's header, and mends its checksum.
pub fn patched(take entry: List<u8>, at: Size, bytes: [u8]) -> List<u8> {
  for index, byte in bytes { entry[at + index] = byte }
  for index in 148..156 { entry[index] = ' ' }
  checksum = entry[..512].sum(byte => Int(byte)).to_radix(8, 6)
  for index, byte in checksum.bytes { entry[148 + index] = byte }
  entry
}

// The numbers in a header, which are written in octal.
table Number | at: Size | digits: Size {
  mode       | 100      | 7
  user       | 108      | 7
  size       | 124      | 11
  modified   | 136      | 11
}

fn set_number(take entry: List<u8>, number: Number, value: Size) -> List<u8> {
  patched(entry, number.at, value.to_radix(8, number.digits))
}

// `modified` is in seconds.
pub fn entry(
  flag: u8,
  name: [u8],
  content: [u8] = [],
  target: [u8] = [],
  mode: Size = 0o644,
  user: Size = 0,
  modified: Size = 0,
) -> List<u8> {
  var header = patched(List.filled(512, u8(0)), 0, name)
  header = set_number(header, :mode, mode)
  header = set_number(header, :user, user)
  header = set_number(header, :size, content.size)
  header = set_number(header, :modified, modified)
  header = patched(header, 156, concat([[flag], target]))
  header = patched(header, 257, "ustar")
  concat([header, content, List.filled(content.size.round_up(512) - content.size, u8(0))])
}

pub fn file(name: [u8], content: [u8] = [], mode: Size = 0o644) -> List<u8> {
  entry('0', name, content, mode: mode)
}

pub fn folder(name: Str, mode: Size = 0o755, user: Size = 0, modified: Size = 0) -> List<u8> {
  entry('5', name, mode: mode, user: user, modified: modified)
}

pub fn device(name: Str) -> List<u8> { entry('3', name) }
pub fn hard_link(name: Str, target: Str) -> List<u8> { entry('1', name, target: target) }
pub fn symlink(name: Str, target: Str) -> List<u8> { entry('2', name, target: target) }

// These give the next entry a name or a target that's too long for its header.
pub fn long_name(name: [u8]) -> List<u8> { entry('L', "", name) }
pub fn long_target(target: [u8]) -> List<u8> { entry('K', "", content: target) }

pub fn archive(entries: [List<u8>]) -> List<u8> {
  entries.flat_map(each => copy each) + List.filled(1024, u8(0))
}
