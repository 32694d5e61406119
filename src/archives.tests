// Writes tar archives for the other tests.

// Changes part of an entry's header, and mends its checksum.
pub fn patched(take entry: List<u8>, at: Size, bytes: [u8]) -> List<u8> {
  for index, byte in bytes { entry[at + index] = byte }
  for index in 148..156 { entry[index] = ' ' }
  checksum = entry[..512].sum(byte => Int(byte)).to_radix(8, 6)
  for index, byte in checksum.bytes { entry[148 + index] = byte }
  entry
}

pub fn entry(flag: u8, name: [u8], content: [u8] = [], target: [u8] = []) -> List<u8> {
  var header = patched(List.filled(512, u8(0)), 0, name)
  header = patched(header, 100, if flag == '5' { "0000755" } else { "0000644" })
  header = patched(header, 124, content.size.to_radix(8, 11))
  header = patched(header, 156, concat([[flag], target]))
  header = patched(header, 257, "ustar")
  concat([header, content, List.filled(content.size.round_up(512) - content.size, u8(0))])
}

pub fn file(name: [u8], content: [u8] = []) -> List<u8> { entry('0', name, content) }
pub fn folder(name: Str) -> List<u8> { entry('5', name) }
pub fn hard_link(name: Str, target: Str) -> List<u8> { entry('1', name, target: target) }
pub fn symlink(name: Str, target: Str) -> List<u8> { entry('2', name, target: target) }

pub fn archive(entries: [List<u8>]) -> List<u8> {
  entries.flat_map(each => copy each) + List.filled(1024, u8(0))
}
