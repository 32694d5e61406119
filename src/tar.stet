// Reads a tar archive from a stream, in the ustar, GNU or pax format.
import streams
import system { FileTime }
import ./attributes { Attributes, Extended, OwnerId }

const block_size = 512
const max_extension_size = 1 << 20  // Go's reader, which most container tools use, has this limit.

pub type Kind =
  | file(size: Size)
  | folder
  | hard_link(target: Text)
  | symlink(target: Text)
  | char_device(major: Size, minor: Size)
  | block_device(major: Size, minor: Size)
  | pipe

// Names needn't be UTF-8, so they're in the form that `system.decode_file_name` gives.
pub data Header { name: Text, kind: Kind, attributes: Attributes }

pub table Invalid | meaning: Str {
  compressed      | "it's compressed, so pass it through zcat or zstdcat"
  cut_short       | "it ends before the end of the archive"
  bad_header      | "it isn't a tar archive, or has a damaged header"
  unsupported     | "it has a sparse file, or an entry of an unknown type"
  trailing_data   | "it has data after the end of the archive"
}

pub Invalid is Shown {
  fn text(self) -> LogLine { system.unquoted_line(@meaning) }
}

// Pass the same `source` to every call. It returns the next chunk, or none at the end.
pub unique type Reader { input: streams.Buffer }

pub fn Reader.new() -> Reader { Reader { input: streams.Buffer.new() } }

// Returns the offset in the archive of the next byte to be read.
pub fn Reader.position(self) -> Size { @input.position() }

pub fn Reader.read<E>(edit self, size: Size, source: fn() -> List<u8>? fails E) -> List<u8> {
  if @input.fill(size, source) < size { fail Invalid.cut_short }
  copy @input.read(size)
}

// Returns the next entry, or none once all of the input has been read. After a file's header, the
// caller has to `read` the whole of its content.
pub fn Reader.next_header<E>(edit self, source: fn() -> List<u8>? fails E) -> Header? {
  var overrides = Overrides {}
  loop {
    _ = @read(@position().round_up(block_size) - @position(), source)
    _ = @input.fill(block_size, source)
    if @position() == 0 and is_compressed(@input.buffered()) { fail Invalid.compressed }

    block = @read(block_size, source)
    if is_zeros(block) {
      if overrides != (Overrides {}) { fail Invalid.cut_short }
      while @input.next(source) is some(rest) {
        if not is_zeros(rest) { fail Invalid.trailing_data }
      }

      return none
    }

    if not has_right_checksum(block) { fail Invalid.bad_header }
    flag = field(block, :flag)[0]
    if flag is not 'x' | 'g' | 'L' | 'K' {
      return parse_header(block, overrides) else fail Invalid.bad_header
    }

    size = parse_number(field(block, :size)) else fail Invalid.bad_header
    if not 0 <= size <= max_extension_size { fail Invalid.bad_header }
    extension = @read(size, source)
    match flag {
      'x' => overrides.records = parse_pax_records(extension)
      'L' => overrides.long_name = until_nul(extension)
      'K' => overrides.long_target = until_nul(extension)
      else => {}  // Container runtimes ignore global headers too.
    }
  }
}

fn is_zeros(bytes: [u8]) -> Bool { bytes.all(byte => byte == 0) }

fn is_compressed(start: [u8]) -> Bool {
  if start.slice(0, block_size) is some(block) and has_right_checksum(block) { return false }
  start is [0x1f, 0x8b, ..] | [0x28, 0xb5, 0x2f, 0xfd, ..]  // gzip or zstd
}

// The fields of a header block. One that a pax record can override has that record's name.
table Field | at: Size | width: Size {
  path      | 0        | 100
  mode      | 100      | 8
  uid       | 108      | 8
  gid       | 116      | 8
  size      | 124      | 12
  mtime     | 136      | 12
  checksum  | 148      | 8
  flag      | 156      | 1
  linkpath  | 157      | 100
  magic     | 257      | 6
  major     | 329      | 8
  minor     | 337      | 8
  prefix    | 345      | 155
}

// What the extension headers before an entry say about it. Readers differ on empty, repeated and
// conflicting ones, so this follows Go's.
data Overrides {
  records: Map<Text, List<u8>> = Map(),  // of the last pax header
  long_name: List<u8> = [],
  long_target: List<u8> = [],
}

fn Overrides.value_of(self, which: Field) -> [u8]? {
  value: [u8] = match which {
    :path if not @long_name.is_empty() => @long_name
    :linkpath if not @long_target.is_empty() => @long_target
    :path | :linkpath | :size | :uid | :gid | :mtime => try @records.get(which.name)
    else => return none
  }

  if value.is_empty() { none } else { value }
}

fn field(block: [u8], which: Field) -> [u8] { block[which.at..which.at + which.width] }

fn until_nul(bytes: [u8]) -> [u8] { bytes[..bytes.find_or_end(0)] }

// The checksum counts its own field as spaces.
fn has_right_checksum(block: [u8]) -> Bool {
  stored = field(block, :checksum)
  parse_number(stored) == block.sum(byte => Int(byte)) + stored.sum(byte => 32 - Int(byte))
}

fn parse_header(block: [u8], overrides: Overrides) -> Header? {
  if overrides.records.any((key, _) => key.starts_with("GNU.sparse.")) { fail Invalid.unsupported }
  name = parse_name(block, overrides)
  target =
    system.decode_file_name(overrides.value_of(:linkpath) else until_nul(field(block, :linkpath)))
  size = try Size.of(try number(block, overrides, :size))
  major = try Size.of(try number(block, overrides, :major))
  minor = try Size.of(try number(block, overrides, :minor))
  kind: Kind = match field(block, :flag)[0] {
    0 if name.ends_with("/") => :folder  // The oldest archives have no flag for a folder.
    0 | '0' | '7' => :file(size)
    '1' => :hard_link(target)
    '2' => :symlink(target)
    '3' => :char_device(major, minor)
    '4' => :block_device(major, minor)
    '5' => :folder
    '6' => :pipe
    else => fail Invalid.unsupported
  }

  Header { name, kind, attributes: try parse_attributes(block, overrides) }
}

fn parse_name(block: [u8], overrides: Overrides) -> Text {
  if overrides.value_of(:path) is some(path) { return system.decode_file_name(path) }
  name = until_nul(field(block, :path))
  prefix = until_nul(field(block, :prefix))

  // The GNU format, whose magic ends in a space, keeps other things where the prefix would be.
  has_prefix = until_nul(field(block, :magic)) == "ustar" and not prefix.is_empty()
  system.decode_file_name(if has_prefix { concat([prefix, "/", name]) } else { copy name })
}

fn parse_attributes(block: [u8], overrides: Overrides) -> Attributes? {
  modified = match overrides.value_of(:mtime) {
    some(text) => try parse_pax_time(text)
    none => FileTime.from_seconds(try parse_number(field(block, :mtime)))
  }

  Attributes {
    mode: (try parse_number(field(block, :mode))) & 0o7777,  // Some writers add the type's bits.
    user: try OwnerId.of(try number(block, overrides, :uid)),
    group: try OwnerId.of(try number(block, overrides, :gid)),
    modified,
    extended: overrides.records.filter_map((key, value) => {
      Extended { name: try key.strip_prefix("SCHILY.xattr."), value }
    }),
  }
}

fn number(block: [u8], overrides: Overrides, which: Field) -> Int? {
  if overrides.value_of(which) is some(decimal) { return decimal.to_int() }
  parse_number(field(block, which))
}

// A number is in octal, unless its top bit is set. The other bits are then in two's complement.
fn parse_number(bytes: [u8]) -> Int? {
  if bytes[0] < 0x80 {
    digits = until_nul(bytes).trim()
    return if digits.is_empty() { 0 } else { Int.of(try digits.parse_digits(8)) }
  }

  var value = Int(bytes[0] & 0x3f) - Int(bytes[0] & 0x40)
  for byte in bytes[1..] { value = try (try value.checked_mul(256)).checked_add(byte) }
  value
}

// Reads seconds with an optional fraction, such as -1.25.
fn parse_pax_time(text: [u8]) -> FileTime? {
  (whole, fraction) = text.cut('.')
  seconds = try whole.to_int()
  nanos = try Int.of(try concat([fraction else "", "000000000"])[..9].parse_digits(10))
  if nanos == 0 or not whole.starts_with("-") { return FileTime.from_seconds(seconds, nanos) }
  FileTime.from_seconds(try seconds.checked_sub(1), 1_000_000_000 - nanos)
}

// Each record is "LENGTH KEY=VALUE\n", where the length counts the whole record.
fn parse_pax_records(records: [u8]) -> Map<Text, List<u8>> {
  var parsed = Map<Text, List<u8>>(), at = 0
  while at < records.size {
    (digits, _) = records[at..].cut(' ')
    length = digits.to_int() else fail Invalid.bad_header
    if not digits.size < length <= records.size - at { fail Invalid.bad_header }

    record = records[at + digits.size + 1..at + length]
    (key, value) = (record.strip_suffix("\n") else fail Invalid.bad_header).cut('=')
    parsed[key.utf8() else fail Invalid.bad_header] = value else fail Invalid.bad_header
    at += length
  }

  parsed
}
