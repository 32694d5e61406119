// Reads a layer's archive as the changes that it makes to the layers below it.
//
// From here on a name has one spelling. The top folder is ".", and the rest are like "./etc/hosts".
import system
import ./nesting { is_rooted }
import ./node { Node }
import ./piece { Offsets, Piece }
import ./tar

pub const top = "."

const whiteout_prefix = ".wh."
const opaque_marker = ".wh..wh..opq"
const max_target_size = 4095  // This is Linux's limit, and it bounds the work of following a link.

pub type Change =
  | put(name: Text, node: Node)
  | link(name: Text, target: Text)
  | delete(name: Text)
  | empty(folder: Text)

pub data Layer { changes: List<Change>, offsets: Offsets }

pub data BadName { name: Text }

pub BadName is Shown {
  fn text(self) -> LogLine { "a layer can't have the name {@name}" }
}

pub data LongTarget { name: Text }

pub LongTarget is Shown {
  fn text(self) -> LogLine { "{@name} is a symbolic link with too long a target" }
}

// `source` returns the archive's next chunk, or none at its end.
pub fn scan<E>(source: fn() -> List<u8>? fails E) -> Layer {
  var reader = tar.Reader.new(), changes = List<Change>(), offsets = Offsets()
  while reader.next_header(source) is some(header) {
    size = if header.kind is :file(length) { length } else { 0 }
    var pieces = List<Piece>()
    for start in 0..size by piece.max_size {
      offset = reader.position()
      next = Piece.of(reader.read(min(piece.max_size, size - start), source))
      offsets[next] = offset
      pieces.push(next)
    }

    changes.push(change_of(header, pieces))
  }

  Layer { changes, offsets }
}

fn change_of(header: tar.Header, take pieces: List<Piece>) -> Change {
  // However the archive spells a link, Linux could make it.
  claim if succeeds and result is :put(_, made) and made.kind is :symlink(target) {
    not target.is_empty() and not target.has(0) and system.raw_name_bytes(target).size < 4096
  }

  name = normalize(header.name)
  if whiteout_of(name) is some(whiteout) { return whiteout }

  kind: node.Kind = match header.kind {
    :hard_link(target) => return :link(name, normalize(target))
    :file(_) => :file(pieces)
    :folder => :folder
    :symlink(target) if target.is_empty() or target.has(0) => fail BadName { name: target }
    :symlink(target) if system.raw_name_bytes(target).size > max_target_size => fail LongTarget {
      name,
    }
    :symlink(target) => :symlink(target)
    :char_device(major, minor) => :char_device(major, minor)
    :block_device(major, minor) => :block_device(major, minor)
    :pipe => :pipe
  }

  :put(name, Node { kind, attributes: header.attributes })
}

pub fn normalize(written: Str) -> Text {
  claim if succeeds { is_rooted(result) }

  var name: Text = top
  for part in written.split('/') {
    if part == ".." or part.has(0) { fail BadName { name: written } }
    if part is not "" | "." { name.add("/{part}") }
  }

  name
}

fn whiteout_of(name: Str) -> Change? {
  (folder, rest) = name.cut_last('/')
  leaf = try rest
  if folder.contains("/{whiteout_prefix}") { fail BadName { name } }
  if leaf == opaque_marker { return :empty(folder) }

  deleted = try leaf.strip_prefix(whiteout_prefix)
  if deleted is "" | "." | ".." { fail BadName { name } }
  :delete("{folder}/{deleted}")
}
