// The pieces that a pull has received, kept in one file so that another run can resume from them.
//
// Each record is a size in four bytes, and then a piece. A piece is known by its own digest, so the
// file needs no syncs or checksums: a damaged record is just a piece that no plan asks for, though
// a damaged size loses the records after it too.
import file_details
import io
import ./discarding { discard }
import ./piece { Checked, Offsets, Piece, PieceSize }
import ./writing { is_shared }

const header_size = 4

// `into` is the pull's folder.
pub type Spool { into: Path, file: io.File, offsets: Offsets, end: Size }

// Takes over the name `spool`. Any other name of that file, or one that it leads to, keeps what it
// has.
pub fn Spool.open(into: Path) -> Spool {
  path: Path = "{into}/spool"
  found = file_details.metadata(path, follow: false)
  if found?.kind == :link { io.remove(path) }

  // A shared file needn't be writable.
  was_shared = found is some(about) and about.kind is :file and about.links > 1
  var file = if was_shared { io.open(path) } else { io.open_to_write(path) }
  (offsets, end) = read_records(file)
  if was_shared { file = replace_with_copy(into, file, end) }

  while is_shared(file) { file = replace_with_copy(into, file, end) }
  file.resize(end)
  Spool { into, file, offsets, end }
}

// Lists a spool's pieces, and changes nothing.
pub fn pieces_in(file: io.File) -> List<Piece> { read_records(file).0.keys() }

// Returns where each piece is, and where the last one ends.
fn read_records(file: io.File) -> (Offsets, Size) {
  var offsets = Offsets(), end: Size = 0
  while read_record(file, end) is some(content) {
    offsets[Piece.of(content)] = end + header_size
    end += header_size + content.size
  }

  (offsets, end)
}

fn read_record(file: io.File, at: Size) -> List<u8>? {
  header = try file.read_exact(at, header_size)
  file.read_exact(at + header_size, try PieceSize.of(try header.be32(0)))
}

// The copy only gets the name `spool` once it's whole, so no piece is lost if the pull is cut off.
// Until then it's named rootfs.partial, which the next pull would clear away.
fn replace_with_copy(into: Path, file: io.File, end: Size) -> io.File {
  folder = io.Folder.open_to_edit(into)
  discard(folder, "rootfs.partial")
  writing.write_new(folder, "rootfs.partial", end.ceil_div(piece.max_size), index => {
    at = index * piece.max_size
    file.read_exact(at, min(piece.max_size, end - at)) else fail file.error(:changed)
  })

  folder.rename("rootfs.partial", "spool")
  folder.open_to_write("spool", create: false)
}

pub fn Spool.has(self, wanted: Piece) -> Bool { @offsets.has(wanted) }

pub fn Spool.add(edit self, content: Checked) {
  while is_shared(@file) { @file = replace_with_copy(@into, @file, @end) }
  @file.write_at(@end, concat([u32(content.piece.size).be_bytes(), content.bytes]))
  @offsets[content.piece] = @end + header_size
  @end += header_size + content.piece.size
}

pub fn Spool.read(self, wanted: Piece) -> Checked? {
  wanted.read_from(@file, try @offsets.get(wanted))
}
