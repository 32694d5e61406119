// The pieces that a pull has received, kept in one file so that another run can resume from them.
//
// Each record is a size in four bytes, and then a piece. A piece is known by its own digest, so the
// file needs no syncs or checksums: a damaged record is just a piece that no plan asks for, though
// a damaged size loses the records after it too.
import io
import ./piece { Checked, Offsets, Piece, PieceSize }

const header_size = 4

pub type Spool { file: io.File, offsets: Offsets, end: Size }

pub fn Spool.open(path: Path) -> Spool {
  file = io.open_to_write(path)
  var offsets = Offsets(), end: Size = 0
  while read_record(file, end) is some(content) {
    offsets[Piece.of(content)] = end + header_size
    end += header_size + content.size
  }

  file.resize(end)
  Spool { file, offsets, end }
}

fn read_record(file: io.File, at: Size) -> List<u8>? {
  header = try file.read_exact(at, header_size)
  file.read_exact(at + header_size, try PieceSize.of(try header.be32(0)))
}

pub fn Spool.has(self, wanted: Piece) -> Bool { @offsets.has(wanted) }

pub fn Spool.pieces(self) -> List<Piece> { @offsets.keys() }

pub fn Spool.add(edit self, content: Checked) {
  @file.write_at(@end, concat([u32(content.piece.size).be_bytes(), content.bytes]))
  @offsets[content.piece] = @end + header_size
  @end += header_size + content.piece.size
}

pub fn Spool.read(self, wanted: Piece) -> Checked? {
  wanted.read_from(@file, try @offsets.get(wanted))
}
