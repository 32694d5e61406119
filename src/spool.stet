// The pieces that a pull has received, kept in one file so that another run can resume from them.
//
// Each record is a size in four bytes, and then a piece. A piece is known by its own digest, so the
// file needs no syncs or checksums: a damaged record is just a piece that no plan asks for, though
// a damaged size loses the records after it too.
import file_details
import io
import ./piece { Checked, Offsets, Piece, PieceSize }
import ./pull_folder { PullFolder }
import ./writing { is_shared }

const header_size = 4

pub type Spool { folder: read PullFolder, file: io.File, offsets: Offsets, end: Size }

// Takes over the spool's name. Any other name of that file, or one that it leads to, keeps what it
// has.
pub fn Spool.open(folder: PullFolder) -> Spool {
  path = folder.spool_path()
  match folder.find_spool() {
    :shared_file => {
      var copied = Spool.of(folder, io.open(path))  // It needn't be writable.
      copied.replace_with_copy()
      return copied
    }
    :link => io.remove(path)
    :nothing | :other => {}
  }

  var own = Spool.of(folder, io.open_to_write(path))
  own.drop_broken_end()
  own
}

// Lists the pieces that an earlier pull left, if it left a spool, and changes nothing.
pub fn leftover_pieces(folder: PullFolder) -> List<Piece>? {
  match folder.find_spool() {
    :nothing | :link => none
    :shared_file | :other => Spool.of(folder, folder.open_spool_to_read()).offsets.keys()
  }
}

// Finds where each piece is, and where the last one ends.
fn Spool.of(folder: PullFolder, take file: io.File) -> Spool {
  var offsets = Offsets(), end: Size = 0
  while read_record(file, end) is some(content) {
    offsets[Piece.of(content)] = end + header_size
    end += header_size + content.size
  }

  Spool { folder, file, offsets, end }
}

fn read_record(file: io.File, at: Size) -> List<u8>? {
  header = try file.read_exact(at, header_size)
  file.read_exact(at + header_size, try PieceSize.of(try header.be32(0)))
}

fn Spool.drop_broken_end(edit self) {
  @unshare()
  @file.resize(@end)
}

// A snapshot may give the file another name at any moment, so this comes before each change to it.
fn Spool.unshare(edit self) {
  while is_shared(file_details.metadata_of(@file)) { @replace_with_copy() }
}

fn Spool.replace_with_copy(edit self) {
  @file = @folder.replace_spool(@end.ceil_div(piece.max_size), index => {
    at = index * piece.max_size
    @file.read_exact(at, min(piece.max_size, @end - at)) else fail @file.error(:changed)
  })
}

pub fn Spool.has(self, wanted: Piece) -> Bool { @offsets.has(wanted) }

pub fn Spool.add(edit self, content: Checked) {
  @unshare()
  @file.write_at(@end, concat([u32(content.piece.size).be_bytes(), content.bytes]))
  @offsets[content.piece] = @end + header_size
  @end += header_size + content.piece.size
}

pub fn Spool.read(self, wanted: Piece) -> Checked? {
  wanted.read_from(@file, try @offsets.get(wanted))
}
