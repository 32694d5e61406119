// Reads pieces from many files. It keeps one open, since the next piece is often in the same one.
import io
import ./piece { Checked, Piece }

// A Name tells the files apart.
pub type PieceReader<Name> { latest: OpenSource<Name>? }

type OpenSource<Name> { name: Name, file: io.File }

pub fn PieceReader.new() -> PieceReader<Name> { PieceReader { latest: none } }

// Returns none if the file doesn't have the piece at that offset. `open` opens the named file.
pub fn PieceReader.read<Name: Equal + Copy + Owned>(
  edit self,
  wanted: Piece,
  name: Name,
  offset: Size,
  open: fn() -> io.File fails io.Error,
) -> Checked? {
  if @latest is some(source) and source.name == name {
    return wanted.read_from(source.file, offset)
  }

  file = open()
  content = wanted.read_from(file, offset)
  @latest = OpenSource { name, file }
  content
}
