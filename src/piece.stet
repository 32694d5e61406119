// A file's content is cut into pieces, which are what's checked, shared, sent and resumed.
import io
import sha256
import ./digest { Digest }

pub const max_size = 256 << 10

pub type PieceSize = Int where 1 <= it <= max_size

pub data Piece { digest: Digest, size: PieceSize }

pub fn Piece.of(content: [u8]) -> Piece {
  require 1 <= content.size <= max_size

  Piece { digest: Digest.of(content), size: content.size }
}

// Where each piece starts in some file.
pub type Offsets = Map<Piece, Size>

// A piece with its bytes. Only this module can make one.
pub type Checked { pub readonly piece: Piece, pub readonly bytes: List<u8> }
  claim @bytes.size == @piece.size and sha256.sha256(@bytes) == @piece.digest.bytes

pub fn Piece.check(self, take bytes: List<u8>) -> Checked? {
  claim (result is not none) == (bytes.size == @size and sha256.sha256(bytes) == @digest.bytes)
  claim if result is some(checked) { checked.piece == self }

  if bytes.size == @size and Digest.of(bytes) == @digest {
    Checked { piece: self, bytes }
  } else {
    none
  }
}

// Returns none if the file doesn't have this piece at that offset.
pub fn Piece.read_from(self, file: io.File, offset: Size) -> Checked? {
  var bytes = List.filled(@size, u8(0))
  if file.read_at(offset, edit bytes) == @size { @check(bytes) } else { none }
}
