// A file's content is cut into pieces, which are what's checked, shared, sent and resumed.
import ./digest { Digest }

pub const max_size = 256 << 10

pub type PieceSize = Int where 1 <= it <= max_size

pub data Piece { digest: Digest, size: PieceSize }

pub fn Piece.of(content: [u8]) -> Piece {
  require 1 <= content.size <= max_size

  Piece { digest: Digest.of(content), size: content.size }
}

// Where each piece starts in some file.
pub type Offsets = Map<Piece, Size>
