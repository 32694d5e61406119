// A node is what a name refers to, as an inode is. Hard links are several names for one node.
import ./attributes { Attributes }
import ./piece { Piece }

pub type Kind =
  | file(List<Piece>)
  | folder
  | symlink(target: Text)
  | char_device(major: Size, minor: Size)
  | block_device(major: Size, minor: Size)
  | pipe

pub data Node { kind: Kind, attributes: Attributes }

pub fn Node.pieces(self) -> [Piece] {
  if @kind is :file(pieces) { pieces } else { [] }
}
