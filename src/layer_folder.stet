// Reads pieces from folders of archives that are named by their digests.
import io
import ./digest { Digest }
import ./piece { Checked, Piece }
import ./piece_reader { PieceReader }
import ./sources { Place }

// Gives each layer the first of the folders that has it. Files with other names are ignored.
//
// The layers are sorted, since their order decides which one a plan takes a piece from, and that
// mustn't depend on the folders that they're in.
pub fn locate(folders: [Path]) -> Map<Digest, Path> {
  var found = List<(Digest, Path)>()
  for folder in folders {
    for name in io.list_names(folder) {
      if Digest.read(name) is some(id) { found.push((id, folder)) }
    }
  }

  found.sort_by(((id, _)) => id.text())
  found.dedup_by(((id, _)) => id)
  Map.of_pairs(found)
}

pub type LayerReader { archives: PieceReader<Digest> = PieceReader.new() }

pub fn LayerReader.new() -> LayerReader { LayerReader {} }

// Returns none if the archive is damaged at that place.
pub fn LayerReader.read(edit self, folder: Path, wanted: Piece, place: Place) -> Checked? {
  claim if succeeds and result is some(found) { found.piece == wanted }

  @archives.read(wanted, place.layer, place.offset, () => io.open("{folder}/{place.layer}"))
}
