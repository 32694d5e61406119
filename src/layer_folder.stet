// Reads pieces from a folder of archives that are named by their digests.
import io
import ./digest { Digest }
import ./piece { Checked, Piece }
import ./sources { Place }

// It keeps one archive open, since the next piece is usually in the same one.
pub type LayerFolder { folder: Path, latest: OpenLayer? = none }

type OpenLayer { id: Digest, file: io.File }

pub fn LayerFolder.new(folder: Path) -> LayerFolder { LayerFolder { folder } }

// Files with other names are ignored.
pub fn LayerFolder.list(self) -> List<Digest> {
  io.list_names(@folder).filter_map(name => Digest.read(name))
}

// Returns none if the archive is damaged at that place.
pub fn LayerFolder.read(edit self, wanted: Piece, place: Place) -> Checked? {
  claim if succeeds and result is some(found) { found.piece == wanted }

  if @latest is some(open) and open.id == place.layer {
    return wanted.read_from(open.file, place.offset)
  }

  file = io.open("{@folder}/{place.layer}")
  content = wanted.read_from(file, place.offset)
  @latest = OpenLayer { id: place.layer, file }
  content
}
