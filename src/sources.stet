// Matches the pieces that survive with layers that have them. The server does that with an image's
// own layers to find what it sends, and with a host's layers to find what it needn't.
import ./digest { Digest }
import ./piece { Offsets, Piece }
import ./tree { Survivor }

pub data Place { layer: Digest, offset: Size }

// Has each surviving piece once, with no place until a layer is found to have it.
pub type Sources { pub readonly places: Map<Piece, Place?> }

pub fn Sources.of(survivors: [Survivor]) -> Sources {
  var places = Map<Piece, Place?>()
  for survivor in survivors {
    for needed in survivor.node.pieces() { places[needed] = none }
  }

  Sources { places }
}

pub fn Sources.search(edit self, layer: Digest, offsets: Offsets) {
  for found, offset in offsets {
    if @places.has(found) { @places[found] = Place { layer, offset } }
  }
}

pub fn Sources.place_of(self, wanted: Piece) -> Place? { try @places.get(wanted) }
