// Matches the pieces that survive with layers that have them. The server does that with an image's
// own layers to find what it sends, and with a host's layers to find what it needn't.
//
// That takes long for a large image, so each step calls `pause`, where other tasks may run.
import ./digest { Digest }
import ./piece { Offsets, Piece }
import ./tree { Survivor }

pub data Place { layer: Digest, offset: Size }

// Has each surviving piece once, with no place until a layer is found to have it.
pub type Sources { pub readonly places: Map<Piece, Place?> }

// Whether the piece is part of a file that has a name.
pub spec fn survives(part: Piece, survivors: [Survivor]) -> Bool {
  any survivor in survivors { survivor.node.kind is :file(pieces) and pieces.has(part) }
}

pub fn Sources.of<E>(survivors: [Survivor], pause: fn() fails E) -> Sources {
  claim if succeeds {
    every part: Piece { result.places.has(part) == survives(part, survivors) }
  }

  claim if succeeds {
    every _, place in result.places { place is none }
  }

  var places = Map<Piece, Place?>()
  for survivor in survivors {
    for needed in survivor.node.pieces() {
      places[needed] = none
      pause()
    }
  }

  Sources { places }
}

pub fn Sources.search<E>(edit self, layer: Digest, offsets: Offsets, pause: fn() fails E) {
  // A layer's dead content never gets in, and every surviving piece that it has is found.
  claim every part: Piece { @places.has(part) == (old @places).has(part) }
  claim every part, place in @places {
    fails or match offsets.get(part) {
      some(offset) => place == Place { layer, offset }
      none => place == (old self).place_of(part)
    }
  }

  for found, offset in offsets {
    invariant every part: Piece { @places.has(part) == (old @places).has(part) }
    invariant every part, place in @places {
      if offsets.get(part) is some(at) and not _rest.has(part) {
        place == Place { layer, offset: at }
      } else {
        place == (old self).place_of(part)
      }
    }

    if @places.has(found) { @places[found] = Place { layer, offset } }
    pause()
  }
}

pub fn Sources.place_of(self, wanted: Piece) -> Place? { try @places.get(wanted) }
