// Loads images for the server, and keeps the latest in memory, since a whole fleet tends to pull
// the same one. Long work pauses, or runs on other threads, so that transfers carry on meanwhile.
import cores
import io
import lru { Lru }
import tasks
import server/slots
import ./digest { Digest }
import ./image { Image, IndexedLayer }
import ./piece { Piece }
import ./protocol { Refusal }
import ./sources { Sources }
import ./store { ImageName, SavedOffsets, Store }

const max_images = 256
const max_weight = 500 << 20  // in bytes
const max_loads_at_once = 2
const max_searches_at_once = 4
const max_wait = 1m

pub port Loaded {
  get(layers: List<Digest>) -> Frozen<Image>?
    claim if result is some(kept) { kept.layers == layers }

  put(loaded: Frozen<Image>)

  lend(wanted: Frozen<Image>) -> Loan
    claim result.image.layers == wanted.layers

  give_back(layers: List<Digest>, loan: Int)
}

// An image that's being used to answer a request. Until its last loan is dropped, other requests
// share that copy, even if newer images have pushed it out of the cache.
pub unique type Loan { pub readonly image: Frozen<Image>, layers: List<Digest>, number: Int }
  cleanup Loaded.give_back(layers, number)

data Lent { image: Frozen<Image>, loans: Set<Int> = Set() }

// An image is kept under its layers and not its name, so an entry is never out of date.
pub shared type Cache {
  images: Lru<List<Digest>, Frozen<Image>>,
  lent: Map<List<Digest>, Lent> = Map(),
  loans_made: Int = 0,
}
  claim every layers, entry in @lent { entry.image.layers == layers }
  claim lru.is_well_formed(@images)
  claim every layers: List<Digest> {
    if lru.value_of(@images, layers) is some(kept) { kept.layers == layers }
  }

pub fn Cache.new() -> Cache { Cache { images: Lru.new(max_images, max_weight) } }

pub Cache is Loaded {
  fn get(edit self, layers: List<Digest>) -> Frozen<Image>? {
    @images.get(layers) else @lent.get(layers)?.image
  }

  // An image that's over the limit is kept by itself, or each fetch would have to load it again.
  fn put(edit self, loaded: Frozen<Image>) {
    _ = @images.put(loaded.layers, loaded, min(loaded.memory, @images.max_weight))
  }

  fn lend(edit self, wanted: Frozen<Image>) -> Loan {
    @loans_made += 1
    edit entry = @lent.get_or_insert(wanted.layers, Lent { image: wanted })
    entry.loans.add(@loans_made)
    Loan { image: entry.image, layers: wanted.layers, number: @loans_made }
  }

  // A cleanup may run twice, so this is safe to repeat.
  fn give_back(edit self, layers: List<Digest>, loan: Int) {
    edit entry = @lent.get(layers) else return
    entry.loans.swap_remove(loan)
    if entry.loans.is_empty() { _ = @lent.swap_remove(layers) }
  }
}

// Returns what the name stands for now. Keep the loan for as long as the image is in use.
pub fn find(images: Store, name: ImageName) -> Loan {
  claim if succeeds {
    any Store.layers_of(_, asked) returned listed {
      asked == name and listed == result.image.layers
    }
  }

  layers = images.layers_of(name) else fail Refusal.unknown_image

  // Hosts that ask together wait for the first one's load.
  found = slots.run_when_free("image {name}", () => 1, max_wait, () => {
    Loaded.get(layers) else load(images, layers)
  }) else fail Refusal.busy

  Loaded.lend(found)
}

fn load(images: Store, layers: [Digest]) -> Frozen<Image> {
  claim if succeeds { result.layers == layers }
  claim if succeeds {
    every layer in result.made_from {
      any Store.changes_of(_, id) returned index {
        id == layer.id and identical(index, layer.changes)
      }
    }
  }

  loaded = slots.run_when_free("loads", () => max_loads_at_once, max_wait, () => {
    indexed = layers.map(id => IndexedLayer {
      id,
      changes: images.changes_of(id),
      offsets: images.offsets_of(id),
    })

    cores.compute(() => Frozen.of(Image.of(indexed))) else fail Refusal.busy
  }) else fail Refusal.busy

  Loaded.put(loaded)
  loaded
}

// Finds the pieces that a host can copy from its own layers. Those needn't belong to this image,
// but nothing can be said of one that the store has never had.
pub fn sources_on_host(images: Store, wanted: Image, held: [Digest]) -> Sources {
  claim if succeeds {
    every part: Piece {
      result.places.has(part) == sources.survives(part, wanted.survivors)
    }
  }

  // Each held layer is looked up, and no other.
  claim before known_offsets(_, id) { held.has(id) }
  claim if succeeds {
    every layer in held { known_offsets(id: layer) returned _ }
  }

  claim if succeeds { has_true_places(result) and misses_no_piece(result) }

  var pacer = Pacer {}
  var on_host = Sources.of(wanted.survivors, () => pacer.step())
  distinct = Set.of(held)
  for id in distinct {
    // Each place that has been found so far is where a held layer has that piece.
    invariant has_true_places(on_host)

    // A held layer may be far larger than the image. Each takes a turn of its own, so that a host
    // with many doesn't keep the others waiting.
    slots.run_when_free("searches", () => max_searches_at_once, max_wait, () => {
      if known_offsets(images, id) is some(known) {
        on_host.search(id, known.offsets, () => pacer.step())
      }
    }) else fail Refusal.busy
  }

  on_host
}

// Lets other requests run during long work, without reading the clock at every step.
type Pacer { steps: u8 = 0 }

// Fails if the request has been canceled, or is out of time.
fn Pacer.step(edit self) {
  @steps = @steps +% 1
  if @steps == 1 and not tasks.yield_now() { fail Refusal.busy }
}

// Each place is where one of the layers that were looked up has that piece.
spec fn has_true_places(found: Sources) -> Bool {
  every part, place in found.places {
    if place is some(from) {
      any known_offsets(_, id) returned known {
        id == from.layer and known is some(saved) and saved.offsets.get(part) == from.offset
      }
    }
  }
}

// A piece has a place if any of the layers that were looked up has it.
spec fn misses_no_piece(found: Sources) -> Bool {
  every known_offsets(_, _) returned known {
    every part, place in found.places {
      if known is some(saved) and saved.offsets.has(part) { place is not none }
    }
  }
}

fn known_offsets(images: Store, id: Digest) -> Frozen<SavedOffsets>? {
  // A layer is only passed over if its index is missing, and not if that can't be read.
  claim if succeeds and result is none {
    Store.offsets_of(id: id) failed io.Error { reason: :missing, .. }
  }

  claim if succeeds and result is some(known) {
    any Store.offsets_of(_, asked) returned index { asked == id and index.decode() == known.value }
  }

  index = images.offsets_of(id) catch io.Error { reason: :missing, .. } { return none }
  decoded = cores.compute(() => Frozen.of(index.decode())) else fail Refusal.busy
  decoded
}
