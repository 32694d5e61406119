// An image whose layers have been applied.
import io
import ./digest { Digest }
import ./sources { Sources }
import ./store { Store }
import ./tree { Survivor, Tree }

pub type Image {
  pub readonly layers: List<Digest>,
  pub readonly survivors: List<Survivor>,
  pub readonly in_store: Sources,
}

pub fn Image.load(images: Store, layers: [Digest]) -> Image {
  var stack = Tree.new()
  for id in layers { stack.apply_layer(images.changes_of(id)) }
  survivors = stack.survivors()

  var in_store = Sources.of(survivors)
  for id in layers { in_store.search(id, images.offsets_of(id)) }
  Image { layers, survivors, in_store }
}

// Finds the pieces that a host can copy from its own layers. Those needn't belong to this image,
// but nothing can be said of one that the store has never had.
pub fn Image.sources_on_host(self, images: Store, held: [Digest]) -> Sources {
  var on_host = Sources.of(@survivors)
  for id in Set.of(held) {
    offsets = images.offsets_of(id) catch io.Error { reason: :missing, .. } { continue }
    on_host.search(id, offsets)
  }

  on_host
}
