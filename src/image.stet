// An image whose layers have been applied.
import ./digest { Digest }
import ./sources { Sources }
import ./store { Index, SavedChanges, SavedOffsets }
import ./tree { Survivor, Tree }

pub type Image {
  pub readonly layers: List<Digest>,
  pub readonly survivors: List<Survivor>,
  pub readonly in_store: Sources,
}
  claim every part, _ in @in_store.places { sources.survives(part, @survivors) }

pub data IndexedLayer { id: Digest, changes: Index<SavedChanges>, offsets: Index<SavedOffsets> }

pub fn Image.of(layers: [IndexedLayer]) -> Image {
  var stack = Tree.new()
  for layer in layers { stack.apply_layer(layer.changes.decode().changes) }
  survivors = stack.survivors()

  var in_store = Sources.of(survivors)
  for layer in layers { in_store.search(layer.id, layer.offsets.decode().offsets) }
  Image { layers: layers.map(layer => layer.id), survivors, in_store }
}
