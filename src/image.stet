// An image whose layers have been applied.
import ./digest { Digest }
import ./sources { Sources }
import ./store { Index, SavedChanges, SavedOffsets }
import ./tree { Survivor, Tree }

pub type Image {
  pub readonly layers: List<Digest>,
  pub readonly survivors: List<Survivor>,
  pub readonly in_store: Sources,
  pub readonly made_from: ProofOnly<List<IndexedLayer>>,
}
  claim every part, _ in @in_store.places { sources.survives(part, @survivors) }
  // The survivors are those of this image's layers, each applied once and in order.
  claim @layers == @made_from.map(layer => layer.id)
  claim any stack: Tree {
    is_stack_of(stack, @made_from) and stack.is_listed_as(@survivors)
  }

pub data IndexedLayer { id: Digest, changes: Index<SavedChanges>, offsets: Index<SavedOffsets> }

spec fn is_stack_of(stack: Tree, layers: [IndexedLayer]) -> Bool {
  highest = layers.last() else return stack.is_new()
  highest.changes.decode() returns saved and any below: Tree {
    is_stack_of(below, layers[..layers.size - 1])
      and tree.is_layer_applied(below, saved.changes, stack)
  }
}

pub fn Image.of(layers: [IndexedLayer]) -> Image {
  claim if succeeds { result.made_from == layers }

  var stack = Tree.new()
  for at, layer in layers {
    invariant is_stack_of(stack, layers[..at])

    stack.apply_layer(layer.changes.decode().changes)
  }

  survivors = stack.survivors()

  var in_store = Sources.of(survivors)
  for layer in layers { in_store.search(layer.id, layer.offsets.decode().offsets) }
  Image {
    layers: layers.map(layer => layer.id),
    survivors,
    in_store,
    made_from: proof_only(layers),
  }
}
