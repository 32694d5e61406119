// An image whose layers have been applied.
import ./digest { Digest }
import ./sources { Sources }
import ./store { Index, SavedChanges, SavedOffsets }
import ./tree { Survivor, Tree }

// These sizes are fitted to an image of 550,000 files, which took 265 MB. Text is counted apart.
const record_memory = 170  // for a survivor, or the place of a piece
const item_memory = 40     // for one of a survivor's names, pieces or extended attributes

pub type Image {
  pub readonly layers: List<Digest>,
  pub readonly survivors: List<Survivor>,
  pub readonly in_store: Sources,
  pub readonly memory: Int,  // about how many bytes it takes
  pub readonly made_from: ProofOnly<List<IndexedLayer>>,
}
  claim every part, _ in @in_store.places { sources.survives(part, @survivors) }
  // The survivors are those of this image's layers, each applied once and in order.
  claim @layers == @made_from.map(layer => layer.id)
  claim any stack: Tree {
    is_stack_of(stack, @made_from) and stack.is_listed_as(@survivors)
  }

pub data IndexedLayer { id: Digest, changes: Index<SavedChanges>, offsets: Index<SavedOffsets> }

spec fn is_stack_of(stack: Tree, layers: [IndexedLayer]) -> Bool {
  highest = layers.last() else return stack.is_new()
  highest.changes.decode() returns saved and any below: Tree {
    is_stack_of(below, layers[..layers.size - 1])
      and tree.is_layer_applied(below, saved.changes, stack)
  }
}

pub fn Image.of(layers: [IndexedLayer]) -> Image {
  claim if succeeds { result.made_from == layers }

  var stack = Tree.new()
  for at, layer in layers {
    invariant is_stack_of(stack, layers[..at])

    stack.apply_layer(layer.changes.decode().changes)
  }

  survivors = stack.survivors()

  // An image is loaded on a thread of its own, so this needn't pause.
  var in_store = Sources.of(survivors, () => {})
  for layer in layers {
    in_store.search(layer.id, layer.offsets.decode().offsets, () => {})
  }

  memory = survivors.sum(survivor => memory_of(survivor)) + in_store.places.size * record_memory
  Image {
    layers: layers.map(layer => layer.id),
    survivors,
    in_store,
    memory,
    made_from: proof_only(layers),
  }
}

fn memory_of(survivor: Survivor) -> Int {
  Survivor { names, node } = survivor
  target_size = if node.kind is :symlink(target) { target.size } else { 0 }
  record_memory
    + target_size
    + names.sum(name => item_memory + name.size)
    + node.pieces().size * item_memory
    + node.attributes.extended.sum(each => item_memory + each.name.size + each.value.size)
}
