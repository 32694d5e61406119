// What it means to apply a layer, name by name. The claims in tree.stet are written in these terms.
// They take `resolve`'s word for where a name leads, which is only tested.
part of tree

// Below the lowest layer there's only the top folder.
pub spec fn Tree.is_new(self) -> Bool {
  @nodes == [implied_folder] and every name: Text {
    @index_of(name) == if name == top { 0 } else { none }
  }
}

// Whether `now` is what a layer's changes make of `was`, when they're taken in order.
pub spec fn is_layer_applied(was: Tree, changes: [Change], now: Tree) -> Bool {
  last = changes.last()
    else return identical(now.names, was.names)
      and identical(now.nodes, was.nodes)
      and now.layer == was.layer + 1

  any before: Tree {
    is_layer_applied(was, changes[..changes.size - 1], before) and is_applied(before, last, now)
  }
}

// Whether one of the changes can't be applied, once those before it have been.
pub spec fn has_conflict(was: Tree, changes: [Change]) -> Bool {
  any at in 0..changes.size {
    any before: Tree {
      is_layer_applied(was, changes[..at], before) and not before.can_apply(changes[at])
    }
  }
}

spec fn is_applied(was: Tree, change: Change, now: Tree) -> Bool {
  was.can_apply(change)
    and now.layer == was.layer
    and was.nodes.is_prefix_of(now.nodes)
    and match change {
      // The entry gets a new node, so it's never a hard link of an equal file.
      :put(name, node) => was.resolve(name, :entry) returns place
        and now.nodes.get(was.nodes.size) == node
        and is_written(was, now, place, was.nodes.size)
      // A hard link gets the very node that its target has.
      :link(name, target) => was.resolve(name, :entry) returns place
        and was.resolve(target, :entry) returns source
        and was.names.value_of(source) is some(linked)
        and is_written(was, now, place, linked.node)
      :delete(name) => was.resolve(name, :delete) returns place
        and is_whited_out(was, now, place, keeps_name: false)
      :empty(folder) => was.resolve(folder, :empty) returns place
        and is_whited_out(was, now, place, keeps_name: true)
    }
}

spec fn Tree.can_apply(self, change: Change) -> Bool {
  match change {
    :put(name, node) => @can_write(name, node.kind is :folder)
    :link(name, target) =>
      @resolve(target, :entry) returns source and @has_file(source) and @can_write(name, false)
    :delete(name) => @resolve(name, :delete) returns _
    :empty(folder) => @resolve(folder, :empty) returns _
  }
}

spec fn Tree.can_write(self, name: Str, is_folder: Bool) -> Bool {
  @resolve(name, :entry) returns place
    and (is_folder or place != top)
    and not @has_file_above(place)
}

// Whether the change is to this name, or to a folder above it. No whiteout is aimed at a name that
// its own layer wrote.
spec fn Tree.is_aimed_at(self, change: Change, other: Text) -> Bool {
  match change {
    :put(name, _) | :link(name, _) =>
      @resolve(name, :entry) returns place and (other == place or is_below(other, place))
    :delete(name) => @resolve(name, :delete) returns place
      and (other == place or is_below(other, place))
      and @is_from_lower_layer(other)
    :empty(folder) => @resolve(folder, :empty) returns place
      and is_below(other, place)
      and @is_from_lower_layer(other)
  }
}

// The name has this node, and lies in folders that are now this layer's. A folder keeps what was
// below the name, and anything else removes it. Nothing else changes.
spec fn is_written(was: Tree, now: Tree, name: Text, index: Int) -> Bool {
  every other: Text {
    if other == name {
      is_bound(was, now, name, index)
    } else if is_below(name, other) {
      now.is_own_folder(other) and is_kept_or_implied(was, now, other)
    } else if is_below(other, name) and not is_folder_in(now.nodes, index) {
      now.names.value_of(other) is none
    } else {
      now.names.value_of(other) == was.names.value_of(other)
    }
  }
}

// The name is this layer's. A link that replaces one with the same target is as old as that was, so
// whiteouts follow it just if they did before. Any other is new, so this layer's don't follow it.
spec fn is_bound(was: Tree, now: Tree, name: Text, index: Int) -> Bool {
  binding = now.names.value_of(name) else return false
  since = if was.names.value_of(name) is some(earlier)
      and target_in(was.nodes, earlier.node) is some(target)
      and target_in(now.nodes, index) == target {
    earlier.since
  } else {
    now.layer
  }

  binding.node == index and binding.layer == now.layer and binding.since == since
}

spec fn target_in(nodes: [Node], index: Int) -> Text? {
  if 0 <= index < nodes.size and nodes[index].kind is :symlink(target) { target } else { none }
}

spec fn is_kept_or_implied(was: Tree, now: Tree, folder: Text) -> Bool {
  binding = now.names.value_of(folder) else return false
  match was.names.value_of(folder) {
    some(earlier) => binding.node == earlier.node
    none => binding.node >= was.nodes.size and now.nodes.get(binding.node) == implied_folder
  }
}

// Just the lower layers' names there are gone, so a whiteout spares its own layer.
spec fn is_whited_out(was: Tree, now: Tree, name: Text, keeps_name: Bool) -> Bool {
  every other: Text {
    is_covered = is_below(other, name) or (other == name and not keeps_name)
    now.names.value_of(other)
      == if is_covered and was.is_from_lower_layer(other) {
        none
      } else {
        was.names.value_of(other)
      }
  }
}

// The survivors have each of the tree's names once, with its node. Two names share a survivor just
// when they share a node, so equal files stay apart, and hard links stay together.
pub spec fn Tree.is_listed_as(self, survivors: [Survivor]) -> Bool {
  (every entry in @names.entries() {
    any survivor in survivors { survivor.names.has(entry.key) }
  })
    and (every survivor in survivors { survivor.names.all_distinct(name => name) })
    and every at, survivor in survivors {
      every name in survivor.names {
        @index_of(name) is some(index)
          and @nodes.get(index) == survivor.node
          and every other_at, other in survivors {
            every other_name in other.names { (other_at == at) == (@index_of(other_name) == index) }
          }
      }
    }
}

// No name ends in a part of over 255 bytes. Its other parts end the names of the folders above it.
pub spec fn Tree.has_short_parts(self) -> Bool {
  every entry in @names.entries() {
    if entry.key.cut_last('/').1 is some(part) { system.raw_name_bytes(part).size <= 255 }
  }
}

spec fn Tree.index_of(self, name: Text) -> Size? { @names.value_of(name)?.node }

// Whether the node is a folder that has some name other than this one.
spec fn Tree.is_other_folder(self, name: Text, index: Size) -> Bool {
  is_folder_in(@nodes, index) and any other: Text { other != name and @index_of(other) == index }
}

spec fn is_folder_in(nodes: [Node], index: Int) -> Bool {
  0 <= index < nodes.size and nodes[index].kind is :folder
}

spec fn Tree.is_from_lower_layer(self, name: Text) -> Bool {
  @names.value_of(name) is some(binding) and binding.layer < @layer
}

spec fn Tree.is_own_folder(self, name: Text) -> Bool {
  @names.value_of(name) is some(binding)
    and binding.layer == @layer
    and is_folder_in(@nodes, binding.node)
}

// Here a file is anything but a folder.
spec fn Tree.has_file(self, name: Text) -> Bool {
  @names.value_of(name) is some(binding) and not is_folder_in(@nodes, binding.node)
}

spec fn Tree.has_file_above(self, name: Str) -> Bool {
  any above: Text { is_below(name, above) and @has_file(above) }
}
