// Applies layers to a tree of names, without touching any file's content.
part tree_rules

import sorted { SortedMap }
import system { FileTime }
import ./attributes { Attributes }
import ./layer { Change, top }
import ./nesting { is_below, is_rooted, parent_of }
import ./node { Node }

// These are Linux's limits.
const max_name_size = 4096
const max_part_size = 255
const max_links_followed = 40

// Stands in for a folder that a layer writes into but doesn't list.
const implied_folder = Node {
  kind: :folder,
  attributes: Attributes { mode: 0o755, user: 0, group: 0, modified: FileTime.from_seconds(0) },
}

data Binding {
  node: Size,   // an index into the tree's nodes
  layer: Size,  // the last layer that wrote this name, or anything below it
  since: Size,  // the same, but a link that's replaced by one with its target keeps the old number
}

// The names are sorted so that emptying a folder takes time only for what's in it.
pub type Tree {
  names: SortedMap<Text, Binding>,
  nodes: List<Node>,                 // including those that have lost all of their names
  layer: Size = 0,                   // the number of the latest layer, counting from 1
  emptied: Map<Text, Size> = Map(),  // the last layer that cleared the lower ones out of a folder
}
  claim @names.is_valid()
  claim every name: Text {
    if @names.value_of(name) is some(binding) {
      is_rooted(name) and binding.node < @nodes.size and binding.layer <= @layer
    }
  }
  // Every name lies in a folder. That's as new as all that it holds, so no whiteout can part them.
  claim every name: Text {
    every folder: Text {
      if @names.value_of(name) is some(inner) and is_below(name, folder) {
        @names.value_of(folder) is some(outer)
          and is_folder_in(@nodes, outer.node)
          and outer.layer >= inner.layer
      }
    }
  }
  // Nothing in a folder is older than the layer that emptied it.
  claim every folder: Text { (@emptied.get(folder) else 0) <= @layer }
  claim every name: Text {
    every folder: Text {
      if @names.value_of(name) is some(inner) and is_below(name, folder) {
        inner.layer >= (@emptied.get(folder) else 0)
      }
    }
  }
  // No folder has two names.
  claim every name: Text {
    every other: Text {
      if @names.value_of(name) is some(first) and @names.value_of(other) is some(second) {
        name == other or first.node != second.node or not is_folder_in(@nodes, first.node)
      }
    }
  }

pub table Reason | meaning: Str {
  no_target      | "is a hard link to something that isn't there"
  linked_folder  | "is a hard link to a folder"
  not_folder     | "has to be a folder, but isn't"
  link_loop      | "leads through too many symbolic links"
  too_long       | "is too long a name"
}

// A change that can't be applied to the layers below it.
pub data Conflict { name: Text, reason: Reason }

pub Conflict is Shown {
  fn text(self) -> LogLine { "{@name} {system.unquoted_line(@reason.meaning)}" }
}

pub fn Tree.new() -> Tree {
  claim result.is_new()

  var names: SortedMap<Text, Binding> = SortedMap.new()
  _ = names.put(top, Binding { node: 0, layer: 0, since: 0 })
  Tree { names, nodes: [implied_folder] }
}

// After a Conflict, the layer is only partly applied.
pub fn Tree.apply_layer(edit self, take changes: List<Change>) {
  claim if succeeds { is_layer_applied(old self, old changes, self) }
  claim if fails { has_conflict(old self, old changes) }

  @layer += 1
  for at, change in take changes {
    invariant is_layer_applied(old self, (old changes)[..at], self)

    @apply(change)
  }
}

fn Tree.apply(edit self, take change: Change) {
  claim succeeds == (old self).can_apply(old change)
  claim if succeeds { is_applied(old self, old change, self) }

  // No change alters a file, or takes it from a name that the change isn't aimed at.
  claim every name: Text {
    if succeeds and (old self).has_file(name) and (old @names).value_of(name) is some(binding) {
      @nodes.get(binding.node) == (old @nodes).get(binding.node)
        and (@names.value_of(name) == binding or (old self).is_aimed_at(old change, name))
    }
  }

  match take change {
    :put(name, node) => {
      place = @resolve(name, :entry)
      @nodes.push(node)
      @write(place, @nodes.size - 1)
    }
    :link(name, target) => {
      linked = @node_at(@resolve(target, :entry)) else fail Conflict { name, reason: :no_target }
      if @is_folder(linked) { fail Conflict { name, reason: :linked_folder } }
      @write(@resolve(name, :entry), linked)
    }
    :delete(name) => @delete(@resolve(name, :delete))
    :empty(folder) => @remove_below(@resolve(folder, :empty), :lower_layers)
  }
}

fn Tree.node_at(self, name: Text) -> Size? { @names.get(name)?.node }
fn Tree.is_folder(self, index: Size) -> Bool { @nodes[index].kind is :folder }

// A whiteout speaks of the layers below it, so it doesn't remove its own layer's names.
type Scope = all_layers | lower_layers

fn Tree.is_in(self, scope: Scope, binding: Binding) -> Bool {
  scope is :all_layers or binding.layer < @layer
}

// Which symbolic links are followed. A whiteout only follows one that still has the target that a
// lower layer gave it, and only emptying follows one at the name itself.
table Purpose | follows_new_links: Bool | follows_last_link: Bool {
  entry       | true                    | false
  delete      | false                   | false
  empty       | false                   | true
}

// Follows the symbolic links in a name, as if the tree were the root of a file system.
fn Tree.resolve(self, name: Str, purpose: Purpose) -> Text {
  claim if succeeds { is_rooted(result) }

  var resolved: Text = top, ahead = name.split('/').list().reversed(), links_followed = 0
  while ahead.pop() is some(part) {
    invariant is_rooted(resolved)

    if part is "" | "." { continue }
    resolved = if part == ".." { parent_of(resolved) } else { "{resolved}/{part}" }
    if is_too_long(resolved) { fail Conflict { name, reason: :too_long } }

    binding = @names.get(resolved) else continue
    :symlink(target) = @nodes[binding.node].kind else continue
    if ahead.is_empty() and not purpose.follows_last_link { continue }
    if binding.since == @layer and not purpose.follows_new_links { continue }

    links_followed += 1
    if links_followed > max_links_followed { fail Conflict { name, reason: :link_loop } }
    resolved = if target.starts_with("/") { top } else { parent_of(resolved) }
    ahead += target.split('/').list().reversed()
  }

  resolved
}

// A byte that isn't UTF-8 takes four in a Text, so a name may be shorter on disk, but never longer.
fn is_too_long(name: Str) -> Bool {
  name.size > max_name_size and system.raw_name_bytes(name).size > max_name_size
}

fn Tree.write(edit self, name: Text, index: Size) {
  proved require is_rooted(name) and index < @nodes.size and not @is_other_folder(name, index)
  claim fails
    == ((old self).has_file_above(name) or (name == top and not is_folder_in(old @nodes, index)))
  claim if succeeds { is_written(old self, self, name, index) }
  claim (old @nodes).is_prefix_of(@nodes) and @layer == old @layer

  if name == top and not @is_folder(index) { fail Conflict { name, reason: :not_folder } }
  @make_folders_above(name)
  @bind(name, index)
}

// The folders count as this layer's from now on, so its whiteouts can't leave the name without
// them. The outermost comes first, so that none is made below a file.
fn Tree.make_folders_above(edit self, name: Str) fails Conflict {
  proved require is_rooted(name)
  claim terminates
  claim fails == (old self).has_file_above(name)
  claim every other: Text {
    if succeeds and is_below(name, other) {
      @is_own_folder(other) and is_kept_or_implied(old self, self, other)
    } else {
      @names.value_of(other) == (old @names).value_of(other)
    }
  }

  claim (old @nodes).is_prefix_of(@nodes) and @layer == old @layer

  if name == top { return }
  folder: Text = parent_of(name)
  found = copy @names.get(folder)
  if found is some(binding) {
    if not @is_folder(binding.node) { fail Conflict { name: folder, reason: :not_folder } }
    if binding.layer == @layer { return }
  }

  // allow(deep-input): `resolve` limits a name's size, so it has at most 2,047 folders above it.
  @make_folders_above(folder)
  if found is none { @nodes.push(implied_folder) }
  @bind(folder, found?.node else (@nodes.size - 1))
}

fn Tree.bind(edit self, name: Text, index: Size) {
  proved require is_rooted(name) and index < @nodes.size and not @is_other_folder(name, index)
  proved require every folder: Text {
    if is_below(name, folder) { @is_own_folder(folder) }
  }

  claim is_bound(old self, self, name, index)

  // A folder keeps the contents of one that it replaces, and anything else removes them. Every
  // other name keeps its node, even if that's the one which this name had.
  claim every other: Text {
    if other != name {
      is_lost = is_below(other, name) and @nodes[index].kind is not :folder
      @names.value_of(other) == if is_lost { none } else { (old @names).value_of(other) }
    }
  }

  claim identical(@nodes, old @nodes)

  since = @same_link(name, index)?.since else @layer
  if not @is_folder(index) { @remove_below(name, :all_layers) }
  _ = @names.put(name, Binding { node: index, layer: @layer, since })
}

// Returns the name's binding, if that and this node are symbolic links with the same target.
fn Tree.same_link(self, name: Text, index: Size) -> Binding? {
  if @nodes[index].kind is not :symlink(_) { return none }
  binding = try @names.get(name)
  if @nodes[binding.node].kind == @nodes[index].kind { binding } else { none }
}

fn Tree.delete(edit self, name: Text) {
  // Just the lower layers' names at or below this one go. Every other name keeps its node.
  claim every other: Text {
    is_lost = (other == name or is_below(other, name)) and (old self).is_from_lower_layer(other)
    @names.value_of(other) == if is_lost { none } else { (old @names).value_of(other) }
  }

  claim identical(@nodes, old @nodes)

  @remove_below(name, :lower_layers)
  if @names.get(name) is some(binding) and @is_in(:lower_layers, binding) {
    _ = @names.remove(name)
  }
}

fn Tree.remove_below(edit self, folder: Str, scope: Scope) {
  claim every name: Text {
    is_lost =
      is_below(name, folder) and (scope is :all_layers or (old self).is_from_lower_layer(name))
    @names.value_of(name) == if is_lost { none } else { (old @names).value_of(name) }
  }

  claim identical(@nodes, old @nodes) and @layer == old @layer

  // Otherwise each repeat of a whiteout would walk all that its own layer has put there.
  if scope is :lower_layers and @emptied.get(folder) == @layer { return }

  doomed = @names_below(folder, scope)
  for at, name in doomed {
    invariant every other: Text {
      @names.value_of(other)
        == if doomed[..at].has(other) { none } else { (old @names).value_of(other) }
    }

    _ = @names.remove(name)
  }

  if scope is :lower_layers { @emptied[folder] = @layer }
}

fn Tree.names_below(self, folder: Str, scope: Scope) -> List<Text> {
  claim every name in result {
    is_below(name, folder) and @names.value_of(name) is some(binding) and @is_in(scope, binding)
  }

  claim every entry in @names.entries() {
    if is_below(entry.key, folder) and @is_in(scope, entry.value) { result.has(entry.key) }
  }

  prefix = folder + "/"
  proof prefix_picks_entries(@names.entries(), prefix)
  below = sorted.with_prefix(@names.iter(), prefix)
  var found = List<Text>()
  spec var done = 0
  for entry in below {
    invariant _rest.is_valid() and 0 <= done <= below.entries().size
    invariant identical(_rest.remaining(), below.entries()[done..])
    invariant every seen in below.entries()[..done] {
      if @is_in(scope, seen.value) { found.has(seen.key) }
    }

    if @is_in(scope, entry.value) { found.push(entry.key) }
    spec done += 1
  }

  found
}

proof fn prefix_picks_entries(entries: [sorted.Entry<Text, Binding>], prefix: Str) {
  claim every entry in sorted.entries_with_prefix(entries, prefix) {
    entry.key.starts_with(prefix) and entries.has(entry)
  }

  claim every entry in entries {
    if entry.key.starts_with(prefix) { sorted.entries_with_prefix(entries, prefix).has(entry) }
  }

  if not entries.is_empty() { prefix_picks_entries(entries[1..], prefix) }
}

pub data LongPart { name: Text }

// A quoted name would be cut short, perhaps before the part that's at fault.
pub LongPart is Shown {
  fn text(self) -> LogLine {
    "{system.unquoted_line(@name)} has over {max_part_size} bytes in its last part"
  }
}

// This is for a finished tree, since a long name does no harm if a higher layer deletes it.
pub fn Tree.check_parts(self) {
  claim succeeds == @has_short_parts()

  for entry in @names.iter() {
    part = entry.key.cut_last('/').1 else continue
    if system.raw_name_bytes(part).size > max_part_size { fail LongPart { name: entry.key } }
  }
}

// A node with every name that it still has.
pub data Survivor { names: List<Text>, node: Node } where not names.is_empty()

// Returns the nodes that have a name, in the order of their first names.
pub fn Tree.survivors(self) -> List<Survivor> {
  claim @is_listed_as(result)

  @names_by_node().map((index, names) => Survivor { names, node: @nodes[index] })
}

fn Tree.names_by_node(self) -> Map<Size, List<Text>> {
  claim every index, names in result {
    every name in names {
      @names.value_of(name) is some(binding) and binding.node == index
    }
  }

  claim every entry in @names.entries() {
    result.get(entry.value.node) is some(names) and names.has(entry.key)
  }

  claim every _, names in result { names.all_distinct(name => name) }

  var groups = Map<Size, List<Text>>()
  spec var done = 0
  for entry in @names.iter() {
    invariant _rest.is_valid() and 0 <= done <= @names.entries().size
    invariant identical(_rest.remaining(), @names.entries()[done..])
    invariant every index, names in groups {
      every name in names {
        @names.value_of(name) is some(binding) and binding.node == index
      }
    }

    invariant every seen in @names.entries()[..done] {
      groups.get(seen.value.node) is some(names) and names.has(seen.key)
    }

    invariant every _, names in groups { names.all_distinct(name => name) }
    invariant every _, names in groups {
      every name in names {
        every at in done..@names.entries().size { @names.entries()[at].key != name }
      }
    }

    proof @names.is_ascending_when_valid()
    prove entry == @names.entries()[done]
    prove @names.value_of(entry.key) == entry.value
    groups.get_or_insert(entry.value.node, []).push(entry.key)
    spec done += 1
  }

  groups
}
