// Applies layers to a tree of names, without touching any file's content.
import sorted { SortedMap }
import system { FileTime }
import ./attributes { Attributes }
import ./layer { Change, top }
import ./node { Node }

// These are Linux's limits.
const max_name_size = 4096
const max_links_followed = 40

// Stands in for a folder that a layer writes into but doesn't list.
const implied_folder = Node {
  kind: :folder,
  attributes: Attributes { mode: 0o755, user: 0, group: 0, modified: FileTime.from_seconds(0) },
}

data Binding {
  node: Size,   // an index into the tree's nodes
  layer: Size,  // the last layer that wrote this name, or anything below it
}

// The names are sorted so that emptying a folder takes time only for what's in it.
pub type Tree {
  names: SortedMap<Text, Binding>,
  nodes: List<Node>,  // including those that have lost all of their names
  layer: Size = 0,    // the number of the latest layer, counting from 1
}

table Reason    | meaning: Str {
  no_target     | "is a hard link to something that isn't there"
  linked_folder | "is a hard link to a folder"
  not_folder    | "has to be a folder, but isn't"
  link_loop     | "leads through too many symbolic links"
  too_long      | "is too long a name"
}

// A change that can't be applied to the layers below it.
pub data Conflict { name: Text, reason: Reason }

pub Conflict is Shown {
  fn text(self) -> LogLine { "{@name} {system.unquoted_line(@reason.meaning)}" }
}

pub fn Tree.new() -> Tree {
  var names: SortedMap<Text, Binding> = SortedMap.new()
  _ = names.put(top, Binding { node: 0, layer: 0 })
  Tree { names, nodes: [implied_folder] }
}

// After a Conflict, the layer is only partly applied.
pub fn Tree.apply_layer(edit self, take changes: List<Change>) {
  @layer += 1
  for change in take changes {
    match take change {
      :put(name, node) => {
        @nodes.push(node)
        @write(name, @nodes.size - 1)
      }
      :link(name, target) => {
        linked = @node_at(@resolve(target, :all_links))
          else fail Conflict { name, reason: :no_target }
        if @is_folder(linked) { fail Conflict { name, reason: :linked_folder } }
        @write(name, linked)
      }
      :delete(name) => @delete(@resolve(name, :lower_links))
      :empty(folder) => @remove_below(@resolve(folder, :lower_links), up_to_layer: @layer - 1)
    }
  }
}

fn Tree.node_at(self, name: Text) -> Size? { @names.get(name)?.node }
fn Tree.is_folder(self, index: Size) -> Bool { @nodes[index].kind is :folder }

fn parent_of(name: Str) -> Str {
  if name == top { top } else { name.cut_last('/').0 }
}

// A whiteout speaks of the layers below it, so a link from its own layer mustn't redirect it.
type Follow = all_links | lower_links

// Follows the symbolic links on the way to a name, as if the tree were the root of a file system.
// A link at the name itself isn't followed.
fn Tree.resolve(self, name: Str, follow: Follow) -> Text {
  var resolved: Text = top, ahead = name.split('/').list().reversed(), links_followed = 0
  while ahead.pop() is some(part) {
    if part is "" | "." { continue }
    resolved = if part == ".." { parent_of(resolved) } else { "{resolved}/{part}" }
    if resolved.size > max_name_size { fail Conflict { name, reason: :too_long } }

    binding = @names.get(resolved) else continue
    :symlink(target) = @nodes[binding.node].kind else continue
    if ahead.is_empty() or (follow is :lower_links and binding.layer == @layer) { continue }

    links_followed += 1
    if links_followed > max_links_followed { fail Conflict { name, reason: :link_loop } }
    resolved = if target.starts_with("/") { top } else { parent_of(resolved) }
    ahead += target.split('/').list().reversed()
  }

  resolved
}

fn Tree.write(edit self, name: Str, index: Size) {
  if name == top and not @is_folder(index) { fail Conflict { name, reason: :not_folder } }
  resolved = @resolve(name, :all_links)
  @make_folders_above(resolved)
  @bind(resolved, index)
}

// The folders count as this layer's from now on, so its whiteouts can't leave the name without
// them.
fn Tree.make_folders_above(edit self, name: Str) {
  var folder = name
  while folder != top {
    folder = parent_of(folder)
    edit binding = @names.get(folder) else {
      @nodes.push(implied_folder)
      _ = @names.put(folder, Binding { node: @nodes.size - 1, layer: @layer })
      continue
    }

    if @nodes[binding.node].kind is not :folder {
      fail Conflict { name: folder, reason: :not_folder }
    }

    if binding.layer == @layer { return }
    binding.layer = @layer
  }
}

// A folder keeps the contents of one that it replaces, and anything else removes them.
fn Tree.bind(edit self, name: Text, index: Size) {
  if not @is_folder(index) { @remove_below(name, up_to_layer: @layer) }
  _ = @names.put(name, Binding { node: index, layer: @layer })
}

fn Tree.delete(edit self, name: Text) {
  @remove_below(name, up_to_layer: @layer - 1)
  if @names.get(name) is some(binding) and binding.layer < @layer { _ = @names.remove(name) }
}

fn Tree.remove_below(edit self, folder: Str, up_to_layer: Int) {
  var doomed = List<Text>()
  for entry in sorted.with_prefix(@names.iter(), folder + "/") {
    if entry.value.layer <= up_to_layer { doomed.push(entry.key) }
  }

  for name in doomed { _ = @names.remove(name) }
}

// A node with every name that it still has.
pub data Survivor { names: List<Text>, node: Node } where not names.is_empty()

// Returns the nodes that have a name, in the order of their first names.
pub fn Tree.survivors(self) -> List<Survivor> {
  var names_by_node = Map<Size, List<Text>>()
  for entry in @names.iter() {
    names_by_node.get_or_insert(entry.value.node, []).push(entry.key)
  }

  names_by_node.map((index, names) => Survivor { names, node: @nodes[index] })
}
