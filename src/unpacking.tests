// Compares the tree with a plain unpacker, which takes a layer's entries in the archive's order.
// Unlike the model in tree.tests, it has symbolic links, whiteouts anywhere in a layer, the
// attributes of folders, equal files that aren't hard links, and entries that have to be refused.
import random { Rng }
import system { FileTime }
import ./attributes { Attributes }
import ./layer { Change }
import ./node { Kind, Node }
import ./tree { Conflict, Survivor, Tree }

type Parts = List<Text>

data Item { path: Parts, inode: Int, node: Node, is_new: Bool }

data Unpacker {
  items: List<Item>,
  inodes: Int = 0,
  lower_links: List<Item> = [],  // those that have had their targets since this layer began
}

data Refused { reason: tree.Reason }

fn name_of(path: [Text]) -> Text { "." + path.map(part => "/{part}").join("") }

fn parts_of(name: Str) -> Parts {
  name.split('/').filter(part => part is not "" | ".").map(part => "{part}")
}

fn is_within(path: [Text], above: [Text]) -> Bool { path.first_items(above.size) == above }

fn node_of(kind: Kind, mode: attributes.Mode) -> Node {
  Node {
    kind,
    attributes: Attributes { mode, user: 0, group: 0, modified: FileTime.from_seconds(0) },
  }
}

fn Unpacker.new() -> Unpacker {
  Unpacker { items: [Item { path: [], inode: 0, node: node_of(:folder, 0o755), is_new: false }] }
}

fn Unpacker.find(self, path: [Text]) -> Item? { @items.first_where(item => item.path == path) }

// Changes directory, as `cd` would in a chroot, except that the folders needn't exist.
fn Unpacker.enter(self, edit at: Parts, route: [Text], is_whiteout: Bool, edit links: Int)
    fails Refused {
  for part in route {
    if part == ".." {
      _ = at.pop()
    } else if @find(at + [part]) is some(item)
        and item.node.kind is :symlink(target)
        and (not is_whiteout or @lower_links.any(link => link.path == item.path)) {
      links += 1
      if links > 40 { fail Refused { reason: :link_loop } }
      if target.starts_with("/") { at.clear() }
      @enter(edit at, parts_of(target), is_whiteout, edit links)
    } else {
      at.push(part)
    }
  }
}

fn Unpacker.locate(self, name: Str, is_whiteout: Bool = false) -> Parts {
  var route = parts_of(name), at = Parts(), links = 0
  leaf = route.pop() else return []
  @enter(edit at, route, is_whiteout, edit links)
  at + [leaf]
}

fn Unpacker.new_item(edit self, path: [Text], made: Node) -> Item {
  @inodes += 1
  Item { path, inode: @inodes, node: made, is_new: true }
}

fn Unpacker.place(edit self, placed: Item) {
  is_folder = placed.node.kind is :folder
  if placed.path.is_empty() and not is_folder { fail Refused { reason: :not_folder } }
  for depth in 0..placed.path.size {
    path = placed.path[..depth]
    above = @find(path) else @new_item(path, node_of(:folder, 0o755))
    if above.node.kind is not :folder { fail Refused { reason: :not_folder } }
    @items.retain(item => item.path != path)
    @items.push(Item { ..above, is_new: true })
  }

  @items.retain(item => if is_folder {
    item.path != placed.path
  } else {
    not is_within(item.path, placed.path)
  })

  @items.push(placed)
}

fn Unpacker.links(self) -> List<Item> { @items.filter(item => item.node.kind is :symlink(_)) }

fn Unpacker.begin_layer(edit self) {
  for edit item in @items { item.is_new = false }
  @lower_links = @links()
}

fn Unpacker.unpack(edit self, change: Change) {
  match change {
    :put(name, made) => {
      item = @new_item(@locate(name), made)
      @place(item)
    }
    :link(name, target) => {
      linked = @find(@locate(target)) else fail Refused { reason: :no_target }
      if linked.node.kind is :folder { fail Refused { reason: :linked_folder } }
      @place(Item { ..linked, path: @locate(name), is_new: true })
    }
    :delete(name) => {
      path = @locate(name, is_whiteout: true)
      @items.retain(item => item.is_new or not is_within(item.path, path))
    }
    :empty(name) => {
      var path = Parts(), links = 0
      @enter(edit path, parts_of(name), is_whiteout: true, edit links)
      @items.retain(item => item.is_new or not is_within(item.path, path) or item.path == path)
    }
  }

  @lower_links = @lower_links.filter(link => @find(link.path)?.node.kind == link.node.kind)
}

fn Unpacker.survivors(self) -> List<Survivor> {
  @items
    .sorted_by(item => name_of(item.path))
    .group_by(item => item.inode)
    .map((_, links) => Survivor {
      names: links.map(item => name_of(item.path)),
      node: links[0].node,
    })
}

fn pick(edit rng: Rng, choices: [Str]) -> Text { choices[rng.below(choices.size)] }

// Starts from a name that exists, and half the time from a link, so that changes often meet.
fn draw_name(edit rng: Rng, items: [Item]) -> Text {
  links = items.filter(item => item.node.kind is :symlink(_))
  starts = if links.is_empty() or rng.below(2) == 0 { items } else { links[..] }
  var name = name_of(starts[rng.below(starts.size)].path)
  for _ in 0..rng.below(3) { name += pick(edit rng, ["/a", "/a.b", "/ab"]) }
  name
}

// Replaces a link with one that has its target, or another spelling of that, or with a hard link.
fn draw_relisting(edit rng: Rng, items: [Item]) -> Change? {
  links = items.filter(item => item.node.kind is :symlink(_))
  link = try rng.choice(links)
  :symlink(target) = link.node.kind else panic("these are links")
  name = name_of(link.path)
  match rng.below(4) {
    0 => :link(name, name_of((try rng.choice(links)).path))
    1 => :put(name, node_of(:symlink("{target}/"), 0o777))
    else => :put(name, node_of(:symlink(target), 0o777))
  }
}

fn draw_change(edit rng: Rng, items: [Item]) -> Change {
  name = draw_name(edit rng, items)
  other = draw_name(edit rng, items)
  mode = 0o700 + rng.below(2)
  match rng.below(15) {
    0 | 1 | 2 => :put(name, node_of(:file([]), mode))
    3 | 4 => :put(name, node_of(:folder, mode))
    5 => :put(name, node_of(:symlink(pick(edit rng, ["", "/", "../", "../../../"]) + other), mode))
    6 => :put(
      name,
      node_of(:symlink(pick(edit rng, ["/", ".", "..", "a/", "a/..", "ab//a"])), mode),
    )
    7 | 8 => :link(name, other)
    9 | 10 | 11 => draw_relisting(edit rng, items) else :empty(name)
    12 | 13 if name != "." => :delete(name)  // No archive can have a whiteout for the top.
    else => :empty(name)
  }
}

test "links and whiteouts in any order give what an unpacker gives" (seed: u64) {
  var rng = random.new(seed), stack = Tree.new(), model = Unpacker.new()
  for _ in 0..5 {
    model.begin_layer()
    var changes = List<Change>()
    for _ in 0..rng.below(16) {
      change = draw_change(edit rng, model.items)
      var next = copy model
      next.unpack(change) catch refused {
        var tried = copy stack
        expect tried.apply_layer(changes + [change]) fails Conflict { reason, .. }
          and reason == refused.reason
        continue
      }

      model = next
      changes.push(change)
    }

    stack.apply_layer(changes)
    expect stack.survivors() == model.survivors()
  }
}

// Whether a layer on top of these could make a hard link to the name.
fn can_reach(stack: Tree, name: Str) -> Bool {
  var above = copy stack
  above.apply_layer([:link("./probe", name)]) catch Conflict { .. } { return false }
  true
}

// This asks nothing of the unpacker but a tree to start from.
test "a file that's deleted by any name that reaches it is gone, whichever links are listed again" (
  seed: u64,
) {
  var rng = random.new(seed), model = Unpacker.new(), base = List<Change>()
  for _ in 0..30 {
    change = draw_change(edit rng, model.items)
    var next = copy model
    next.unpack(change) catch _ { continue }
    model = next
    base.push(change)
  }

  var lower = Tree.new()
  lower.apply_layer(base)
  for _ in 0..30 {
    folder = draw_name(edit rng, model.items)
    name = folder + pick(edit rng, ["/a", "/a.b", "/ab"])
    if not can_reach(lower, name) { continue }
    place = model.locate(name)
    listed = model.links().filter(link => link.path != place and rng.below(2) == 0)
    whiteout: Change = if rng.below(2) == 0 { :delete(name) } else { :empty(folder) }

    var stack = copy lower
    stack.apply_layer(listed.map(link => Change.put(name_of(link.path), link.node)) + [whiteout])
    expect not stack.survivors().any(survivor => survivor.names.has(name_of(place)))
  }
}
