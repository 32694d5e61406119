// A node's user serves as a label, which tells it from the others.
fn put(name: Str, take kind: node.Kind, label: attributes.OwnerId) -> Change {
  :put(name, Node { kind, attributes: Attributes { ..implied_folder.attributes, user: label } })
}

fn file(name: Str, label: attributes.OwnerId) -> Change { put(name, :file([]), label) }
fn folder(name: Str, label: attributes.OwnerId) -> Change { put(name, :folder, label) }
fn symlink(name: Str, target: Str) -> Change { put(name, :symlink(target), 9) }

fn stacked(layers: [List<Change>]) -> List<Survivor> {
  var tree = Tree.new()
  for changes in layers { tree.apply_layer(changes) }
  tree.survivors()
}

// Lists each survivor below the top as its names and its label.
fn listing(layers: [List<Change>]) -> Text {
  stacked(layers)[1..]
    .map(found => "{found.names.join("=").replace("./", "")}:{found.node.attributes.user}")
    .join(" ")
}

test "a whiteout deletes a name and what's below it, and not names that begin alike" {
  base: List<Change> = [file("./a/x", 1), file("./a.b", 2), file("./a0", 3), file("./ab/y", 4)]
  expect listing([base, [:delete("./a"), :delete("./no/such")]]) == "a.b:2 a0:3 ab:0 ab/y:4"
}

test "whiteouts spare their own layer, wherever they stand in it" {
  base: List<Change> = [folder("./a", 1), file("./a/b/old", 2), file("./a/c", 3)]
  added = file("./a/b/new", 4)
  expect listing([base, [:empty("./a"), added]]) == "a:1 a/b:0 a/b/new:4"
  expect listing([base, [added, :empty("./a")]]) == "a:1 a/b:0 a/b/new:4"
  expect listing([base, [file("./a", 5), :delete("./a")]]) == "a:5"
  expect listing([base, [:empty(".")]]) == ""
}

test "folders merge, and anything else replaces" {
  base: List<Change> = [folder("./a", 1), file("./a/x", 2)]
  expect listing([base, [folder("./a", 3)]]) == "a:3 a/x:2"
  expect listing([base, [file("./a", 3)], [folder("./a", 4)]]) == "a:4"
}

test "a hard link keeps its file when the original name goes" {
  base: List<Change> = [file("./d/a", 1), :link("./b", "./d/a"), :link("./c", "./b")]
  expect listing([base]) == "b=c=d/a:1 d:0"
  expect listing([base, [each(Change.delete("./d/a"), Change.empty("./d"))]]) == "b=c:1 d:0"
  expect listing([base, [:delete("./d")]]) == "b=c:1"
  expect listing([base, [file("./d/a", 2)]]) == "b=c:1 d:0 d/a:2"
  expect listing([[file("./a", 1)], [:link("./b", "./a"), :delete("./a")]]) == "b:1"
}

test "a symbolic link on the way is followed, but never out of the tree" {
  link = symlink("./x/lib", each("/usr", "../usr", "../../../usr/."))
  base: List<Change> = [file("./usr/old", 1), link]
  expect listing([base, [file("./x/lib/new", 2), :delete("./x/lib/old")]])
    == "usr:0 usr/new:2 x:0 x/lib:9"
  expect listing([base, [:delete("./x/lib")]]) == "usr:0 usr/old:1 x:0"
}

test "swapping a link and a folder leaves the link's target alone, if the swap comes first" {
  with_link: List<Change> = [file("./e/x", 1), symlink("./d", "e")]
  expect listing([with_link, [folder("./d", 2), :empty("./d")]]) == "d:2 e:0 e/x:1"
  expect listing([with_link, [:delete("./d"), :empty("./d"), folder("./d", 2)]]) == "d:2 e:0 e/x:1"
  expect listing([with_link, [:empty("./d"), folder("./d", 2)]]) == "d:2 e:0"

  with_folder: List<Change> = [file("./e/x", 1), file("./d/x", 2)]
  expect listing([with_folder, [symlink("./d", "e"), :delete("./d/x")]]) == "d:9 e:0 e/x:1"
}

test "a whiteout follows a link just while it has the target that a lower layer gave it" {
  link = symlink("./d", "e")
  base: List<Change> = [file("./e/x", 1), link, symlink("./twin", "e")]
  whiteout = each(Change.delete("./d/x"), Change.empty("./d"))
  keeping: List<List<Change>> = [[], [link], [link, link], [:link("./d", "./twin")]]
  for changes in keeping {
    expect not listing([base, changes + [whiteout]]).contains("e/x")
  }

  changing: List<List<Change>> = [
    [symlink("./d", "e/")],
    [symlink("./d", "e/"), symlink("./d", "e/")],
    [symlink("./d", "other"), link],
    [:delete("./d"), link],
    [:delete("./d"), :link("./d", "./twin")],
  ]
  for changes in changing {
    expect listing([base, changes + [whiteout]]).contains("e/x")
    expect not listing([base, changes, [whiteout]]).contains("e/x")
  }
}

fn emptied_through(target: Str) -> Text {
  listing([[file("./e/x", 1), symlink("./d", target)], [:empty("./d")]])
}

test "emptying a link removes only what's in the folder that it leads to" {
  expect emptied_through(each("e", "/e/", "../e/.")) == "d:9 e:0"
  expect emptied_through(each("e/x", "e/x/y", "nothing")) == "d:9 e:0 e/x:1"
  expect emptied_through(".") == ""  // The link itself is in that folder.
  expect emptied_through("d") fails Conflict { reason: :link_loop, .. }
}

test "a whiteout acts where it stands, so an entry before it still follows the link that it deletes" {
  base: List<Change> = [folder("./e", 1), symlink("./d", "e")]
  expect listing([base, [:delete("./d"), file("./d/x", 2)]]) == "d:0 d/x:2 e:1"
  expect listing([base, [file("./d/x", 2), :delete("./d")]]) == "e:1 e/x:2"
}

test "a layer that can't be applied is refused" {
  expect listing([[file("./a", 1)], [:delete("./a")], [:link("./b", "./a")]]) fails Conflict {
    reason: :no_target,
    ..,
  }

  expect listing([[folder("./a", 1), :link("./b", "./a")]]) fails Conflict {
    reason: :linked_folder,
    ..,
  }

  expect listing([[file("./a", 1), file("./a/b/c", 2)]]) fails Conflict { reason: :not_folder, .. }
  expect listing([[file(".", 1)]]) fails Conflict { reason: :not_folder, .. }
  expect listing([[symlink("./a", "a"), file("./a/b", 1)]]) fails Conflict {
    reason: :link_loop,
    ..,
  }

  expect listing([[file("." + "/a".repeat(2048), 1)]]) fails Conflict { reason: :too_long, .. }
}

test "a name may have 4,094 bytes and no more, even once its links are followed" {
  parent = "./" + each("a/".repeat(2045) + "bc", "a".repeat(4092))
  base = [symlink("./link", parent)]
  way = each(parent, "./link")
  expect stacked([base, [file("{way}/x", 1)]]).any(found => found.names == ["{parent}/x"])
  expect stacked([base, [file("{way}/xy", 1)]]) fails Conflict { reason: :too_long, .. }
}

test "a name that isn't UTF-8 is measured as it would be on disk" {
  name = "." + "/{system.decode_file_name(List.filled(255, u8(0xff)))}".repeat(5)
  expect stacked([[file(name, 1)]]).any(found => found.names == [name])
}

test "the limit on a name is the same whatever bytes it has" (drawn: List<u8>) {
  unit = drawn.filter(byte => byte != '/' and byte != 0) + ['a']
  name = "./" + system.decode_file_name(List.filled_by(4093, at => unit[at % unit.size]))
  expect stacked([[file("{name}x", 1)]]).size == 2
  expect stacked([[file("{name}xy", 1)]]) fails Conflict { reason: :too_long, .. }
}

// Each link leads to the next, from "./0" on.
fn chain(links: Size) -> List<Change> { List.filled_by(links, at => symlink("./{at}", "{at + 1}")) }

test "a name may lead through 40 links and no more" {
  expect stacked([chain(40), [file("./0/x", 1)]]).any(found => found.names == ["./40/x"])
  expect stacked([chain(41), [file("./0/x", 1)]]) fails Conflict { reason: :link_loop, .. }
}

// A plain model, from the words of the OCI layer format: a layer's whiteouts are applied to the
// layers below, and then its entries are unpacked. Paths are few, so that changes often collide.
type Part = a | ab
type ModelPath = List<Part> where 1 <= it.size <= 3
type Whiteout = delete(ModelPath) | empty(ModelPath)
type ModelEntry = file(ModelPath) | folder(ModelPath) | link(ModelPath, choice: u8)
data ModelLayer { whiteouts: List<Whiteout>, entries: List<ModelEntry> }
data Item { path: List<Part>, file: Int? }  // A folder has no file.

fn name_of(path: [Part]) -> Text { "./{path.map(part => part.name).join("/")}" }

fn is_inside(path: [Part], above: [Part]) -> Bool {
  path.size > above.size and path[..above.size] == above
}

// Returns false, and changes nothing, if a file is in the way.
fn unpack(edit items: List<Item>, path: ModelPath, content: Int?) -> Bool {
  if items.any(item => item.file is not none and is_inside(path, item.path)) { return false }
  items.retain(item => item.path != path and (content is none or not is_inside(item.path, path)))
  for size in 1..path.size { items.push_unique(Item { path: path[..size], file: none }) }
  items.push(Item { path, file: content })
  true
}

// Applies a layer to the model. Returns its whiteouts, and those entries that could be unpacked.
fn apply_to_model(
  edit items: List<Item>,
  edit label: Int,
  drawn: ModelLayer,
) -> (List<Change>, List<Change>) {
  var whiteouts = List<Change>(), entries = List<Change>()
  for whiteout in drawn.whiteouts {
    match whiteout {
      :delete(path) => {
        items.retain(item => item.path != path and not is_inside(item.path, path))
        whiteouts.push(:delete(name_of(path)))
      }
      :empty(path) => {
        items.retain(item => not is_inside(item.path, path))
        whiteouts.push(:empty(name_of(path)))
      }
    }
  }

  for entry in drawn.entries {
    label += 1
    match entry {
      :file(path) => if unpack(edit items, path, label) { entries.push(file(name_of(path), label)) }
      :folder(path) => if unpack(edit items, path, none) { entries.push(folder(name_of(path), 0)) }
      :link(path, choice) => {
        files = items.filter(item => item.file is not none)
        if files.is_empty() { continue }
        target = files[choice % files.size]
        if unpack(edit items, path, target.file) {
          entries.push(:link(name_of(path), name_of(target.path)))
        }
      }
    }
  }

  (whiteouts, entries)
}

fn contents(tree: Tree) -> Map<Text, Int?> {
  var found = Map<Text, Int?>()
  for survivor in tree.survivors() {
    content: Int? = if survivor.node.kind is :folder { none } else { survivor.node.attributes.user }
    for name in survivor.names { found[name] = content }
  }

  found
}

test "the tree matches the model after every layer" (layers: List<ModelLayer>) {
  var tree = Tree.new(), items = List<Item>(), label = 0
  for drawn in layers {
    (whiteouts, entries) = apply_to_model(edit items, edit label, drawn)
    var expected = Map.of(items, item => (name_of(item.path), item.file)), reordered = copy tree
    expected[top] = none

    tree.apply_layer(whiteouts + entries)
    expect contents(tree) == expected

    // Late whiteouts give the same tree, unless a file that they delete was in an entry's way.
    reordered.apply_layer(entries + whiteouts) catch Conflict { reason: :not_folder, .. } {
      continue
    }

    expect contents(reordered) == expected
  }
}
