// A node's user serves as a label, which tells it from the others.
fn put(name: Str, take kind: node.Kind, label: attributes.OwnerId) -> Change {
  :put(name, Node { kind, attributes: Attributes { ..implied_folder.attributes, user: label } })
}

fn file(name: Str, label: attributes.OwnerId) -> Change { put(name, :file([]), label) }
fn folder(name: Str, label: attributes.OwnerId) -> Change { put(name, :folder, label) }
fn symlink(name: Str, target: Str) -> Change { put(name, :symlink(target), 9) }

fn stacked(layers: [List<Change>]) -> List<Survivor> {
  var tree = Tree.new()
  for changes in layers { tree.apply_layer(changes) }
  tree.survivors()
}

// Lists each survivor below the top as its names and its label.
fn listing(layers: [List<Change>]) -> Text {
  stacked(layers)[1..]
    .map(found => "{found.names.join("=").replace("./", "")}:{found.node.attributes.user}")
    .join(" ")
}

test "a whiteout deletes a name and what's below it, and not names that begin alike" {
  base: List<Change> = [file("./a/x", 1), file("./a.b", 2), file("./a0", 3), file("./ab/y", 4)]
  expect listing([base, [:delete("./a"), :delete("./no/such")]]) == "a.b:2 a0:3 ab:0 ab/y:4"
}

test "whiteouts spare their own layer, wherever they stand in it" {
  base: List<Change> = [folder("./a", 1), file("./a/b/old", 2), file("./a/c", 3)]
  added = file("./a/b/new", 4)
  expect listing([base, [:empty("./a"), added]]) == "a:1 a/b:0 a/b/new:4"
  expect listing([base, [added, :empty("./a")]]) == "a:1 a/b:0 a/b/new:4"
  expect listing([base, [file("./a", 5), :delete("./a")]]) == "a:5"
  expect listing([base, [:empty(".")]]) == ""
}

test "folders merge, and anything else replaces" {
  base: List<Change> = [folder("./a", 1), file("./a/x", 2)]
  expect listing([base, [folder("./a", 3)]]) == "a:3 a/x:2"
  expect listing([base, [file("./a", 3)], [folder("./a", 4)]]) == "a:4"
}

test "a hard link keeps its file when the original name goes" {
  base: List<Change> = [file("./d/a", 1), :link("./b", "./d/a"), :link("./c", "./b")]
  expect listing([base]) == "b=c=d/a:1 d:0"
  expect listing([base, [each(Change.delete("./d/a"), Change.empty("./d"))]]) == "b=c:1 d:0"
  expect listing([base, [:delete("./d")]]) == "b=c:1"
  expect listing([base, [file("./d/a", 2)]]) == "b=c:1 d:0 d/a:2"
  expect listing([[file("./a", 1)], [:link("./b", "./a"), :delete("./a")]]) == "b:1"
}

test "a symbolic link on the way is followed, but never out of the tree" {
  link = symlink("./x/lib", each("/usr", "../usr", "../../../usr/."))
  base: List<Change> = [file("./usr/old", 1), link]
  expect listing([base, [file("./x/lib/new", 2), :delete("./x/lib/old")]])
    == "usr:0 usr/new:2 x:0 x/lib:9"
  expect listing([base, [:delete("./x/lib")]]) == "usr:0 usr/old:1 x:0"
}

test "swapping a link and a folder leaves the link's target alone" {
  with_link: List<Change> = [file("./e/x", 1), symlink("./d", "e")]
  expect listing([with_link, [folder("./d", 2), :empty("./d")]]) == "d:2 e:0 e/x:1"
  expect listing([with_link, [:empty("./d"), folder("./d", 2)]]) == "d:2 e:0 e/x:1"

  with_folder: List<Change> = [file("./e/x", 1), file("./d/x", 2)]
  expect listing([with_folder, [symlink("./d", "e"), :delete("./d/x")]]) == "d:9 e:0 e/x:1"
}

test "a layer that can't be applied is refused" {
  expect listing([[file("./a", 1)], [:delete("./a")], [:link("./b", "./a")]]) fails Conflict {
    reason: :no_target,
    ..,
  }

  expect listing([[folder("./a", 1), :link("./b", "./a")]]) fails Conflict {
    reason: :linked_folder,
    ..,
  }

  expect listing([[file("./a", 1), file("./a/b/c", 2)]]) fails Conflict { reason: :not_folder, .. }
  expect listing([[file(".", 1)]]) fails Conflict { reason: :not_folder, .. }
  expect listing([[symlink("./a", "a"), file("./a/b", 1)]]) fails Conflict {
    reason: :link_loop,
    ..,
  }

  expect listing([[file("." + "/a".repeat(2048), 1)]]) fails Conflict { reason: :too_long, .. }
}
