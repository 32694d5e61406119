// Whiteouts that meet symbolic links, from the layers to the tree.
import server/scenarios
import ../archives { archive, file, folder, symlink }
import ../main { add, counted, fetch, pull, refusal, tree_at, with_server }
import ./images { lib, linked, linked_entries }

with scenarios

test "a file that's deleted through a link which is listed again isn't sent" {
  with_server(() => {
    add("app", [linked, archive([lib, file("lib/.wh.key")])])
    expect pull("app", "a") == counted(4, 4, 0, 0)
    expect tree_at("a/rootfs") == "lib@ usr/ usr/tool=tool"
    expect fetch("host", "app", ["secret"]) == refusal("not_surviving")
  })
}

test "emptying a link empties its folder of the lower layers' files" {
  with_server(() => {
    entries = [lib, file("lib/new", "new"), file("lib/.wh..wh..opq")]
    add("app", [linked, archive(entries[each(0, 1)..])])
    expect pull("app", "a") == counted(4, 3, 0, 0)
    expect tree_at("a/rootfs") == "lib@ usr/ usr/new=new"
    expect fetch("host", "app", ["secret"]) == refusal("not_surviving")
  })
}

test "a folder that replaces a link is emptied, and the link's target isn't" {
  with_server(() => {
    add("app", [linked, archive([folder("lib"), file("lib/.wh..wh..opq"), file("lib/new", "new")])])
    expect pull("app", "a") == counted(6, 13, 0, 0)
    expect tree_at("a/rootfs") == "lib/ lib/new=new usr/ usr/key=secret usr/tool=tool"
  })
}

test "no whiteout follows a link that its layer gave another target" {
  with_server(() => {
    add("app", [
      archive(linked_entries + [file("opt/key", "other")]),
      archive([symlink("lib", "opt"), file("lib/.wh.key"), file("lib/.wh..wh..opq")]),
    ])
    expect pull("app", "a") == counted(7, 15, 0, 0)
    expect tree_at("a/rootfs") == "lib@ opt/ opt/key=other usr/ usr/key=secret usr/tool=tool"
  })
}

test "a whiteout spares a link that its layer only listed again" {
  with_server(() => {
    add("app", [linked, archive([lib, file(".wh.lib")])])
    expect pull("app", "a") == counted(5, 10, 0, 0)
    expect tree_at("a/rootfs") == "lib@ usr/ usr/key=secret usr/tool=tool"
  })
}
