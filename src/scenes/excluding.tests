// Pulls with --exclude.
import system
import server/scenarios { main_host }
import ../archives { archive, device, file, folder, hard_link, symlink }
import ../digest { Digest }
import ../main {
  add, counted, damage, desk, details_at, names_in, pull, spool_of, tree_at, with_server,
}

with scenarios

const docs_layer = archive([
  file("bin/tool", "program"),
  folder("usr", mode: 0o750, user: 7, modified: 1000),
  file("usr/doc/guide", "read me!"),
  file("usr/doc/en/faq", "why"),
  file("usr/docs", "index"),
  symlink("help", "usr/doc"),
])

const docs = "usr/doc/ usr/doc/en/ usr/doc/en/faq=why usr/doc/guide=read me! "
const whole_tree = "bin/ bin/tool=program etc/ etc/conf=on help@ usr/ {docs}usr/docs=index"
const lean_tree = "bin/ bin/tool=program etc/ etc/conf=on help@ usr/ usr/docs=index"

// The server has an app with documents. Any `more` entries make a third layer.
fn with_documented_app(more: [List<u8>], scene: fn()) {
  with_server(() => {
    var layers: List<List<u8>> = [docs_layer, archive([file("etc/conf", "on")])]
    if not more.is_empty() { layers.push(archive(more)) }
    add("app", layers)
    scene()
  })
}

test "an excluded folder isn't made, and its content isn't fetched" {
  with_documented_app([], () => {
    // The server can't send these now, so a pull that asked for one would fail.
    for content in ["read me!", "why"] {
      damage(main_host(), "store/layers/{Digest.of(docs_layer)}", content, content.upper_ascii())
    }

    expect pull("app", "a", "--exclude " + each("usr/doc", "/usr/doc/", "./usr/doc"))
      == counted(8, 14, 0, 0)
    expect tree_at("a/rootfs") == lean_tree
  })
}

test "a folder keeps its attributes when all that it held is excluded" {
  with_documented_app([], () => {
    expect pull("app", "a", "--exclude usr/doc --exclude usr/doc/en --exclude usr/docs")
      == counted(7, 9, 0, 0)
    expect names_in("a/rootfs/usr").is_empty()
    kept = details_at("a/rootfs")["usr"]
    expect (kept.mode, kept.user, kept.modified) == (0o750, 7, system.FileTime.from_seconds(1000))
  })
}

test "excluding a symbolic link leaves out just the link" {
  with_documented_app([], () => {
    expect pull("app", "a", "--exclude " + each("help", "help/")) == counted(11, 25, 0, 0)
    expect tree_at("a/rootfs") == whole_tree.replace("help@ ", "")
  })
}

test "a name that matches nothing gives what a plain pull gives" {
  with_documented_app([], () => {
    name = each("help/guide", "usr/do*", "missing", "doc", "usr/do", "USR", "usr/docs/x")
    expect pull("app", "a") == counted(12, 25, 0, 0)
    expect pull("app", "b", "--exclude '{name}'") == counted(12, 25, 0, 0)
    expect tree_at("a/rootfs") == whole_tree and tree_at("b/rootfs") == whole_tree
  })
}

test "what's excluded isn't copied from a held layer" {
  with_documented_app([], () => {
    held = "held/{Digest.of(docs_layer)}"
    desk().write_file(held, docs_layer)
    expect pull("app", "a", "--held held --exclude usr/doc") == counted(8, 2, 12, 0)
    expect tree_at("a/rootfs") == lean_tree

    desk().edit_disk((edit disk) => disk.denied = [held])
    expect pull("app", "b", "--held held --exclude usr --exclude bin") == counted(4, 2, 0, 0)
  })
}

test "an excluded device doesn't need --skip-unsupported" {
  with_documented_app([device("dev/null")], () => {
    expect pull("app", "a", each("", "--exclude usr/doc")).exit_code == 1
    expect pull("app", "b", "--exclude dev/null") == counted(13, 25, 0, 0)
    expect names_in("b/rootfs/dev").is_empty()
  })
}

test "a hard link or a copy outside an excluded folder still has its content" {
  more = [hard_link("x", "usr/doc/guide"), hard_link("y", "x"), file("z", "why")]
  with_documented_app(more, () => {
    expect pull("app", "a", "--exclude usr/doc") == counted(11, 25, 0, 0)
    expect tree_at("a/rootfs") == "{lean_tree} x=read me! y=read me! z=why"
    expect details_at("a/rootfs")["x"].links == 2
  })
}

test "a replaced tree loses what's excluded, and the next pull brings it back" {
  with_documented_app([], () => {
    expect pull("app", "a") == counted(12, 25, 0, 0)
    expect pull("app", "a", "--replace --exclude usr/doc") == counted(8, 0, 14, 0)
    expect tree_at("a/rootfs") == lean_tree and names_in("a") == ["rootfs"]
    expect pull("app", "a", "--replace") == counted(12, 11, 14, 0)
    expect tree_at("a/rootfs") == whole_tree
  })
}

test "an old tree's excluded folder still supplies a file that's kept" {
  with_documented_app([], () => {
    expect pull("app", "a") == counted(12, 25, 0, 0)
    add("next", [docs_layer, archive([file("z", "why")])])
    (into, option) = each(("a", "--replace"), ("b", "--reuse a/rootfs"))
    expect pull("next", into, "{option} --exclude usr/doc") == counted(7, 0, 15, 0)
  })
}

test "a bad name to exclude is a bad argument, and changes nothing" {
  with_documented_app([], () => {
    expect pull("app", "b") == counted(12, 25, 0, 0)
    before = details_at(".")
    name = each("", "/", ".", "usr/../bin")
    refused = pull("app", each("b", "new"), "--replace --exclude '{name}' --exclude etc")
    expect refused.exit_code == 2 and refused.stderr.contains("--exclude")
    expect details_at(".") == before and tree_at("b/rootfs") == whole_tree
  })
}

test "a resumed pull drops what an unfinished one had of a name that's now excluded" {
  with_documented_app([], () => {
    desk().write_file("a/spool", spool_of(["why", "on"]))
    desk().write_file("a/rootfs.partial/usr/doc/en/faq", "why")
    expect pull("app", "a", "--exclude usr/doc") == counted(8, 12, 0, 2)
    expect tree_at("a/rootfs") == lean_tree and names_in("a") == ["rootfs"]
  })
}

test "whatever fails, the next pull goes by its own list of excluded names" {
  with_documented_app([], () => {
    (first, second) = each(("", "--exclude usr/doc"), ("--exclude usr/doc", ""))
    _ = simulate(() => pull("app", "a", first))
    expect pull("app", "a", "--replace {second}").exit_code == 0
    expect tree_at("a/rootfs") == if second.is_empty() { whole_tree } else { lean_tree }
  })
}
