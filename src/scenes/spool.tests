// What a pull does with whatever it finds named `spool`.
import file_details
import io
import server/scenarios { main_host }
import ../digest { Digest }
import ../main {
  add, counted, damage, desk, details_at, has_rootfs, make_hard_link, make_link, names_in, pull,
  spool_of, tree_at, with_server, with_v1_pulled,
}
import ./images { app_tree, base, one_file, update }

with scenarios

test "forgetting --replace loses nothing that an unfinished upgrade fetched" {
  with_v1_pulled(() => {
    desk().edit_disk((edit disk) => disk.supports_swaps = false)
    expect pull("v2", "a", "--replace").exit_code == 1
    desk().edit_disk((edit disk) => disk.supports_swaps = true)

    expect pull("v2", "a").stderr.contains("--replace")
    expect pull("v2", "a", "--replace") == counted(6, 0, 7, 4)
  })
}

test "a pull that finds its tree finished removes the spool that was left" {
  with_v1_pulled(() => {
    desk().write_file("a/spool", spool_of(["one"]).replace("one", each("one", "o")))
    expect pull("v1", "a").stderr.contains("--replace") and names_in("a") == ["rootfs"]
  })
}

test "a pull that finds its tree finished removes a link named spool, and not its target" {
  with_server(() => {
    add("app", [one_file])
    expect pull("app", "a") == counted(2, 3, 0, 0)
    desk().write_file("keep/f", "mine")
    make_link("../keep/f", "a/spool")
    before = details_at("keep")

    refused = pull("app", "a")
    expect refused.exit_code == 1 and refused.stderr.contains("--replace")
    expect names_in("a") == ["rootfs"]
    expect details_at("keep") == before and tree_at("keep") == "f=mine"
  })
}

test "a link named spool doesn't lead a pull to write in a reused folder" {
  with_v1_pulled(() => {
    desk().write_file("a/spare/f", "mine")
    make_link("/here/a/spare/f", "a/spool")
    expect pull("v2", "a", "--replace --reuse a/spare") == counted(6, 4, 7, 0)
    expect tree_at("a/spare") == "f=mine"
  })
}

test "a spool that's a folder or a pipe fails the pull, and stays" {
  with_server(() => {
    add("app", [one_file])
    has_tree = each(false, true)
    if has_tree { expect pull("app", "b").exit_code == 0 }
    kind = each("full folder", "empty folder", "pipe")
    desk().run_function(() => {
      io.make_folders("b")
      if kind == "pipe" { return file_details.make_pipe("b/spool", 0o600) }
      io.make_folders("b/spool")
      if kind == "full folder" { io.save("b/spool/mail", "mine") }
    })

    before = details_at("b")
    refused = pull("app", "b", each("", "--replace"))
    expect details_at("b") == before
    expect refused.exit_code == 1 and refused.stderr.contains("spool")
  })
}

test "a file that's also named spool keeps its content, mode and time" {
  with_server(() => {
    add("app", [one_file])
    desk().write_file("keep/f", "my precious data")
    desk().run_function(() => io.make_folders("a"))
    make_hard_link("keep/f", "a/spool")
    before = details_at("keep")["f"]

    expect pull("app", "a", each("", "--reuse keep")) == counted(2, 3, 0, 0)
    expect tree_at("keep") == "f=my precious data" and names_in("a") == ["rootfs"]
    after = details_at("keep")["f"]
    expect (after.mode, after.modified) == (before.mode, before.modified)
  })
}

test "a file that's also named spool still supplies a pull that reuses it" {
  with_server(() => {
    add("app", [one_file])
    desk().write_file("a/spool", "new")
    desk().run_function(() => io.make_folders("keep"))
    make_hard_link("a/spool", "keep/f")
    expect pull("app", "a", "--reuse keep") == counted(2, 0, 3, 0)
  })
}

test "a refused pull leaves alone a file that's named both spool and in its tree" {
  with_v1_pulled(() => {
    desk().write_file("keep/f", "mine")
    make_hard_link("keep/f", "a/rootfs/f")
    make_hard_link("keep/f", "a/spool")
    expect pull("v2", "a").stderr.contains("--replace") and tree_at("keep") == "f=mine"
  })
}

// What the file `keep/f` holds before a pull.
type Kept { records: List<KeptPiece>, tail: List<u8> }
type KeptPiece = conf | tool | other

fn KeptPiece.content(self) -> Str {
  match self {
    :conf => "two!"
    :tool => "program"
    :other => "other"
  }
}

fn Kept.bytes(self) -> List<u8> { spool_of(@records.map(kept => kept.content())) + @tail }

type OwnName = spool | partial | in_partial | in_rootfs

test "no pull changes a file that has a name elsewhere, whatever it's called in the folder" (
  kept: Kept,
  names: Set<OwnName>,
  replace: Bool,
  reuse: Bool,
) {
  with_v1_pulled(() => {
    desk().write_file("keep/f", kept.bytes())
    for name in names {
      path: Path = match name {
        :spool => "a/spool"
        :partial if not names.has(:in_partial) => "a/rootfs.partial"
        :partial => continue
        :in_partial => {
          desk().run_function(() => io.make_folders("a/rootfs.partial/etc"))
          "a/rootfs.partial/etc/conf"
        }
        :in_rootfs => "a/rootfs/f"
      }

      make_hard_link("keep/f", path)
    }

    before = details_at("keep")["f"]
    options = [if replace { "--replace" } else { "" }, if reuse { "--reuse keep" } else { "" }]
    expect pull("v2", "a", options.join(" ")).exit_code == if replace { 0 } else { 1 }
    expect tree_at("a/rootfs/etc") == if replace { "conf=two!" } else { "conf=one key=secret" }

    expect desk().run_function(() => io.read("keep/f")) == kept.bytes()
    after = details_at("keep")["f"]
    expect (after.mode, after.modified) == (before.mode, before.modified)
  })
}

test "whatever fails, a snapshot keeps its spool, and those pieces aren't fetched again" {
  with_server(() => {
    add("app", [base, update])
    spooled = spool_of(["TOOL", "HELLO"]).replace("HELLO", "HEL")  // Its last piece is cut short.
    desk().run_function(() => {
      io.make_folders("a")
      io.save("snapshot", spooled)
      file_details.make_hard_link("snapshot", "a/spool")
      io.sync_tree(".")
    })

    // The server can't send this now, so a pull that asked for it would fail.
    damage(main_host(), "store/layers/{Digest.of(base)}", "TOOL", "FOOL")
    _ = simulate(() => pull("app", "a"))
    if each(false, true) { desk().power_loss() }
    if not has_rootfs("a") {
      expect pull("app", "a").exit_code == 0 and names_in("a") == ["rootfs"]
    }

    expect desk().run_function(() => io.read("snapshot")) == spooled
    expect tree_at("a/rootfs") == app_tree
  })
}
