// Pulls with --reuse.
import file_details
import io
import sim
import server/scenarios
import ../archives { archive, file }
import ../main {
  add, counted, desk, details_at, hold, make_link, names_in, pull, spool_of, tree_at, with_server,
  with_v1_pulled,
}
import ./images { first_layer, v1_tree, v2_tree }

with scenarios

test "a pull copies from a reused tree, which it neither changes nor shares" {
  with_v1_pulled(() => {
    make_link("/here/a/rootfs", "current")
    before = details_at("a")
    expect pull("v2", "b", "--reuse " + each("a/rootfs", "a", "current", "a --reuse a"))
      == counted(6, 4, 7, 0)
    expect tree_at("b/rootfs") == v2_tree and tree_at("a/rootfs") == v1_tree
    expect details_at("a") == before
    expect before["rootfs/bin/tool"].links == 2 and details_at("b")["rootfs/bin/tool"].links == 2
  })
}

test "a reused file that was edited gives nothing, though it has its old size and time" {
  with_v1_pulled(() => {
    before = details_at("a")["rootfs/bin/tool"]
    desk().run_function(() => {
      io.open_to_write("a/rootfs/bin/tool").write_at(0, "PROGRAM")
      file_details.set_times("a/rootfs/bin/tool", before.modified, before.accessed)
    })

    expect pull("v2", "b", "--reuse a/rootfs") == counted(6, 11, 0, 0)
    expect tree_at("b/rootfs") == v2_tree
    expect tree_at("a/rootfs") == v1_tree.replace("program", "PROGRAM")
  })
}

test "a file's pieces are gathered from several reused folders" {
  with_server(() => {
    (a, b, c) = ("a".repeat(262_144), "b".repeat(262_144), "c".repeat(262_144))
    add("large", [archive([file("f", "{a}{b}{c}end")])])
    desk().write_file("x/p", b + a)
    desk().write_file("y/deep/q", a + "end")
    desk().write_file("y/r", "z" + c)
    expect pull("large", "b", "--reuse x --reuse y") == counted(2, 262_144, 524_291, 0)
    expect desk().read_file("b/rootfs/f") == "{a}{b}{c}end"
  })
}

test "a reused folder's links and pipes give nothing, and a held layer adds to it" {
  with_v1_pulled(() => {
    desk().write_file("x/mine", "two!")
    desk().run_function(() => file_details.make_pipe("x/pipe", 0o600))
    make_link("/here/a/rootfs", "x/tree")
    make_link("/here/a/rootfs/bin/tool", "x/tool")
    make_link("/here/x", "x/itself")
    expect pull("v2", "b", "--reuse x") == counted(6, 7, 4, 0)

    hold("held", first_layer)
    expect pull("v2", "c", "--reuse x --held held") == counted(6, 0, 11, 0)
    expect tree_at("b/rootfs") == v2_tree and tree_at("c/rootfs") == v2_tree
  })
}

test "a piece that's damaged in a held layer is copied from a reused file" {
  with_v1_pulled(() => {
    hold("held", first_layer, content: first_layer.replace("program", "PROGRAM"))
    expect pull("v2", "b", "--reuse a --held held") == counted(6, 4, 7, 0)
    expect tree_at("b/rootfs") == v2_tree
  })
}

test "a reused folder that can't be read is named, and nothing is fetched" {
  with_v1_pulled(() => {
    unreadable = each("missing", "a/rootfs/etc/conf", "fresh")
    refused = pull("v2", "fresh", "--reuse a --reuse {unreadable}")
    expect refused.exit_code == 1 and refused.stderr.contains(unreadable)
    expect names_in(".") == ["a"]
  })
}

test "a reused folder may hold the pull's own, whose unfinished tree isn't searched" {
  with_v1_pulled(() => {
    desk().write_file("trees/2/rootfs.partial/conf", "two!")
    desk().write_file("trees/2/rootfs.partial/etc/conf", "two!")
    desk().run_function(() => io.rename("a", "trees/1"))
    more = each("", "--reuse trees/2/rootfs.partial", "--reuse trees/2/rootfs.partial/etc")
    expect pull("v2", "trees/2", "--reuse trees {more}") == counted(6, 4, 7, 0)
    expect names_in("trees/2") == ["rootfs"] and tree_at("trees/2/rootfs") == v2_tree
  })
}

test "a pull's own spool isn't searched, and its pieces count as resumed even if reused" {
  with_v1_pulled(() => {
    record = spool_of(["one"])
    add("odd", [archive([file("p", record), file("q", "one"), file("r", "other")])])
    desk().write_file("b/spool", record)
    desk().write_file(each("c/spool", "c/rootfs.partial/r"), "other")
    expect pull("odd", "b", "--reuse .") == counted(4, 7, 5, 3)
  })
}

test "a reused file that changes at any moment only fails a pull that it was to supply" {
  with_v1_pulled(() => {
    is_needed = each(true, false)
    desk().write_file("x/d/f", if is_needed { "two!" } else { "else" })
    is_removed = each(true, false)
    operation = each(1..=100)
    (first, _) = sim.pause_at_file_operation(
      operation,
      1m,
      () => pull("v2", "b", "--reuse x"),
      _ => {
        desk().edit_disk((edit disk) => {
          if is_removed {
            _ = disk.files.swap_remove("x/d/f")
          } else {
            disk.write_file("x/d/f", "TWO")
          }
        })

        // By the last of these moments, the file has been read for the build.
        if operation == 100 {
          expect desk().read_file("b/rootfs.partial/etc/conf") == "two!"
        }
      },
    )

    if first.exit_code != 0 {
      expect is_needed and first.exit_code == 1 and first.stderr.contains("changed during the pull")
      expect pull("v2", "b", "--reuse x") == counted(6, 4, 0, 7)
    }

    expect tree_at("b/rootfs") == v2_tree
  })
}
