// Pulls with --replace.
import file_details
import tasks
import server/scenarios
import ../archives { archive, file, folder }
import ../main {
  add, counted, desk, details_at, make_link, names_in, pull, tree_at, with_server, with_v1_pulled,
}
import ./images { v1_tree, v2_tree }

with scenarios

test "a tree is replaced on request, with all that was added to it" {
  with_v1_pulled(() => {
    for path in ["a/notes", "a/rootfs/junk", "elsewhere/d/f"] { desk().write_file(path, "mine") }
    make_link("/here/elsewhere", "a/rootfs/out")
    elsewhere = details_at("elsewhere")
    refused = pull("v2", "a")
    expect refused.exit_code == 1 and refused.stderr.contains("--replace")

    expect pull("v2", "a", "--replace " + each("", "--reuse a")) == counted(6, 4, 7, 0)
    expect tree_at("a/rootfs") == v2_tree and names_in("a") == ["notes", "rootfs"]
    expect details_at("elsewhere") == elsewhere

    expect pull("v2", "a", "--replace") == counted(6, 0, 11, 0)
    expect pull("v1", "a", "--replace") == counted(7, 9, 7, 0)
    expect tree_at("a/rootfs") == v1_tree and names_in("a") == ["notes", "rootfs"]
  })
}

test "with nothing to replace, a pull is an ordinary one" {
  with_v1_pulled(() => {
    expect pull("v2", "b", "--replace") == counted(6, 11, 0, 0)
    expect tree_at("b/rootfs") == v2_tree and names_in("b") == ["rootfs"]
    expect pull("v2", "a", "--replace --reuse b") == counted(6, 0, 11, 0)
  })
}

test "a link or a file named rootfs isn't replaced" {
  with_v1_pulled(() => {
    desk().write_file("b/notes", "mine")
    if each(true, false) {
      make_link("/here/a/rootfs", "b/rootfs")
    } else {
      desk().write_file("b/rootfs", "mine")
    }

    before = details_at(".")
    refused = pull("v2", "b", "--replace")
    expect refused.exit_code == 1 and refused.stderr.contains("isn't a folder")
    expect details_at(".") == before
  })
}

test "a disk that can't swap keeps the old tree" {
  with_v1_pulled(() => {
    before = details_at("a/rootfs")
    desk().edit_disk((edit disk) => disk.supports_swaps = false)
    refused = pull("v2", "a", "--replace")
    expect refused.exit_code == 1 and refused.stderr.contains("can't swap")
    expect details_at("a/rootfs") == before and tree_at("a/rootfs") == v1_tree
  })
}

test "a user who isn't root replaces a tree with parts that they can't read or write" {
  with_server(() => {
    add("locked", [
      archive([
        folder(".", mode: each(0o755, 0o555)),
        folder("ro", mode: 0o555),
        file("ro/f", "open", mode: 0o444),
        file("shadow", "hidden", mode: 0),
      ]),
    ])
    desk().edit_disk((edit disk) => disk.user = 1000)
    expect pull("locked", "a", "--unprivileged") == counted(4, 10, 0, 0)
    expect pull("locked", "a", "--unprivileged --replace") == counted(4, 6, 4, 0)
    expect names_in("a") == ["rootfs"]
  })
}

test "a rootfs that can't be read is named, and isn't replaced" {
  with_v1_pulled(() => {
    desk().run_function(() => file_details.chmod("a/rootfs", 0))
    refused = pull("v2", "a", "--replace")
    expect refused.exit_code == 1 and refused.stderr.contains("a/rootfs")
    expect names_in("a") == ["rootfs"]
  })
}

test "what's mounted in a replaced tree is left alone, and the pull says where it lies" {
  with_v1_pulled(() => {
    desk().write_file("a/rootfs/data/f", "two!")
    desk().edit_disk((edit disk) => disk.mount("a/rootfs/data"))
    left = pull("v2", "a", "--replace")
    expect left.exit_code == 1 and left.stderr.contains("the new tree is in place")
    expect left.stderr.contains("a/rootfs.partial")

    again = pull("v2", "a", "--replace")
    expect again.exit_code == 1 and again.stderr.contains("a/rootfs.partial/data")
    expect tree_at("a/rootfs") == v2_tree and tree_at("a/rootfs.partial") == "data/ data/f=two!"
  })
}

test "whatever fails, rootfs is the old tree or the new, and the same command finishes" {
  with_v1_pulled(() => {
    first = simulate(() => pull("v2", "a", "--replace"))
    if each(false, true) { desk().power_loss() }
    found = tree_at("a/rootfs")
    expect found == v2_tree or (found == v1_tree and first.exit_code != 0)

    expect pull("v2", "a", "--replace").exit_code == 0
    desk().power_loss()
    expect tree_at("a/rootfs") == v2_tree and names_in("a") == ["rootfs"]
  })
}

test "of two pulls that replace one tree at once, each finishes or is turned away" {
  with_v1_pulled(() => {
    results =
      simulate(only: [], () => tasks.map(["v1", "v2"], image => pull(image, "a", "--replace")))
    expect results.all(result => result.exit_code == 0 or result.stderr.contains("another pull"))
    expect [v1_tree, v2_tree].find(tree_at("a/rootfs")) is some(at) and results[at].exit_code == 0
    expect names_in("a") == ["rootfs"]
  })
}
