// Pulls with --held.
import file_details
import io
import server/scenarios { write_file }
import ../archives { archive, file }
import ../digest { Digest }
import ../main { add, counted, desk, has_rootfs, hold, make_link, pull, tree_at, with_server }
import ./images { app_tree, base, one_file, update }

with scenarios

test "a pull copies from a held layer, and fetches what's damaged there" {
  with_server(() => {
    add("app", [base, update])
    hold("sound", base)
    hold("damaged", base, content: base.replace("TOOL", "FOOL"))

    expect pull("app", "a", "--held sound") == counted(6, 5, 4, 0)
    expect pull("app", "b", "--held damaged") == counted(6, 9, 0, 0)
    expect tree_at("a/rootfs") == app_tree and tree_at("b/rootfs") == app_tree
  })
}

test "what's missing from a held layer that was cut short is fetched" {
  with_server(() => {
    add("app", [base, update])
    start = base.find_bytes("TOOL") else panic("the base has the tool")
    hold("held", base, content: base[..each(0, start + 3)])
    expect pull("app", "a", "--held held") == counted(6, 9, 0, 0)
    expect tree_at("a/rootfs") == app_tree
  })
}

test "a held layer that can't be read fails the pull, before anything is fetched" {
  with_server(() => {
    add("app", [base, update])
    held = "held/{Digest.of(base)}"
    desk().write_file(held, base)
    unreadable = each(held, "held")
    desk().edit_disk((edit disk) => disk.denied = [unreadable])
    refused = pull("app", "a", "--held held")
    expect refused.exit_code == 1 and refused.stderr.contains(unreadable)
    expect (desk().read_file("a/spool") else "") == "" and not has_rootfs("a")

    desk().edit_disk((edit disk) => disk.denied = [])
    expect pull("app", "a", "--held held") == counted(6, 5, 4, 0)
  })
}

test "a held layer is only known by its digest in lower case, which may be a link in its folder" {
  with_server(() => {
    add("app", [one_file])
    id = Digest.of(one_file).text()
    for name in ["{id}.tar", id.upper_ascii()] { desk().write_file("H/{name}", one_file) }
    expect pull("app", "a", "--held H") == counted(2, 3, 0, 0)

    desk().run_function(() => {
      file_details.make_symlink_below(io.Folder.open_to_edit("H"), at: id, to: "{id}.tar")
    })

    expect pull("app", "b", "--held H") == counted(2, 0, 3, 0)
  })
}

test "a held layer that's a link out of its folder fails the pull, even if a reused file would do" {
  with_server(() => {
    add("app", [one_file])
    id = Digest.of(one_file)
    desk().write_file("elsewhere", one_file)
    desk().write_file("x/f", "new")
    desk().run_function(() => io.make_folders("L"))
    make_link("/here/elsewhere", "L/{id}")

    refused = pull("app", "a", "--held L " + each("", "--reuse x"))
    expect refused.exit_code == 1 and refused.stderr.contains("{id}") and not has_rootfs("a")
    expect pull("app", "b", "--reuse x") == counted(2, 0, 3, 0)
  })
}

test "a held layer whose index is damaged in the store fails a pull of any image" {
  with_server(() => {
    other = archive([file("g", "other")])
    add("app", [one_file])
    add("other", [other])
    hold("O", other)
    write_file("store/index/{Digest.of(other)}.offsets", "")

    refused = pull("app", "a", "--held O")
    expect refused.exit_code == 1 and refused.stderr.contains("can't read its copy of the image")
    expect pull("app", "b") == counted(2, 3, 0, 0)

    add("other", [other])
    expect pull("app", "c", "--held O") == counted(2, 3, 0, 0)
  })
}

const x_layer = archive([file("x", "first")])
const y_layer = archive([file("y", "second!")])

// The folder A holds the image's first layer, and B its second. C has the first, cut short.
fn with_two_held(scene: fn()) {
  with_server(() => {
    add("two", [x_layer, y_layer])
    hold("A", x_layer)
    hold("B", y_layer)
    hold("C", x_layer, content: x_layer[..100])
    scene()
  })
}

test "held folders add up, and a layer comes from the first that has it" {
  with_two_held(() => {
    (first, second, fetched) =
      each(("A", "B", 0), ("B", "A", 0), ("A", "A", 7), ("A", "C", 7), ("C", "A", 12))
    expect pull("two", "a", "--held {first} --held {second}")
      == counted(3, fetched, 12 - fetched, 0)
    expect tree_at("a/rootfs") == "x=first y=second!"
  })
}

test "each held folder has to be there" {
  with_two_held(() => {
    refused = pull("two", "a", each("--held missing --held B", "--held B --held missing"))
    expect refused.exit_code == 1 and refused.stderr.contains("missing") and not has_rootfs("a")
  })
}

// Any two of these share a piece, so it matters which of them a plan names.
const overlapping: List<List<u8>> = [
  archive([file("a", "1"), file("b", "22")]),
  archive([file("c", "22"), file("d", "4444")]),
  archive([file("e", "4444"), file("f", "1")]),
]

type HeldCopy = absent | sound | cut_short

test "spreading held layers over several folders never changes what's sent" (
  folders: [[HeldCopy; 3]; 3],
) {
  with_server(() => {
    add("app", overlapping)
    desk().run_function(
      () => for name in ["held0", "held1", "held2", "all"] { io.make_folders("./{name}") }
    )

    // The first folder is written last, so `all` has the first copy of each layer.
    for number, copies in reverse folders {
      for at, layer in overlapping {
        if copies[at] is :absent { continue }
        content = if copies[at] is :sound { layer[..] } else { layer[..100] }
        for name in ["held{number}", "all"] { hold(name, layer, content) }
      }
    }

    spread = pull("app", "a", "--held held0 --held held1 --held held2")
    expect spread.exit_code == 0 and spread == pull("app", "b", "--held all")
    expect tree_at("a/rootfs") == "a=1 b=22 c=22 d=4444 e=4444 f=1"
  })
}
