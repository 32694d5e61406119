// The steps that the tests in scenes/ share. Those run the real main on a simulated network, disk
// and clock.
import file_details
import io
import json
import sim
import system
import tasks
import unix
import server/scenarios { CommandResult, host, main_host, run_command, write_bytes, write_file }
import ./archives { archive, device, file, folder, hard_link, symlink }
import ./digest { Digest }
import ./piece { Piece }
import ./protocol { FetchRequest, Reply, Request }
import ./scenes/images { first_layer, second_layer, v1_tree, v2_tree }

// The server

pub fn with_server(scene: fn()) {
  scenarios.run(main, settings: ["serve", "--store", "store", "--listen", "0.0.0.0:8090"], scene)
}

// Puts the layers on the server's disk, and returns the command that adds them.
pub fn add_command(name: Str, layers: [List<u8>]) -> Text {
  for bytes in layers { write_file("{Digest.of(bytes)}.tar", bytes) }
  "add --store store {name} " + layers.map(bytes => "{Digest.of(bytes)}.tar").join(" ")
}

pub fn add(name: Str, layers: [List<u8>]) {
  added = run_command(add_command(name, layers))
  expect added.exit_code == 0
  expect added.stdout == layers.map(bytes => "{Digest.of(bytes)}\n").join("")
}

// The server has v1 and v2, and the host has pulled v1 into the folder `a`.
pub fn with_v1_pulled(scene: fn()) {
  with_server(() => {
    add("v1", [first_layer])
    add("v2", [first_layer, second_layer])
    expect pull("v1", "a") == counted(7, 16, 0, 0)
    scene()
  })
}

// Talking to the server

// Sends a line on the named connection, which stays open, and returns the answer.
pub fn ask(connection: Str, line: Str) -> Text {
  write_bytes(connection, "{line}\n", 5s).bytes().utf8_lossy()
}

pub const plan_of_app = `{"plan":{"image":"app"}}`

pub fn fetch(connection: Str, image: Str, contents: [Str]) -> Text {
  request = Request.fetch(FetchRequest { image, pieces: contents.map(text => Piece.of(text)) })
  ask(connection, json.encode(request))
}

pub fn refusal(name: Str) -> Text { "\{\"refused\":\"{name}\"}\n" }

pub fn layers_line(layers: [List<u8>]) -> Text {
  Reply.layers(layers.map(bytes => Digest.of(bytes))).line()
}

pub fn piece_reply(content: Str) -> Text { Reply.piece(Piece.of(content)).line() + content }

// Pulling

// The host that pulls, unless a test names another.
pub fn desk() -> scenarios.TestHost { host("desk") }

pub fn pull_command(image: Str, into: Str, options: Str = "") -> Text {
  "pull {image} --server server:8090 --into {into} {options}"
}

pub fn pull(image: Str, into: Str, options: Str = "", machine: Str = "desk") -> CommandResult {
  host(machine).run_command(pull_command(image, into, options))
}

// What a pull that succeeds prints.
pub fn counted(names: Int, fetched: Int, copied: Int, resumed: Int) -> CommandResult {
  CommandResult {
    stdout: "{names} names: {fetched} bytes fetched, {copied} copied, {resumed} resumed\n",
  }
}

// Setting up a host's disk

// Puts a layer in a held folder, with other content if it's to be damaged.
pub fn hold(held: Str, layer: [u8], content: [u8]? = none) {
  desk().write_file("{held}/{Digest.of(layer)}", content else layer)
}

// Returns a spool that has these pieces.
pub fn spool_of(contents: [Str]) -> List<u8> {
  contents.flat_map(content => concat([u32(content.size).be_bytes(), content]))
}

pub fn make_link(target: Path, at: Path) {
  desk().run_function(() => file_details.make_symlink(target, at))
}

pub fn make_hard_link(from: Path, at: Path) {
  desk().run_function(() => file_details.make_hard_link(from, at))
}

pub fn damage(machine: scenarios.TestHost, path: Str, from: Str, to: Str) {
  saved = machine.read_file_bytes(path) else panic("there's no such file")
  expect saved.contains(from)
  machine.write_file(path, saved.replace(from, to))
}

// Reading a host's disk

// Lists a file as name=content, a folder as name/ and anything else as name@.
pub fn tree_at(path: Path, machine: Str = "desk") -> Text {
  host(machine).run_function(() => {
    top = io.Folder.open_to_read(path)
    lines = top.walk(_ => true).map(entry => match entry.stat.kind {
      :file => "{entry.name}={top.read_text(entry.name)}"
      :folder => "{entry.name}/"
      else => "{entry.name}@"
    })

    lines.join(" ")
  })
}

pub fn has_rootfs(into: Path) -> Bool { desk().run_function(() => io.exists("{into}/rootfs")) }

pub fn names_in(path: Path) -> List<Text> { desk().run_function(() => io.list_names(path)) }

// All that `stat` says of each name below the folder, but for its time of access.
pub fn details_at(path: Path) -> Map<Text, unix.Metadata> {
  desk().run_function(() => Map.of(io.walk(path, _ => true), entry => {
    about = file_details.metadata(entry.path, follow: false) else panic("it was listed")
    (entry.name, unix.Metadata { ..about, accessed: about.modified })
  }))
}

test "a pull copies from a reused tree, which it neither changes nor shares" with scenarios {
  with_v1_pulled(() => {
    make_link("/here/a/rootfs", "current")
    before = details_at("a")
    expect pull("v2", "b", "--reuse " + each("a/rootfs", "a", "current", "a --reuse a"))
      == counted(6, 4, 7, 0)
    expect tree_at("b/rootfs") == v2_tree and tree_at("a/rootfs") == v1_tree
    expect details_at("a") == before
    expect before["rootfs/bin/tool"].links == 2 and details_at("b")["rootfs/bin/tool"].links == 2
  })
}

test "a reused file that was edited gives nothing, though it has its old size and time"
    with scenarios {
  with_v1_pulled(() => {
    before = details_at("a")["rootfs/bin/tool"]
    desk().run_function(() => {
      io.open_to_write("a/rootfs/bin/tool").write_at(0, "PROGRAM")
      file_details.set_times("a/rootfs/bin/tool", before.modified, before.accessed)
    })

    expect pull("v2", "b", "--reuse a/rootfs") == counted(6, 11, 0, 0)
    expect tree_at("b/rootfs") == v2_tree
    expect tree_at("a/rootfs") == v1_tree.replace("program", "PROGRAM")
  })
}

test "a file's pieces are gathered from several reused folders" with scenarios {
  with_server(() => {
    (a, b, c) = ("a".repeat(262_144), "b".repeat(262_144), "c".repeat(262_144))
    add("large", [archive([file("f", "{a}{b}{c}end")])])
    desk().write_file("x/p", b + a)
    desk().write_file("y/deep/q", a + "end")
    desk().write_file("y/r", "z" + c)
    expect pull("large", "b", "--reuse x --reuse y") == counted(2, 262_144, 524_291, 0)
    expect desk().read_file("b/rootfs/f") == "{a}{b}{c}end"
  })
}

test "a reused folder's links and pipes give nothing, and a held layer adds to it" with scenarios {
  with_v1_pulled(() => {
    desk().write_file("x/mine", "two!")
    desk().run_function(() => file_details.make_pipe("x/pipe", 0o600))
    make_link("/here/a/rootfs", "x/tree")
    make_link("/here/a/rootfs/bin/tool", "x/tool")
    make_link("/here/x", "x/itself")
    expect pull("v2", "b", "--reuse x") == counted(6, 7, 4, 0)

    hold("held", first_layer)
    expect pull("v2", "c", "--reuse x --held held") == counted(6, 0, 11, 0)
    expect tree_at("b/rootfs") == v2_tree and tree_at("c/rootfs") == v2_tree
  })
}

test "a piece that's damaged in a held layer is copied from a reused file" with scenarios {
  with_v1_pulled(() => {
    hold("held", first_layer, content: first_layer.replace("program", "PROGRAM"))
    expect pull("v2", "b", "--reuse a --held held") == counted(6, 4, 7, 0)
    expect tree_at("b/rootfs") == v2_tree
  })
}

test "a reused folder that can't be read is named, and nothing is fetched" with scenarios {
  with_v1_pulled(() => {
    unreadable = each("missing", "a/rootfs/etc/conf", "fresh")
    refused = pull("v2", "fresh", "--reuse a --reuse {unreadable}")
    expect refused.exit_code == 1 and refused.stderr.contains(unreadable)
    expect names_in(".") == ["a"]
  })
}

test "a reused folder may hold the pull's own, whose unfinished tree isn't searched"
    with scenarios {
  with_v1_pulled(() => {
    desk().write_file("trees/2/rootfs.partial/conf", "two!")
    desk().write_file("trees/2/rootfs.partial/etc/conf", "two!")
    desk().run_function(() => io.rename("a", "trees/1"))
    more = each("", "--reuse trees/2/rootfs.partial", "--reuse trees/2/rootfs.partial/etc")
    expect pull("v2", "trees/2", "--reuse trees {more}") == counted(6, 4, 7, 0)
    expect names_in("trees/2") == ["rootfs"] and tree_at("trees/2/rootfs") == v2_tree
  })
}

test "a pull's own spool isn't searched, and its pieces count as resumed even if reused"
    with scenarios {
  with_v1_pulled(() => {
    record = spool_of(["one"])
    add("odd", [archive([file("p", record), file("q", "one"), file("r", "other")])])
    desk().write_file("b/spool", record)
    desk().write_file(each("c/spool", "c/rootfs.partial/r"), "other")
    expect pull("odd", "b", "--reuse .") == counted(4, 7, 5, 3)
  })
}

test "a reused file that changes at any moment only fails a pull that it was to supply"
    with scenarios {
  with_v1_pulled(() => {
    is_needed = each(true, false)
    desk().write_file("x/d/f", if is_needed { "two!" } else { "else" })
    is_removed = each(true, false)
    operation = each(1..=100)
    (first, _) = sim.pause_at_file_operation(
      operation,
      1m,
      () => pull("v2", "b", "--reuse x"),
      _ => {
        desk().edit_disk((edit disk) => {
          if is_removed {
            _ = disk.files.swap_remove("x/d/f")
          } else {
            disk.write_file("x/d/f", "TWO")
          }
        })

        // By the last of these moments, the file has been read for the build.
        if operation == 100 {
          expect desk().read_file("b/rootfs.partial/etc/conf") == "two!"
        }
      },
    )

    if first.exit_code != 0 {
      expect is_needed and first.exit_code == 1 and first.stderr.contains("changed during the pull")
      expect pull("v2", "b", "--reuse x") == counted(6, 4, 0, 7)
    }

    expect tree_at("b/rootfs") == v2_tree
  })
}

test "a tree is replaced on request, with all that was added to it" with scenarios {
  with_v1_pulled(() => {
    for path in ["a/notes", "a/rootfs/junk", "elsewhere/d/f"] { desk().write_file(path, "mine") }
    make_link("/here/elsewhere", "a/rootfs/out")
    elsewhere = details_at("elsewhere")
    refused = pull("v2", "a")
    expect refused.exit_code == 1 and refused.stderr.contains("--replace")

    expect pull("v2", "a", "--replace " + each("", "--reuse a")) == counted(6, 4, 7, 0)
    expect tree_at("a/rootfs") == v2_tree and names_in("a") == ["notes", "rootfs"]
    expect details_at("elsewhere") == elsewhere

    expect pull("v2", "a", "--replace") == counted(6, 0, 11, 0)
    expect pull("v1", "a", "--replace") == counted(7, 9, 7, 0)
    expect tree_at("a/rootfs") == v1_tree and names_in("a") == ["notes", "rootfs"]
  })
}

test "with nothing to replace, a pull is an ordinary one" with scenarios {
  with_v1_pulled(() => {
    expect pull("v2", "b", "--replace") == counted(6, 11, 0, 0)
    expect tree_at("b/rootfs") == v2_tree and names_in("b") == ["rootfs"]
    expect pull("v2", "a", "--replace --reuse b") == counted(6, 0, 11, 0)
  })
}

test "a link or a file named rootfs isn't replaced" with scenarios {
  with_v1_pulled(() => {
    desk().write_file("b/notes", "mine")
    if each(true, false) {
      make_link("/here/a/rootfs", "b/rootfs")
    } else {
      desk().write_file("b/rootfs", "mine")
    }

    before = details_at(".")
    refused = pull("v2", "b", "--replace")
    expect refused.exit_code == 1 and refused.stderr.contains("isn't a folder")
    expect details_at(".") == before
  })
}

test "a disk that can't swap keeps the old tree" with scenarios {
  with_v1_pulled(() => {
    before = details_at("a/rootfs")
    desk().edit_disk((edit disk) => disk.supports_swaps = false)
    refused = pull("v2", "a", "--replace")
    expect refused.exit_code == 1 and refused.stderr.contains("can't swap")
    expect details_at("a/rootfs") == before and tree_at("a/rootfs") == v1_tree
  })
}

test "a user who isn't root replaces a tree with parts that they can't read or write"
    with scenarios {
  with_server(() => {
    add("locked", [
      archive([
        folder(".", mode: each(0o755, 0o555)),
        folder("ro", mode: 0o555),
        file("ro/f", "open", mode: 0o444),
        file("shadow", "hidden", mode: 0),
      ]),
    ])
    desk().edit_disk((edit disk) => disk.user = 1000)
    expect pull("locked", "a", "--unprivileged") == counted(4, 10, 0, 0)
    expect pull("locked", "a", "--unprivileged --replace") == counted(4, 6, 4, 0)
    expect names_in("a") == ["rootfs"]
  })
}

test "a rootfs that can't be read is named, and isn't replaced" with scenarios {
  with_v1_pulled(() => {
    desk().run_function(() => file_details.chmod("a/rootfs", 0))
    refused = pull("v2", "a", "--replace")
    expect refused.exit_code == 1 and refused.stderr.contains("a/rootfs")
    expect names_in("a") == ["rootfs"]
  })
}

test "what's mounted in a replaced tree is left alone, and the pull says where it lies"
    with scenarios {
  with_v1_pulled(() => {
    desk().write_file("a/rootfs/data/f", "two!")
    desk().edit_disk((edit disk) => disk.mount("a/rootfs/data"))
    left = pull("v2", "a", "--replace")
    expect left.exit_code == 1 and left.stderr.contains("the new tree is in place")
    expect left.stderr.contains("a/rootfs.partial")

    again = pull("v2", "a", "--replace")
    expect again.exit_code == 1 and again.stderr.contains("a/rootfs.partial/data")
    expect tree_at("a/rootfs") == v2_tree and tree_at("a/rootfs.partial") == "data/ data/f=two!"
  })
}

test "whatever fails, rootfs is the old tree or the new, and the same command finishes"
    with scenarios {
  with_v1_pulled(() => {
    first = simulate(() => pull("v2", "a", "--replace"))
    if each(false, true) { desk().power_loss() }
    found = tree_at("a/rootfs")
    expect found == v2_tree or (found == v1_tree and first.exit_code != 0)

    expect pull("v2", "a", "--replace").exit_code == 0
    desk().power_loss()
    expect tree_at("a/rootfs") == v2_tree and names_in("a") == ["rootfs"]
  })
}

test "of two pulls that replace one tree at once, each finishes or is turned away" with scenarios {
  with_v1_pulled(() => {
    results =
      simulate(only: [], () => tasks.map(["v1", "v2"], image => pull(image, "a", "--replace")))
    expect results.all(result => result.exit_code == 0 or result.stderr.contains("another pull"))
    expect [v1_tree, v2_tree].find(tree_at("a/rootfs")) is some(at) and results[at].exit_code == 0
    expect names_in("a") == ["rootfs"]
  })
}

const docs_layer = archive([
  file("bin/tool", "program"),
  folder("usr", mode: 0o750, user: 7, modified: 1000),
  file("usr/doc/guide", "read me!"),
  file("usr/doc/en/faq", "why"),
  file("usr/docs", "index"),
  symlink("help", "usr/doc"),
])

const docs = "usr/doc/ usr/doc/en/ usr/doc/en/faq=why usr/doc/guide=read me! "
const whole_tree = "bin/ bin/tool=program etc/ etc/conf=on help@ usr/ {docs}usr/docs=index"
const lean_tree = "bin/ bin/tool=program etc/ etc/conf=on help@ usr/ usr/docs=index"

// The server has an app with documents. Any `more` entries make a third layer.
fn with_documented_app(more: [List<u8>], scene: fn()) {
  with_server(() => {
    var layers: List<List<u8>> = [docs_layer, archive([file("etc/conf", "on")])]
    if not more.is_empty() { layers.push(archive(more)) }
    add("app", layers)
    scene()
  })
}

test "an excluded folder isn't made, and its content isn't fetched" with scenarios {
  with_documented_app([], () => {
    // The server can't send these now, so a pull that asked for one would fail.
    for content in ["read me!", "why"] {
      damage(main_host(), "store/layers/{Digest.of(docs_layer)}", content, content.upper_ascii())
    }

    expect pull("app", "a", "--exclude " + each("usr/doc", "/usr/doc/", "./usr/doc"))
      == counted(8, 14, 0, 0)
    expect tree_at("a/rootfs") == lean_tree
  })
}

test "a folder keeps its attributes when all that it held is excluded" with scenarios {
  with_documented_app([], () => {
    expect pull("app", "a", "--exclude usr/doc --exclude usr/doc/en --exclude usr/docs")
      == counted(7, 9, 0, 0)
    expect names_in("a/rootfs/usr").is_empty()
    kept = details_at("a/rootfs")["usr"]
    expect (kept.mode, kept.user, kept.modified) == (0o750, 7, system.FileTime.from_seconds(1000))
  })
}

test "excluding a symbolic link leaves out just the link" with scenarios {
  with_documented_app([], () => {
    expect pull("app", "a", "--exclude " + each("help", "help/")) == counted(11, 25, 0, 0)
    expect tree_at("a/rootfs") == whole_tree.replace("help@ ", "")
  })
}

test "a name that matches nothing gives what a plain pull gives" with scenarios {
  with_documented_app([], () => {
    name = each("help/guide", "usr/do*", "missing", "doc", "usr/do", "USR", "usr/docs/x")
    expect pull("app", "a") == counted(12, 25, 0, 0)
    expect pull("app", "b", "--exclude '{name}'") == counted(12, 25, 0, 0)
    expect tree_at("a/rootfs") == whole_tree and tree_at("b/rootfs") == whole_tree
  })
}

test "what's excluded isn't copied from a held layer" with scenarios {
  with_documented_app([], () => {
    held = "held/{Digest.of(docs_layer)}"
    desk().write_file(held, docs_layer)
    expect pull("app", "a", "--held held --exclude usr/doc") == counted(8, 2, 12, 0)
    expect tree_at("a/rootfs") == lean_tree

    desk().edit_disk((edit disk) => disk.denied = [held])
    expect pull("app", "b", "--held held --exclude usr --exclude bin") == counted(4, 2, 0, 0)
  })
}

test "an excluded device doesn't need --skip-unsupported" with scenarios {
  with_documented_app([device("dev/null")], () => {
    expect pull("app", "a", each("", "--exclude usr/doc")).exit_code == 1
    expect pull("app", "b", "--exclude dev/null") == counted(13, 25, 0, 0)
    expect names_in("b/rootfs/dev").is_empty()
  })
}

test "a hard link or a copy outside an excluded folder still has its content" with scenarios {
  more = [hard_link("x", "usr/doc/guide"), hard_link("y", "x"), file("z", "why")]
  with_documented_app(more, () => {
    expect pull("app", "a", "--exclude usr/doc") == counted(11, 25, 0, 0)
    expect tree_at("a/rootfs") == "{lean_tree} x=read me! y=read me! z=why"
    expect details_at("a/rootfs")["x"].links == 2
  })
}

test "a replaced tree loses what's excluded, and the next pull brings it back" with scenarios {
  with_documented_app([], () => {
    expect pull("app", "a") == counted(12, 25, 0, 0)
    expect pull("app", "a", "--replace --exclude usr/doc") == counted(8, 0, 14, 0)
    expect tree_at("a/rootfs") == lean_tree and names_in("a") == ["rootfs"]
    expect pull("app", "a", "--replace") == counted(12, 11, 14, 0)
    expect tree_at("a/rootfs") == whole_tree
  })
}

test "an old tree's excluded folder still supplies a file that's kept" with scenarios {
  with_documented_app([], () => {
    expect pull("app", "a") == counted(12, 25, 0, 0)
    add("next", [docs_layer, archive([file("z", "why")])])
    (into, option) = each(("a", "--replace"), ("b", "--reuse a/rootfs"))
    expect pull("next", into, "{option} --exclude usr/doc") == counted(7, 0, 15, 0)
  })
}

test "a bad name to exclude is a bad argument, and changes nothing" with scenarios {
  with_documented_app([], () => {
    expect pull("app", "b") == counted(12, 25, 0, 0)
    before = details_at(".")
    name = each("", "/", ".", "usr/../bin")
    refused = pull("app", each("b", "new"), "--replace --exclude '{name}' --exclude etc")
    expect refused.exit_code == 2 and refused.stderr.contains("--exclude")
    expect details_at(".") == before and tree_at("b/rootfs") == whole_tree
  })
}

test "a resumed pull drops what an unfinished one had of a name that's now excluded"
    with scenarios {
  with_documented_app([], () => {
    desk().write_file("a/spool", spool_of(["why", "on"]))
    desk().write_file("a/rootfs.partial/usr/doc/en/faq", "why")
    expect pull("app", "a", "--exclude usr/doc") == counted(8, 12, 0, 2)
    expect tree_at("a/rootfs") == lean_tree and names_in("a") == ["rootfs"]
  })
}

test "whatever fails, the next pull goes by its own list of excluded names" with scenarios {
  with_documented_app([], () => {
    (first, second) = each(("", "--exclude usr/doc"), ("--exclude usr/doc", ""))
    _ = simulate(() => pull("app", "a", first))
    expect pull("app", "a", "--replace {second}").exit_code == 0
    expect tree_at("a/rootfs") == if second.is_empty() { whole_tree } else { lean_tree }
  })
}
