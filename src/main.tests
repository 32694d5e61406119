// These tests run the real main on a simulated network, disk and clock.
import file_details
import io
import json
import net
import sim
import unix
import server/scenarios {
  CommandResult, checkpoint, host, main_host, run_command, send_sigterm, write_bytes, write_file,
}
import ./archives { archive, device, file, folder, hard_link, long_name, long_target, symlink }
import ./digest { Digest }
import ./piece { Piece }
import ./protocol { FetchRequest, PlanRequest, Reply, Request }

fn with_server(scene: fn()) {
  scenarios.run(main, settings: ["serve", "--store", "store", "--listen", "0.0.0.0:8090"], scene)
}

// Sends a line on the named connection, which stays open, and returns the answer.
fn ask(connection: Str, line: Str) -> Text {
  write_bytes(connection, "{line}\n", 5s).bytes().utf8_lossy()
}

fn refusal(name: Str) -> Text { "\{\"refused\":\"{name}\"}\n" }

fn layers_line(layers: [List<u8>]) -> Text {
  Reply.layers(layers.map(bytes => Digest.of(bytes))).line()
}

// Puts the layers on the server's disk, and returns the command that adds them.
fn add_command(name: Str, layers: [List<u8>]) -> Text {
  for bytes in layers { write_file("{Digest.of(bytes)}.tar", bytes) }
  "add --store store {name} " + layers.map(bytes => "{Digest.of(bytes)}.tar").join(" ")
}

fn add(name: Str, layers: [List<u8>]) {
  added = run_command(add_command(name, layers))
  expect added.exit_code == 0
  expect added.stdout == layers.map(bytes => "{Digest.of(bytes)}\n").join("")
}

const base = archive([file("etc/key", "SECRET"), file("bin/tool", "TOOL"), file("etc/motd", "OLD")])

const update = archive([
  file("etc/.wh.key"),
  hard_link("bin/alias", "bin/tool"),
  file("bin/.wh.tool"),
  file("etc/motd", "HELLO"),
  file("etc/issue", "HELLO"),
])

// The tree that `base` and `update` give.
const app_tree = "bin/ bin/alias=TOOL etc/ etc/issue=HELLO etc/motd=HELLO"

const plan_of_app = `{"plan":{"image":"app"}}`

test "a host is told an image's layers" with scenarios {
  with_server(() => {
    add("app", [base])
    expect ask("host", plan_of_app).starts_with(layers_line([base]))

    // A shutdown doesn't wait for the host, which is still connected.
    since = checkpoint()
    send_sigterm()
    expect since.exit_codes() == [0] and checkpoint().at - since.at < 1000
  })
}

test "an unknown image isn't confused with a damaged one" with scenarios {
  with_server(() => {
    expect ask("first", plan_of_app) == refusal("unknown_image")
    write_file("store/images/app", "garbage")
    expect ask("second", plan_of_app) == refusal("store_fault")
  })
}

test "a bad request is refused, and ends the connection" with scenarios {
  with_server(() => {
    lines: List<Text> = [
      "hello",
      `{"plan":{"image":"../app"}}`,
      `{"plan":{"image":"app","holds":[]}}`,
      " ".repeat(protocol.max_request_size) + plan_of_app,
    ]
    for index, line in lines {
      reply = write_bytes("host-{index}", "{line}\n{plan_of_app}\n", 5s)
      expect reply.bytes() == refusal("bad_request") and reply.is_closed()
    }
  })
}

test "a request may have 1 MiB and no more" with scenarios {
  with_server(() => {
    add("app", [base])
    largest = plan_of_app.pad_start(1 << 20)
    expect ask("first", largest).starts_with(layers_line([base]))
    expect ask("second", " {largest}") == refusal("bad_request")
  })
}

test "an image that can't be applied doesn't replace the one that has its name" with scenarios {
  with_server(() => {
    add("app", [base])
    refused = run_command(add_command("app", [update]))
    expect refused.exit_code == 1
      and refused.stderr.contains("hard link to something that isn't there")
    expect run_command(add_command("app", [base[..1024]])).exit_code == 1
    expect ask("host", plan_of_app).starts_with(layers_line([base]))
  })
}

test "images that are added at the same time keep their own layers" with scenarios {
  with_server(() => {
    layers = [base, archive([file("other", "OTHER")])]
    commands = [add_command("a", [layers[0]]), add_command("b", [layers[1]])]
    results = simulate(only: [], () => tasks.map(commands, command => run_command(command)))
    expect results.all(result => result.exit_code == 0)
    for bytes in layers {
      expect scenarios.read_file_bytes("store/layers/{Digest.of(bytes)}") == bytes
    }
  })
}

fn plan(image: Str, held: [List<u8>]) -> List<Reply> {
  request = Request.plan(PlanRequest { image, held: held.map(bytes => Digest.of(bytes)) })
  ask("planner", json.encode(request)).lines().map(line => json.decode<Reply>(line))
}

fn remote_pieces(replies: [Reply]) -> List<Piece> {
  replies.filter_map(reply => if reply is :remote(lacking) { lacking } else { none })
}

test "a plan has the surviving names, and each surviving piece once" with scenarios {
  with_server(() => {
    add("app", [base, update])
    replies = plan("app", [])
    expect remote_pieces(replies) == [Piece.of("TOOL"), Piece.of("HELLO")]
    expect replies.flat_map(reply => if reply is :make(survivor) { survivor.names } else { [] })
      == [".", "./bin", "./bin/alias", "./etc", "./etc/issue", "./etc/motd"]
  })
}

test "a plan copies from held layers, even those of another image" with scenarios {
  with_server(() => {
    other = archive([file("greeting", "HELLO")])
    add("app", [base, update])
    expect remote_pieces(plan("app", [base, other])) == [Piece.of("HELLO")]

    add("other", [other])
    replies = plan("app", [base, other])
    expect remote_pieces(replies).is_empty()
    expect replies[2] is :local(local)
      and local.piece == Piece.of("HELLO")
      and local.from.layer == Digest.of(other)
      and local.from.offset == 512
  })
}

fn damage(machine: scenarios.TestHost, path: Str, from: Str, to: Str) {
  saved = machine.read_file_bytes(path) else panic("there's no such file")
  expect saved.contains(from)
  machine.write_file(path, saved.replace(from, to))
}

test "a damaged index gives no plan, until the image is added again" with scenarios {
  with_server(() => {
    add("app", [base])
    damage(main_host(), "store/index/{Digest.of(base)}.changes", "motd", "mode")
    expect ask("host", plan_of_app) == refusal("store_fault")

    add("app", [base])
    expect plan("app", []).last() is some(:end(_))
  })
}

test "an image is loaded once, for all of the hosts that ask for it" with scenarios {
  with_server(() => {
    add("app", [base])
    first = ask("first", plan_of_app)
    write_file("store/index/{Digest.of(base)}.changes", "not read again")
    expect ask("second", plan_of_app) == first
  })
}

// Asks for as many other images as the cache holds.
fn fill_cache() {
  layers = [archive([file("zero")]), archive([file("one")])]
  add("other", layers)
  for number in 0..256 {
    ids = number.to_radix(2, 8).bytes.map(bit => "\"{Digest.of(layers[bit - '0'])}\"")
    write_file("store/images/other", "\{\"layers\":[{ids.join(",")}]}")
    expect plan("other", []).last() is some(:end(_))
  }
}

// Whether the server can answer for an image of one layer without loading it.
fn is_in_memory(image: Str, layer: [u8]) -> Bool {
  write_file("store/index/{Digest.of(layer)}.changes", "can't be loaded")
  fetch("prober", image, ["never stored"]) == refusal("not_surviving")
}

// Its plan is too large for a connection's buffers.
const bulky = archive([long_name("a/".repeat(600) + "b"), file("cut", "A")])

// Sends a request, and doesn't read the answer until `scene` has ended.
fn with_slow_host(request: Request, scene: fn()) {
  tasks.cancel_when(
    () => {
      _ = tasks.sleep(1s)
      scene()
    },
    () => host("slow").run_function(() => {
      socket = net.connect("server", 8090)
      expect Net.write(socket, request.line()) is :sent
      _ = tasks.sleep(50s)
    }),
  )
}

test "an image stays in memory just until its last host has gone, whatever they asked for"
    with scenarios {
  requests: List<Request> = [
    :plan(PlanRequest { image: "app" }),
    :fetch(FetchRequest { image: "alias", pieces: List.filled(5000, Piece.of("A")) }),
  ]

  with_server(() => {
    for name in ["app", "alias"] { add(name, [bulky]) }
    with_slow_host(each(requests), () => {
      with_slow_host(each(requests), () => {})
      fill_cache()
      expect is_in_memory("app", bulky) and is_in_memory("alias", bulky)
    })

    fill_cache()
    expect not is_in_memory("app", bulky)
  })
}

fn fetch(connection: Str, image: Str, contents: [Str]) -> Text {
  request = Request.fetch(FetchRequest { image, pieces: contents.map(text => Piece.of(text)) })
  ask(connection, json.encode(request))
}

fn piece_reply(content: Str) -> Text { Reply.piece(Piece.of(content)).line() + content }

test "surviving pieces are sent, and deleted or replaced ones are refused" with scenarios {
  with_server(() => {
    add("app", [base, update])
    expect fetch("host", "app", ["HELLO", "TOOL"]) == piece_reply("HELLO") + piece_reply("TOOL")
    expect fetch("host", "app", [each("SECRET", "OLD", "never stored")]) == refusal("not_surviving")
  })
}

test "a piece is refused as soon as its image deletes it, even on an open connection"
    with scenarios {
  with_server(() => {
    add("app", [base])
    expect fetch("host", "app", ["SECRET"]) == piece_reply("SECRET")
    add("app", [base, update])
    expect fetch("host", "app", ["SECRET"]) == refusal("not_surviving")
  })
}

test "a piece that was damaged in the store isn't sent" with scenarios {
  with_server(() => {
    add("app", [base, update])
    damage(main_host(), "store/layers/{Digest.of(base)}", "TOOL", "FOOL")
    expect fetch("host", "app", ["TOOL"]) == refusal("store_fault")
  })
}

// Returns a spool that has these pieces.
fn spool_of(contents: [Str]) -> List<u8> {
  contents.flat_map(content => concat([u32(content.size).be_bytes(), content]))
}

// The host that pulls, unless a test names another.
fn desk() -> scenarios.TestHost { host("desk") }

fn pull_command(image: Str, into: Str, options: Str = "") -> Text {
  "pull {image} --server server:8090 --into {into} {options}"
}

fn pull(image: Str, into: Str, options: Str = "", machine: Str = "desk") -> CommandResult {
  host(machine).run_command(pull_command(image, into, options))
}

// What a pull that succeeds prints.
fn counted(names: Int, fetched: Int, copied: Int, resumed: Int) -> CommandResult {
  CommandResult {
    stdout: "{names} names: {fetched} bytes fetched, {copied} copied, {resumed} resumed\n",
  }
}

// Puts a layer in a held folder, with other content if it's to be damaged.
fn hold(held: Str, layer: [u8], content: [u8]? = none) {
  desk().write_file("{held}/{Digest.of(layer)}", content else layer)
}

// Lists a file as name=content, a folder as name/ and anything else as name@.
fn tree_at(path: Path, machine: Str = "desk") -> Text {
  host(machine).run_function(() => {
    top = io.Folder.open_to_read(path)
    lines = top.walk(_ => true).map(entry => match entry.stat.kind {
      :file => "{entry.name}={top.read_text(entry.name)}"
      :folder => "{entry.name}/"
      else => "{entry.name}@"
    })

    lines.join(" ")
  })
}

fn has_rootfs(into: Path) -> Bool { desk().run_function(() => io.exists("{into}/rootfs")) }

test "a pull builds the tree, and never replaces a finished one" with scenarios {
  with_server(() => {
    expect pull("app", "a").stderr == "error: the server has no image of that name\n"
    add("app", [base, update])
    expect pull("app", "a") == counted(6, 9, 0, 0)
    expect desk().read_file_bytes("a/spool") is none

    add("app", [base])
    expect pull("app", "a") == CommandResult {
      exit_code: 1,
      stderr: "error: the folder already has a rootfs (see --replace)\n",
    }

    expect tree_at("a/rootfs") == app_tree
  })
}

test "a pull copies from a held layer, and fetches what's damaged there" with scenarios {
  with_server(() => {
    add("app", [base, update])
    hold("sound", base)
    hold("damaged", base, content: base.replace("TOOL", "FOOL"))

    expect pull("app", "a", "--held sound") == counted(6, 5, 4, 0)
    expect pull("app", "b", "--held damaged") == counted(6, 9, 0, 0)
    expect tree_at("a/rootfs") == app_tree and tree_at("b/rootfs") == app_tree
  })
}

const lib = symlink("lib", "usr")
const linked_entries: List<List<u8>> = [file("usr/key", "secret"), file("usr/tool", "tool"), lib]
const linked = archive(linked_entries)

test "a file that's deleted through a link which is listed again isn't sent" with scenarios {
  with_server(() => {
    add("app", [linked, archive([lib, file("lib/.wh.key")])])
    expect pull("app", "a") == counted(4, 4, 0, 0)
    expect tree_at("a/rootfs") == "lib@ usr/ usr/tool=tool"
    expect fetch("host", "app", ["secret"]) == refusal("not_surviving")
  })
}

test "emptying a link empties its folder of the lower layers' files" with scenarios {
  with_server(() => {
    entries = [lib, file("lib/new", "new"), file("lib/.wh..wh..opq")]
    add("app", [linked, archive(entries[each(0, 1)..])])
    expect pull("app", "a") == counted(4, 3, 0, 0)
    expect tree_at("a/rootfs") == "lib@ usr/ usr/new=new"
    expect fetch("host", "app", ["secret"]) == refusal("not_surviving")
  })
}

test "a folder that replaces a link is emptied, and the link's target isn't" with scenarios {
  with_server(() => {
    add("app", [linked, archive([folder("lib"), file("lib/.wh..wh..opq"), file("lib/new", "new")])])
    expect pull("app", "a") == counted(6, 13, 0, 0)
    expect tree_at("a/rootfs") == "lib/ lib/new=new usr/ usr/key=secret usr/tool=tool"
  })
}

test "no whiteout follows a link that its layer gave another target" with scenarios {
  with_server(() => {
    add("app", [
      archive(linked_entries + [file("opt/key", "other")]),
      archive([symlink("lib", "opt"), file("lib/.wh.key"), file("lib/.wh..wh..opq")]),
    ])
    expect pull("app", "a") == counted(7, 15, 0, 0)
    expect tree_at("a/rootfs") == "lib@ opt/ opt/key=other usr/ usr/key=secret usr/tool=tool"
  })
}

test "a whiteout spares a link that its layer only listed again" with scenarios {
  with_server(() => {
    add("app", [linked, archive([lib, file(".wh.lib")])])
    expect pull("app", "a") == counted(5, 10, 0, 0)
    expect tree_at("a/rootfs") == "lib@ usr/ usr/key=secret usr/tool=tool"
  })
}

fn long_file(name: [u8]) -> List<u8> { long_name(name) + file("cut") }

test "an image with over 255 bytes in a part of a name doesn't replace a good one" with scenarios {
  with_server(() => {
    add("app", [linked])
    name = each("a".repeat(256), "é".repeat(128), "b/".repeat(1000) + "a".repeat(256))
    refused = run_command(add_command("app", [archive([long_file(name)])]))
    expect refused.exit_code == 1 and refused.stderr.contains(name)
    expect pull("app", "a") == counted(5, 10, 0, 0)
    expect tree_at("a/rootfs") == "lib@ usr/ usr/key=secret usr/tool=tool"
  })
}

test "a name of 255 bytes that aren't UTF-8 is added and pulled" with scenarios {
  with_server(() => {
    name = List.filled(255, u8(0xff))
    add("app", [archive([long_file(name)])])
    expect pull("app", "a") == counted(2, 0, 0, 0)
    expect tree_at("a/rootfs") == "{system.decode_file_name(name)}="
  })
}

test "a name that's too long does no harm if a higher layer deletes it" with scenarios {
  with_server(() => {
    name = "a".repeat(256)
    add("app", [archive([long_file(name)]), archive([long_file(".wh.{name}")])])
    expect pull("app", "a") == counted(1, 0, 0, 0)
    expect tree_at("a/rootfs") == ""
  })
}

// The ways in which a part gets into a name. Each puts it in the folder `d`.
type Way = file | folder | symlink | hard_link | implied_folder | links_target

fn entries_with(part: [u8], way: Way) -> List<u8> {
  name = concat(["d/", part])
  match way {
    :file => long_file(name)
    :folder => long_name(name) + folder("cut")
    :symlink => long_name(name) + symlink("cut", "a")
    :hard_link => file("a") + long_name(name) + hard_link("cut", "a")
    :implied_folder => long_file(concat([name, "/a"]))
    :links_target => long_target(name) + symlink("link", "cut") + file("link/a")
  }
}

type Spelling = letters | two_byte_letters | not_utf8 | like_an_escape

fn part_of(size: Size, spelling: Spelling) -> List<u8> {
  unit: List<u8> = match spelling {
    :letters => ['a']
    :two_byte_letters => copy "é".bytes
    :not_utf8 => [0xff]
    :like_an_escape => copy "\u{10feff}".bytes
  }

  List.filled_by(size, at => unit[at % unit.size])
}

test "whatever its names, an image is either pulled or refused, and a refused one changes nothing" (
  way: Way,
  spelling: Spelling,
  is_long: Bool,
  is_deleted: Bool,
) with scenarios {
  with_server(() => {
    add("app", [linked])
    var layers: List<List<u8>> = [
      archive([entries_with(part_of(if is_long { 256 } else { 255 }, spelling), way)]),
    ]
    if is_deleted { layers.push(archive([file(".wh.d")])) }

    is_refused = is_long and not is_deleted
    expect run_command(add_command("app", layers)).exit_code == if is_refused { 1 } else { 0 }
    expect ask("host", plan_of_app)
      .starts_with(layers_line(if is_refused { [linked] } else { layers }))
    expect pull("app", "a").exit_code == 0
  })
}

// Starts a pull from a server that the test plays, and answers its request for a plan.
fn start_pull_with_plan(plan_text: Str) -> scenarios.HostProcess {
  scenarios.listen_at("plan", 9000)
  process = desk().start_command("pull app --server server:9000 --into a")
  _ = write_bytes("plan", "", 5s)
  scenarios.listen_at("fetch", 9000)
  _ = write_bytes("plan", plan_text, 5s)
  process
}

test "a pull that's cut off or sent a damaged piece resumes with just the rest" with scenarios {
  with_server(() => {
    add("app", [base, update])
    process = start_pull_with_plan(ask("host", plan_of_app))
    second = Reply.piece(Piece.of("HELLO")).line() + each("", "HEL", "JELLO")
    _ = write_bytes("fetch", piece_reply("TOOL") + second, 5s)
    scenarios.close("fetch")
    expect process.wait_for_exit(5s) == 1
    expect process.stderr().contains("pull again to resume") and not has_rootfs("a")

    expect pull("app", "a") == counted(6, 5, 0, 4)
    expect tree_at("a/rootfs") == app_tree
  })
}

test "a plan that was damaged on its way isn't followed" with scenarios {
  with_server(() => {
    add("app", [base, update])
    process = start_pull_with_plan(ask("host", plan_of_app).replace("motd", "mode"))
    expect process.wait_for_exit(5s) == 1
    expect process.stderr().contains("answer was damaged") and not has_rootfs("a")
  })
}

test "whatever fails, the tree is whole or absent, and another pull finishes it" with scenarios {
  with_server(() => {
    read_only = archive([folder("bin", mode: 0o555), folder(".", mode: 0o555)])
    add("app", [base, update, read_only])
    first = simulate(() => pull("app", "a"))
    if first.exit_code == 0 { expect has_rootfs("a") }
    if not has_rootfs("a") {
      expect pull("app", "a").exit_code == 0
      desk().power_loss()
    }

    expect tree_at("a/rootfs") == app_tree
  })
}

test "whatever fails during an add, hosts get the old image or the new one" with scenarios {
  with_server(() => {
    add("app", [base])
    command = add_command("app", [base, update])
    added = simulate(() => run_command(command))

    expect pull("app", "a").exit_code == 0
    if added.exit_code != 0 and ask("host", plan_of_app).starts_with(layers_line([base])) {
      expect desk().read_file("a/rootfs/etc/motd") == "OLD"
    } else {
      expect tree_at("a/rootfs") == app_tree
    }
  })
}

test "hosts pull at the same time, and only one of two pulls gets a folder" with scenarios {
  with_server(() => {
    add("app", [base, update])
    machines = ["desk", "desk", "laptop"]
    results =
      simulate(only: [], () => tasks.map(machines, machine => pull("app", "a", machine: machine)))
    expect results[..2].map(result => result.exit_code).sorted() == [0, 1]
    expect results[2] == counted(6, 9, 0, 0)
    for machine in machines { expect tree_at("a/rootfs", machine) == app_tree }
  })
}

// Lets a pull get its plan, and replaces the image before the pull can fetch anything.
fn pull_across_replacement(layers: [List<u8>]) -> scenarios.HostProcess {
  desk().write_file("a/spool", "")
  expect desk().edit_disk((edit disk) => disk.stall("a/spool"))
  process = desk().start_command(pull_command("app", "a"))
  expect process.wait_for_exit(2s) is none

  add("app", layers)
  _ = desk().edit_disk((edit disk) => disk.stall(none))
  process
}

test "a pull delivers the old tree if its image is replaced by one that has its pieces"
    with scenarios {
  with_server(() => {
    add("app", [base, update])
    process = pull_across_replacement([archive([file("a", "TOOL"), file("b", "HELLO")])])
    expect process.wait_for_exit(5s) == 0
    expect tree_at("a/rootfs") == app_tree
  })
}

test "a pull fails if its image loses a piece, and the next reuses what it fetched" with scenarios {
  with_server(() => {
    add("app", [base])
    process = pull_across_replacement([base, update])
    expect process.wait_for_exit(5s) == 1
    expect process.stderr().contains("changed since the plan") and not has_rootfs("a")
    expect desk().read_file_bytes("a/spool") == spool_of(["TOOL"])

    expect pull("app", "a") == counted(6, 5, 0, 4)
    expect tree_at("a/rootfs") == app_tree
  })
}

test "a held layer that can't be read fails the pull, before anything is fetched" with scenarios {
  with_server(() => {
    add("app", [base, update])
    held = "held/{Digest.of(base)}"
    desk().write_file(held, base)
    unreadable = each(held, "held")
    desk().edit_disk((edit disk) => disk.denied = [unreadable])
    refused = pull("app", "a", "--held held")
    expect refused.exit_code == 1 and refused.stderr.contains(unreadable)
    expect (desk().read_file("a/spool") else "") == "" and not has_rootfs("a")

    desk().edit_disk((edit disk) => disk.denied = [])
    expect pull("app", "a", "--held held") == counted(6, 5, 4, 0)
  })
}

test "what's missing from a held layer that was cut short is fetched" with scenarios {
  with_server(() => {
    add("app", [base, update])
    start = base.find_bytes("TOOL") else panic("the base has the tool")
    hold("held", base, content: base[..each(0, start + 3)])
    expect pull("app", "a", "--held held") == counted(6, 9, 0, 0)
    expect tree_at("a/rootfs") == app_tree
  })
}

test "a piece that's damaged on the host after it was gathered isn't built in" with scenarios {
  with_server(() => {
    add("app", [base, update])
    hold("held", base)
    desk().write_file("a/rootfs.partial/stale", "")
    expect desk().edit_disk((edit disk) => disk.stall("a/rootfs.partial"))
    process = desk().start_command(pull_command("app", "a", "--held held"))
    expect process.wait_for_exit(2s) is none

    is_held = each(true, false)
    if is_held {
      damage(desk(), "held/{Digest.of(base)}", "TOOL", "FOOL")
    } else {
      damage(desk(), "a/spool", "HELLO", "JELLO")
    }

    _ = desk().edit_disk((edit disk) => disk.stall(none))
    expect process.wait_for_exit(5s) == 1
    expect process.stderr().contains("changed during the pull") and not has_rootfs("a")

    expect pull("app", "a", "--held held")
      == if is_held { counted(6, 4, 0, 5) } else { counted(6, 5, 4, 0) }
    expect tree_at("a/rootfs") == app_tree
  })
}

test "adding an image again repairs each of its files in the store" with scenarios {
  with_server(() => {
    add("app", [base, update])
    id = Digest.of(base)
    write_file(
      "store/" + each("images/app", "layers/{id}", "index/{id}.changes", "index/{id}.offsets"),
      "",
    )
    expect pull("app", "a").stderr == "error: the server can't read its copy of the image\n"

    add("app", [base, update])
    expect pull("app", "a") == counted(6, 9, 0, 0)
    expect tree_at("a/rootfs") == app_tree
  })
}

const first_layer = archive([
  file("bin/tool", "program"),
  hard_link("bin/alias", "bin/tool"),
  file("etc/conf", "one"),
  file("etc/key", "secret"),
])

const second_layer = archive([file("etc/conf", "two!"), file("etc/.wh.key")])
const v1_tree = "bin/ bin/alias=program bin/tool=program etc/ etc/conf=one etc/key=secret"
const v2_tree = "bin/ bin/alias=program bin/tool=program etc/ etc/conf=two!"

// The server has v1 and v2, and the host has pulled v1 into the folder `a`.
fn with_v1_pulled(scene: fn()) {
  with_server(() => {
    add("v1", [first_layer])
    add("v2", [first_layer, second_layer])
    expect pull("v1", "a") == counted(7, 16, 0, 0)
    scene()
  })
}

// All that `stat` says of each name below the folder, but for its time of access.
fn details_at(path: Path) -> Map<Text, unix.Metadata> {
  desk().run_function(() => Map.of(io.walk(path, _ => true), entry => {
    about = file_details.metadata(entry.path, follow: false) else panic("it was listed")
    (entry.name, unix.Metadata { ..about, accessed: about.modified })
  }))
}

fn names_in(path: Path) -> List<Text> { desk().run_function(() => io.list_names(path)) }

fn make_link(target: Path, at: Path) {
  desk().run_function(() => file_details.make_symlink(target, at))
}

test "a pull copies from a reused tree, which it neither changes nor shares" with scenarios {
  with_v1_pulled(() => {
    make_link("/here/a/rootfs", "current")
    before = details_at("a")
    expect pull("v2", "b", "--reuse " + each("a/rootfs", "a", "current", "a --reuse a"))
      == counted(6, 4, 7, 0)
    expect tree_at("b/rootfs") == v2_tree and tree_at("a/rootfs") == v1_tree
    expect details_at("a") == before
    expect before["rootfs/bin/tool"].links == 2 and details_at("b")["rootfs/bin/tool"].links == 2
  })
}

test "a reused file that was edited gives nothing, though it has its old size and time"
    with scenarios {
  with_v1_pulled(() => {
    before = details_at("a")["rootfs/bin/tool"]
    desk().run_function(() => {
      io.open_to_write("a/rootfs/bin/tool").write_at(0, "PROGRAM")
      file_details.set_times("a/rootfs/bin/tool", before.modified, before.accessed)
    })

    expect pull("v2", "b", "--reuse a/rootfs") == counted(6, 11, 0, 0)
    expect tree_at("b/rootfs") == v2_tree
    expect tree_at("a/rootfs") == v1_tree.replace("program", "PROGRAM")
  })
}

test "a file's pieces are gathered from several reused folders" with scenarios {
  with_server(() => {
    (a, b, c) = ("a".repeat(262_144), "b".repeat(262_144), "c".repeat(262_144))
    add("large", [archive([file("f", "{a}{b}{c}end")])])
    desk().write_file("x/p", b + a)
    desk().write_file("y/deep/q", a + "end")
    desk().write_file("y/r", "z" + c)
    expect pull("large", "b", "--reuse x --reuse y") == counted(2, 262_144, 524_291, 0)
    expect desk().read_file("b/rootfs/f") == "{a}{b}{c}end"
  })
}

test "a reused folder's links and pipes give nothing, and a held layer adds to it" with scenarios {
  with_v1_pulled(() => {
    desk().write_file("x/mine", "two!")
    desk().run_function(() => file_details.make_pipe("x/pipe", 0o600))
    make_link("/here/a/rootfs", "x/tree")
    make_link("/here/a/rootfs/bin/tool", "x/tool")
    make_link("/here/x", "x/itself")
    expect pull("v2", "b", "--reuse x") == counted(6, 7, 4, 0)

    hold("held", first_layer)
    expect pull("v2", "c", "--reuse x --held held") == counted(6, 0, 11, 0)
    expect tree_at("b/rootfs") == v2_tree and tree_at("c/rootfs") == v2_tree
  })
}

test "a piece that's damaged in a held layer is copied from a reused file" with scenarios {
  with_v1_pulled(() => {
    hold("held", first_layer, content: first_layer.replace("program", "PROGRAM"))
    expect pull("v2", "b", "--reuse a --held held") == counted(6, 4, 7, 0)
    expect tree_at("b/rootfs") == v2_tree
  })
}

test "a reused folder that can't be read is named, and nothing is fetched" with scenarios {
  with_v1_pulled(() => {
    unreadable = each("missing", "a/rootfs/etc/conf", "fresh")
    refused = pull("v2", "fresh", "--reuse a --reuse {unreadable}")
    expect refused.exit_code == 1 and refused.stderr.contains(unreadable)
    expect names_in(".") == ["a"]
  })
}

test "a reused folder may hold the pull's own, whose unfinished tree isn't searched"
    with scenarios {
  with_v1_pulled(() => {
    desk().write_file("trees/2/rootfs.partial/conf", "two!")
    desk().write_file("trees/2/rootfs.partial/etc/conf", "two!")
    desk().run_function(() => io.rename("a", "trees/1"))
    more = each("", "--reuse trees/2/rootfs.partial", "--reuse trees/2/rootfs.partial/etc")
    expect pull("v2", "trees/2", "--reuse trees {more}") == counted(6, 4, 7, 0)
    expect names_in("trees/2") == ["rootfs"] and tree_at("trees/2/rootfs") == v2_tree
  })
}

test "a pull's own spool isn't searched, and its pieces count as resumed even if reused"
    with scenarios {
  with_v1_pulled(() => {
    record = spool_of(["one"])
    add("odd", [archive([file("p", record), file("q", "one"), file("r", "other")])])
    desk().write_file("b/spool", record)
    desk().write_file(each("c/spool", "c/rootfs.partial/r"), "other")
    expect pull("odd", "b", "--reuse .") == counted(4, 7, 5, 3)
  })
}

test "a reused file that changes at any moment only fails a pull that it was to supply"
    with scenarios {
  with_v1_pulled(() => {
    is_needed = each(true, false)
    desk().write_file("x/d/f", if is_needed { "two!" } else { "else" })
    is_removed = each(true, false)
    operation = each(1..=100)
    (first, _) = sim.pause_at_file_operation(
      operation,
      1m,
      () => pull("v2", "b", "--reuse x"),
      _ => {
        desk().edit_disk((edit disk) => {
          if is_removed {
            _ = disk.files.swap_remove("x/d/f")
          } else {
            disk.write_file("x/d/f", "TWO")
          }
        })

        // By the last of these moments, the file has been read for the build.
        if operation == 100 {
          expect desk().read_file("b/rootfs.partial/etc/conf") == "two!"
        }
      },
    )

    if first.exit_code != 0 {
      expect is_needed and first.exit_code == 1 and first.stderr.contains("changed during the pull")
      expect pull("v2", "b", "--reuse x") == counted(6, 4, 0, 7)
    }

    expect tree_at("b/rootfs") == v2_tree
  })
}

test "a tree is replaced on request, with all that was added to it" with scenarios {
  with_v1_pulled(() => {
    for path in ["a/notes", "a/rootfs/junk", "elsewhere/d/f"] { desk().write_file(path, "mine") }
    make_link("/here/elsewhere", "a/rootfs/out")
    elsewhere = details_at("elsewhere")
    refused = pull("v2", "a")
    expect refused.exit_code == 1 and refused.stderr.contains("--replace")

    expect pull("v2", "a", "--replace " + each("", "--reuse a")) == counted(6, 4, 7, 0)
    expect tree_at("a/rootfs") == v2_tree and names_in("a") == ["notes", "rootfs"]
    expect details_at("elsewhere") == elsewhere

    expect pull("v2", "a", "--replace") == counted(6, 0, 11, 0)
    expect pull("v1", "a", "--replace") == counted(7, 9, 7, 0)
    expect tree_at("a/rootfs") == v1_tree and names_in("a") == ["notes", "rootfs"]
  })
}

test "with nothing to replace, a pull is an ordinary one" with scenarios {
  with_v1_pulled(() => {
    expect pull("v2", "b", "--replace") == counted(6, 11, 0, 0)
    expect tree_at("b/rootfs") == v2_tree and names_in("b") == ["rootfs"]
    expect pull("v2", "a", "--replace --reuse b") == counted(6, 0, 11, 0)
  })
}

test "a link or a file named rootfs isn't replaced" with scenarios {
  with_v1_pulled(() => {
    desk().write_file("b/notes", "mine")
    if each(true, false) {
      make_link("/here/a/rootfs", "b/rootfs")
    } else {
      desk().write_file("b/rootfs", "mine")
    }

    before = details_at(".")
    refused = pull("v2", "b", "--replace")
    expect refused.exit_code == 1 and refused.stderr.contains("isn't a folder")
    expect details_at(".") == before
  })
}

test "a disk that can't swap keeps the old tree" with scenarios {
  with_v1_pulled(() => {
    before = details_at("a/rootfs")
    desk().edit_disk((edit disk) => disk.supports_swaps = false)
    refused = pull("v2", "a", "--replace")
    expect refused.exit_code == 1 and refused.stderr.contains("can't swap")
    expect details_at("a/rootfs") == before and tree_at("a/rootfs") == v1_tree
  })
}

test "a user who isn't root replaces a tree with parts that they can't read or write"
    with scenarios {
  with_server(() => {
    add("locked", [
      archive([
        folder(".", mode: each(0o755, 0o555)),
        folder("ro", mode: 0o555),
        file("ro/f", "open", mode: 0o444),
        file("shadow", "hidden", mode: 0),
      ]),
    ])
    desk().edit_disk((edit disk) => disk.user = 1000)
    expect pull("locked", "a", "--unprivileged") == counted(4, 10, 0, 0)
    expect pull("locked", "a", "--unprivileged --replace") == counted(4, 6, 4, 0)
    expect names_in("a") == ["rootfs"]
  })
}

test "a rootfs that can't be read is named, and isn't replaced" with scenarios {
  with_v1_pulled(() => {
    desk().run_function(() => file_details.chmod("a/rootfs", 0))
    refused = pull("v2", "a", "--replace")
    expect refused.exit_code == 1 and refused.stderr.contains("a/rootfs")
    expect names_in("a") == ["rootfs"]
  })
}

test "what's mounted in a replaced tree is left alone, and the pull says where it lies"
    with scenarios {
  with_v1_pulled(() => {
    desk().write_file("a/rootfs/data/f", "two!")
    desk().edit_disk((edit disk) => disk.mount("a/rootfs/data"))
    left = pull("v2", "a", "--replace")
    expect left.exit_code == 1 and left.stderr.contains("the new tree is in place")
    expect left.stderr.contains("a/rootfs.partial")

    again = pull("v2", "a", "--replace")
    expect again.exit_code == 1 and again.stderr.contains("a/rootfs.partial/data")
    expect tree_at("a/rootfs") == v2_tree and tree_at("a/rootfs.partial") == "data/ data/f=two!"
  })
}

test "whatever fails, rootfs is the old tree or the new, and the same command finishes"
    with scenarios {
  with_v1_pulled(() => {
    first = simulate(() => pull("v2", "a", "--replace"))
    if each(false, true) { desk().power_loss() }
    found = tree_at("a/rootfs")
    expect found == v2_tree or (found == v1_tree and first.exit_code != 0)

    expect pull("v2", "a", "--replace").exit_code == 0
    desk().power_loss()
    expect tree_at("a/rootfs") == v2_tree and names_in("a") == ["rootfs"]
  })
}

test "of two pulls that replace one tree at once, each finishes or is turned away" with scenarios {
  with_v1_pulled(() => {
    results =
      simulate(only: [], () => tasks.map(["v1", "v2"], image => pull(image, "a", "--replace")))
    expect results.all(result => result.exit_code == 0 or result.stderr.contains("another pull"))
    expect [v1_tree, v2_tree].find(tree_at("a/rootfs")) is some(at) and results[at].exit_code == 0
    expect names_in("a") == ["rootfs"]
  })
}

test "forgetting --replace loses nothing that an unfinished upgrade fetched" with scenarios {
  with_v1_pulled(() => {
    desk().edit_disk((edit disk) => disk.supports_swaps = false)
    expect pull("v2", "a", "--replace").exit_code == 1
    desk().edit_disk((edit disk) => disk.supports_swaps = true)

    expect pull("v2", "a").stderr.contains("--replace")
    expect pull("v2", "a", "--replace") == counted(6, 0, 7, 4)
  })
}

test "a pull that finds its tree finished removes the spool that was left" with scenarios {
  with_v1_pulled(() => {
    desk().write_file("a/spool", spool_of(["one"]).replace("one", each("one", "o")))
    expect pull("v1", "a").stderr.contains("--replace") and names_in("a") == ["rootfs"]
  })
}

test "a link named spool doesn't lead a pull to write in a reused folder" with scenarios {
  with_v1_pulled(() => {
    desk().write_file("a/spare/f", "mine")
    make_link("/here/a/spare/f", "a/spool")
    expect pull("v2", "a", "--replace --reuse a/spare") == counted(6, 4, 7, 0)
    expect tree_at("a/spare") == "f=mine"
  })
}

const docs_layer = archive([
  file("bin/tool", "program"),
  folder("usr", mode: 0o750, user: 7, modified: 1000),
  file("usr/doc/guide", "read me!"),
  file("usr/doc/en/faq", "why"),
  file("usr/docs", "index"),
  symlink("help", "usr/doc"),
])

const docs = "usr/doc/ usr/doc/en/ usr/doc/en/faq=why usr/doc/guide=read me! "
const whole_tree = "bin/ bin/tool=program etc/ etc/conf=on help@ usr/ {docs}usr/docs=index"
const lean_tree = "bin/ bin/tool=program etc/ etc/conf=on help@ usr/ usr/docs=index"

// The server has an app with documents. Any `more` entries make a third layer.
fn with_documented_app(more: [List<u8>], scene: fn()) {
  with_server(() => {
    var layers: List<List<u8>> = [docs_layer, archive([file("etc/conf", "on")])]
    if not more.is_empty() { layers.push(archive(more)) }
    add("app", layers)
    scene()
  })
}

test "an excluded folder isn't made, and its content isn't fetched" with scenarios {
  with_documented_app([], () => {
    // The server can't send these now, so a pull that asked for one would fail.
    for content in ["read me!", "why"] {
      damage(main_host(), "store/layers/{Digest.of(docs_layer)}", content, content.upper_ascii())
    }

    expect pull("app", "a", "--exclude " + each("usr/doc", "/usr/doc/", "./usr/doc"))
      == counted(8, 14, 0, 0)
    expect tree_at("a/rootfs") == lean_tree
  })
}

test "a folder keeps its attributes when all that it held is excluded" with scenarios {
  with_documented_app([], () => {
    expect pull("app", "a", "--exclude usr/doc --exclude usr/doc/en --exclude usr/docs")
      == counted(7, 9, 0, 0)
    expect names_in("a/rootfs/usr").is_empty()
    kept = details_at("a/rootfs")["usr"]
    expect (kept.mode, kept.user, kept.modified) == (0o750, 7, system.FileTime.from_seconds(1000))
  })
}

test "excluding a symbolic link leaves out just the link" with scenarios {
  with_documented_app([], () => {
    expect pull("app", "a", "--exclude " + each("help", "help/")) == counted(11, 25, 0, 0)
    expect tree_at("a/rootfs") == whole_tree.replace("help@ ", "")
  })
}

test "a name that matches nothing gives what a plain pull gives" with scenarios {
  with_documented_app([], () => {
    name = each("help/guide", "usr/do*", "missing", "doc", "usr/do", "USR", "usr/docs/x")
    expect pull("app", "a") == counted(12, 25, 0, 0)
    expect pull("app", "b", "--exclude '{name}'") == counted(12, 25, 0, 0)
    expect tree_at("a/rootfs") == whole_tree and tree_at("b/rootfs") == whole_tree
  })
}

test "what's excluded isn't copied from a held layer" with scenarios {
  with_documented_app([], () => {
    held = "held/{Digest.of(docs_layer)}"
    desk().write_file(held, docs_layer)
    expect pull("app", "a", "--held held --exclude usr/doc") == counted(8, 2, 12, 0)
    expect tree_at("a/rootfs") == lean_tree

    desk().edit_disk((edit disk) => disk.denied = [held])
    expect pull("app", "b", "--held held --exclude usr --exclude bin") == counted(4, 2, 0, 0)
  })
}

test "an excluded device doesn't need --skip-unsupported" with scenarios {
  with_documented_app([device("dev/null")], () => {
    expect pull("app", "a", each("", "--exclude usr/doc")).exit_code == 1
    expect pull("app", "b", "--exclude dev/null") == counted(13, 25, 0, 0)
    expect names_in("b/rootfs/dev").is_empty()
  })
}

test "a hard link or a copy outside an excluded folder still has its content" with scenarios {
  more = [hard_link("x", "usr/doc/guide"), hard_link("y", "x"), file("z", "why")]
  with_documented_app(more, () => {
    expect pull("app", "a", "--exclude usr/doc") == counted(11, 25, 0, 0)
    expect tree_at("a/rootfs") == "{lean_tree} x=read me! y=read me! z=why"
    expect details_at("a/rootfs")["x"].links == 2
  })
}

test "a replaced tree loses what's excluded, and the next pull brings it back" with scenarios {
  with_documented_app([], () => {
    expect pull("app", "a") == counted(12, 25, 0, 0)
    expect pull("app", "a", "--replace --exclude usr/doc") == counted(8, 0, 14, 0)
    expect tree_at("a/rootfs") == lean_tree and names_in("a") == ["rootfs"]
    expect pull("app", "a", "--replace") == counted(12, 11, 14, 0)
    expect tree_at("a/rootfs") == whole_tree
  })
}

test "an old tree's excluded folder still supplies a file that's kept" with scenarios {
  with_documented_app([], () => {
    expect pull("app", "a") == counted(12, 25, 0, 0)
    add("next", [docs_layer, archive([file("z", "why")])])
    (into, option) = each(("a", "--replace"), ("b", "--reuse a/rootfs"))
    expect pull("next", into, "{option} --exclude usr/doc") == counted(7, 0, 15, 0)
  })
}

test "a bad name to exclude is a bad argument, and changes nothing" with scenarios {
  with_documented_app([], () => {
    expect pull("app", "b") == counted(12, 25, 0, 0)
    before = details_at(".")
    name = each("", "/", ".", "usr/../bin")
    refused = pull("app", each("b", "new"), "--replace --exclude '{name}' --exclude etc")
    expect refused.exit_code == 2 and refused.stderr.contains("--exclude")
    expect details_at(".") == before and tree_at("b/rootfs") == whole_tree
  })
}

test "a resumed pull drops what an unfinished one had of a name that's now excluded"
    with scenarios {
  with_documented_app([], () => {
    desk().write_file("a/spool", spool_of(["why", "on"]))
    desk().write_file("a/rootfs.partial/usr/doc/en/faq", "why")
    expect pull("app", "a", "--exclude usr/doc") == counted(8, 12, 0, 2)
    expect tree_at("a/rootfs") == lean_tree and names_in("a") == ["rootfs"]
  })
}

test "whatever fails, the next pull goes by its own list of excluded names" with scenarios {
  with_documented_app([], () => {
    (first, second) = each(("", "--exclude usr/doc"), ("--exclude usr/doc", ""))
    _ = simulate(() => pull("app", "a", first))
    expect pull("app", "a", "--replace {second}").exit_code == 0
    expect tree_at("a/rootfs") == if second.is_empty() { whole_tree } else { lean_tree }
  })
}

const one_file = archive([file("f", "new")])

fn make_hard_link(from: Path, at: Path) {
  desk().run_function(() => file_details.make_hard_link(from, at))
}

test "a file that's also named spool keeps its content, mode and time" with scenarios {
  with_server(() => {
    add("app", [one_file])
    desk().write_file("keep/f", "my precious data")
    desk().run_function(() => io.make_folders("a"))
    make_hard_link("keep/f", "a/spool")
    before = details_at("keep")["f"]

    expect pull("app", "a", each("", "--reuse keep")) == counted(2, 3, 0, 0)
    expect tree_at("keep") == "f=my precious data" and names_in("a") == ["rootfs"]
    after = details_at("keep")["f"]
    expect (after.mode, after.modified) == (before.mode, before.modified)
  })
}

// What the file `keep/f` holds before a pull.
type Kept { records: List<KeptPiece>, tail: List<u8> }
type KeptPiece = conf | tool | other

fn KeptPiece.content(self) -> Str {
  match self {
    :conf => "two!"
    :tool => "program"
    :other => "other"
  }
}

fn Kept.bytes(self) -> List<u8> { spool_of(@records.map(kept => kept.content())) + @tail }

type OwnName = spool | partial | in_partial | in_rootfs

test "no pull changes a file that has a name elsewhere, whatever it's called in the folder" (
  kept: Kept,
  names: Set<OwnName>,
  replace: Bool,
  reuse: Bool,
) with scenarios {
  with_v1_pulled(() => {
    desk().write_file("keep/f", kept.bytes())
    for name in names {
      path: Path = match name {
        :spool => "a/spool"
        :partial if not names.has(:in_partial) => "a/rootfs.partial"
        :partial => continue
        :in_partial => {
          desk().run_function(() => io.make_folders("a/rootfs.partial/etc"))
          "a/rootfs.partial/etc/conf"
        }
        :in_rootfs => "a/rootfs/f"
      }

      make_hard_link("keep/f", path)
    }

    before = details_at("keep")["f"]
    options = [if replace { "--replace" } else { "" }, if reuse { "--reuse keep" } else { "" }]
    expect pull("v2", "a", options.join(" ")).exit_code == if replace { 0 } else { 1 }
    expect tree_at("a/rootfs/etc") == if replace { "conf=two!" } else { "conf=one key=secret" }

    expect desk().run_function(() => io.read("keep/f")) == kept.bytes()
    after = details_at("keep")["f"]
    expect (after.mode, after.modified) == (before.mode, before.modified)
  })
}

test "a refused pull leaves alone a file that's named both spool and in its tree" with scenarios {
  with_v1_pulled(() => {
    desk().write_file("keep/f", "mine")
    make_hard_link("keep/f", "a/rootfs/f")
    make_hard_link("keep/f", "a/spool")
    expect pull("v2", "a").stderr.contains("--replace") and tree_at("keep") == "f=mine"
  })
}

test "a file that's also named spool still supplies a pull that reuses it" with scenarios {
  with_server(() => {
    add("app", [one_file])
    desk().write_file("a/spool", "new")
    desk().run_function(() => io.make_folders("keep"))
    make_hard_link("a/spool", "keep/f")
    expect pull("app", "a", "--reuse keep") == counted(2, 0, 3, 0)
  })
}

test "whatever fails, a snapshot keeps its spool, and those pieces aren't fetched again"
    with scenarios {
  with_server(() => {
    add("app", [base, update])
    spooled = spool_of(["TOOL", "HELLO"]).replace("HELLO", "HEL")  // Its last piece is cut short.
    desk().run_function(() => {
      io.make_folders("a")
      io.save("snapshot", spooled)
      file_details.make_hard_link("snapshot", "a/spool")
      io.sync_tree(".")
    })

    // The server can't send this now, so a pull that asked for it would fail.
    damage(main_host(), "store/layers/{Digest.of(base)}", "TOOL", "FOOL")
    _ = simulate(() => pull("app", "a"))
    if each(false, true) { desk().power_loss() }
    if not has_rootfs("a") {
      expect pull("app", "a").exit_code == 0 and names_in("a") == ["rootfs"]
    }

    expect desk().run_function(() => io.read("snapshot")) == spooled
    expect tree_at("a/rootfs") == app_tree
  })
}

const x_layer = archive([file("x", "first")])
const y_layer = archive([file("y", "second!")])

// The folder A holds the image's first layer, and B its second. C has the first, cut short.
fn with_two_held(scene: fn()) {
  with_server(() => {
    add("two", [x_layer, y_layer])
    hold("A", x_layer)
    hold("B", y_layer)
    hold("C", x_layer, content: x_layer[..100])
    scene()
  })
}

test "held folders add up, and a layer comes from the first that has it" with scenarios {
  with_two_held(() => {
    (first, second, fetched) =
      each(("A", "B", 0), ("B", "A", 0), ("A", "A", 7), ("A", "C", 7), ("C", "A", 12))
    expect pull("two", "a", "--held {first} --held {second}")
      == counted(3, fetched, 12 - fetched, 0)
    expect tree_at("a/rootfs") == "x=first y=second!"
  })
}

test "each held folder has to be there" with scenarios {
  with_two_held(() => {
    refused = pull("two", "a", each("--held missing --held B", "--held B --held missing"))
    expect refused.exit_code == 1 and refused.stderr.contains("missing") and not has_rootfs("a")
  })
}

// Any two of these share a piece, so it matters which of them a plan names.
const overlapping: List<List<u8>> = [
  archive([file("a", "1"), file("b", "22")]),
  archive([file("c", "22"), file("d", "4444")]),
  archive([file("e", "4444"), file("f", "1")]),
]

type HeldCopy = absent | sound | cut_short

test "spreading held layers over several folders never changes what's sent" (
  folders: [[HeldCopy; 3]; 3],
) with scenarios {
  with_server(() => {
    add("app", overlapping)
    desk().run_function(
      () => for name in ["held0", "held1", "held2", "all"] { io.make_folders("./{name}") }
    )

    // The first folder is written last, so `all` has the first copy of each layer.
    for number, copies in reverse folders {
      for at, layer in overlapping {
        if copies[at] is :absent { continue }
        content = if copies[at] is :sound { layer[..] } else { layer[..100] }
        for name in ["held{number}", "all"] { hold(name, layer, content) }
      }
    }

    spread = pull("app", "a", "--held held0 --held held1 --held held2")
    expect spread.exit_code == 0 and spread == pull("app", "b", "--held all")
    expect tree_at("a/rootfs") == "a=1 b=22 c=22 d=4444 e=4444 f=1"
  })
}

test "a spool that's a folder or a pipe fails the pull, and stays" with scenarios {
  with_server(() => {
    add("app", [one_file])
    has_tree = each(false, true)
    if has_tree { expect pull("app", "b").exit_code == 0 }
    kind = each("full folder", "empty folder", "pipe")
    desk().run_function(() => {
      io.make_folders("b")
      if kind == "pipe" { return file_details.make_pipe("b/spool", 0o600) }
      io.make_folders("b/spool")
      if kind == "full folder" { io.save("b/spool/mail", "mine") }
    })

    before = details_at("b")
    refused = pull("app", "b", each("", "--replace"))
    expect details_at("b") == before
    expect refused.exit_code == 1 and refused.stderr.contains("spool")
  })
}
