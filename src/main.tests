// The steps that the tests in scenes/ share. Those run the real main on a simulated network, disk
// and clock.
import file_details
import io
import json
import unix
import server/scenarios { CommandResult, host, run_command, write_bytes, write_file }
import ./digest { Digest }
import ./piece { Piece }
import ./protocol { FetchRequest, Reply, Request }
import ./scenes/images { first_layer, second_layer }

// The server

pub fn with_server(scene: fn()) {
  scenarios.run(main, settings: ["serve", "--store", "store", "--listen", "0.0.0.0:8090"], scene)
}

// Puts the layers on the server's disk, and returns the command that adds them.
pub fn add_command(name: Str, layers: [List<u8>]) -> Text {
  for bytes in layers { write_file("{Digest.of(bytes)}.tar", bytes) }
  "add --store store {name} " + layers.map(bytes => "{Digest.of(bytes)}.tar").join(" ")
}

pub fn add(name: Str, layers: [List<u8>]) {
  added = run_command(add_command(name, layers))
  expect added.exit_code == 0
  expect added.stdout == layers.map(bytes => "{Digest.of(bytes)}\n").join("")
}

// The server has v1 and v2, and the host has pulled v1 into the folder `a`.
pub fn with_v1_pulled(scene: fn()) {
  with_server(() => {
    add("v1", [first_layer])
    add("v2", [first_layer, second_layer])
    expect pull("v1", "a") == counted(7, 16, 0, 0)
    scene()
  })
}

// Talking to the server

// Sends a line on the named connection, which stays open, and returns the answer.
pub fn ask(connection: Str, line: Str) -> Text {
  write_bytes(connection, "{line}\n", 5s).bytes().utf8_lossy()
}

pub const plan_of_app = `{"plan":{"image":"app"}}`

pub fn fetch(connection: Str, image: Str, contents: [Str]) -> Text {
  request = Request.fetch(FetchRequest { image, pieces: contents.map(text => Piece.of(text)) })
  ask(connection, json.encode(request))
}

pub fn refusal(name: Str) -> Text { "\{\"refused\":\"{name}\"}\n" }

pub fn layers_line(layers: [List<u8>]) -> Text {
  Reply.layers(layers.map(bytes => Digest.of(bytes))).line()
}

pub fn piece_reply(content: Str) -> Text { Reply.piece(Piece.of(content)).line() + content }

// Pulling

// The host that pulls, unless a test names another.
pub fn desk() -> scenarios.TestHost { host("desk") }

pub fn pull_command(image: Str, into: Str, options: Str = "") -> Text {
  "pull {image} --server server:8090 --into {into} {options}"
}

pub fn pull(image: Str, into: Str, options: Str = "", machine: Str = "desk") -> CommandResult {
  host(machine).run_command(pull_command(image, into, options))
}

// What a pull that succeeds prints.
pub fn counted(names: Int, fetched: Int, copied: Int, resumed: Int) -> CommandResult {
  CommandResult {
    stdout: "{names} names: {fetched} bytes fetched, {copied} copied, {resumed} resumed\n",
  }
}

// Setting up a host's disk

// Puts a layer in a held folder, with other content if it's to be damaged.
pub fn hold(held: Str, layer: [u8], content: [u8]? = none) {
  desk().write_file("{held}/{Digest.of(layer)}", content else layer)
}

// Returns a spool that has these pieces.
pub fn spool_of(contents: [Str]) -> List<u8> {
  contents.flat_map(content => concat([u32(content.size).be_bytes(), content]))
}

pub fn make_link(target: Path, at: Path) {
  desk().run_function(() => file_details.make_symlink(target, at))
}

pub fn make_hard_link(from: Path, at: Path) {
  desk().run_function(() => file_details.make_hard_link(from, at))
}

pub fn damage(machine: scenarios.TestHost, path: Str, from: Str, to: Str) {
  saved = machine.read_file_bytes(path) else panic("there's no such file")
  expect saved.contains(from)
  machine.write_file(path, saved.replace(from, to))
}

// Reading a host's disk

// Lists a file as name=content, a folder as name/ and anything else as name@.
pub fn tree_at(path: Path, machine: Str = "desk") -> Text {
  host(machine).run_function(() => {
    top = io.Folder.open_to_read(path)
    lines = top.walk(_ => true).map(entry => match entry.stat.kind {
      :file => "{entry.name}={top.read_text(entry.name)}"
      :folder => "{entry.name}/"
      else => "{entry.name}@"
    })

    lines.join(" ")
  })
}

pub fn has_rootfs(into: Path) -> Bool { desk().run_function(() => io.exists("{into}/rootfs")) }

pub fn names_in(path: Path) -> List<Text> { desk().run_function(() => io.list_names(path)) }

// All that `stat` says of each name below the folder, but for its time of access.
pub fn details_at(path: Path) -> Map<Text, unix.Metadata> {
  desk().run_function(() => Map.of(io.walk(path, _ => true), entry => {
    about = file_details.metadata(entry.path, follow: false) else panic("it was listed")
    (entry.name, unix.Metadata { ..about, accessed: about.modified })
  }))
}
