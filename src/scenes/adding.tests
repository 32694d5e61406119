// Adding images to a store.
import system
import tasks
import server/scenarios { run_command, write_file }
import ../archives { archive, file, folder, hard_link, long_name, long_target, symlink }
import ../digest { Digest }
import ../main {
  add, add_command, ask, counted, desk, layers_line, plan_of_app, pull, tree_at, with_server,
}
import ./images { app_tree, base, linked, update }

with scenarios

test "an image that can't be applied doesn't replace the one that has its name" {
  with_server(() => {
    add("app", [base])
    refused = run_command(add_command("app", [update]))
    expect refused.exit_code == 1
      and refused.stderr.contains("hard link to something that isn't there")
    expect run_command(add_command("app", [base[..1024]])).exit_code == 1
    expect ask("host", plan_of_app).starts_with(layers_line([base]))
  })
}

test "images that are added at the same time keep their own layers" {
  with_server(() => {
    layers = [base, archive([file("other", "OTHER")])]
    commands = [add_command("a", [layers[0]]), add_command("b", [layers[1]])]
    results = simulate(only: [], () => tasks.map(commands, command => run_command(command)))
    expect results.all(result => result.exit_code == 0)
    for bytes in layers {
      expect scenarios.read_file_bytes("store/layers/{Digest.of(bytes)}") == bytes
    }
  })
}

test "whatever fails during an add, hosts get the old image or the new one" {
  with_server(() => {
    add("app", [base])
    command = add_command("app", [base, update])
    added = simulate(() => run_command(command))

    expect pull("app", "a").exit_code == 0
    if added.exit_code != 0 and ask("host", plan_of_app).starts_with(layers_line([base])) {
      expect desk().read_file("a/rootfs/etc/motd") == "OLD"
    } else {
      expect tree_at("a/rootfs") == app_tree
    }
  })
}

test "adding an image again repairs each of its files in the store" {
  with_server(() => {
    add("app", [base, update])
    id = Digest.of(base)
    write_file(
      "store/" + each("images/app", "layers/{id}", "index/{id}.changes", "index/{id}.offsets"),
      "",
    )
    expect pull("app", "a").stderr == "error: the server can't read its copy of the image\n"

    add("app", [base, update])
    expect pull("app", "a") == counted(6, 9, 0, 0)
    expect tree_at("a/rootfs") == app_tree
  })
}

fn long_file(name: [u8]) -> List<u8> { long_name(name) + file("cut") }

test "an image with over 255 bytes in a part of a name doesn't replace a good one" {
  with_server(() => {
    add("app", [linked])
    name = each("a".repeat(256), "é".repeat(128), "b/".repeat(1000) + "a".repeat(256))
    refused = run_command(add_command("app", [archive([long_file(name)])]))
    expect refused.exit_code == 1 and refused.stderr.contains(name)
    expect pull("app", "a") == counted(5, 10, 0, 0)
    expect tree_at("a/rootfs") == "lib@ usr/ usr/key=secret usr/tool=tool"
  })
}

test "a name of 255 bytes that aren't UTF-8 is added and pulled" {
  with_server(() => {
    name = List.filled(255, u8(0xff))
    add("app", [archive([long_file(name)])])
    expect pull("app", "a") == counted(2, 0, 0, 0)
    expect tree_at("a/rootfs") == "{system.decode_file_name(name)}="
  })
}

test "a name that's too long does no harm if a higher layer deletes it" {
  with_server(() => {
    name = "a".repeat(256)
    add("app", [archive([long_file(name)]), archive([long_file(".wh.{name}")])])
    expect pull("app", "a") == counted(1, 0, 0, 0)
    expect tree_at("a/rootfs") == ""
  })
}

// The ways in which a part gets into a name. Each puts it in the folder `d`.
type Way = file | folder | symlink | hard_link | implied_folder | links_target

fn entries_with(part: [u8], way: Way) -> List<u8> {
  name = concat(["d/", part])
  match way {
    :file => long_file(name)
    :folder => long_name(name) + folder("cut")
    :symlink => long_name(name) + symlink("cut", "a")
    :hard_link => file("a") + long_name(name) + hard_link("cut", "a")
    :implied_folder => long_file(concat([name, "/a"]))
    :links_target => long_target(name) + symlink("link", "cut") + file("link/a")
  }
}

type Spelling = letters | two_byte_letters | not_utf8 | like_an_escape

fn part_of(size: Size, spelling: Spelling) -> List<u8> {
  unit: List<u8> = match spelling {
    :letters => ['a']
    :two_byte_letters => copy "é".bytes
    :not_utf8 => [0xff]
    :like_an_escape => copy "\u{10feff}".bytes
  }

  List.filled_by(size, at => unit[at % unit.size])
}

test "whatever its names, an image is either pulled or refused, and a refused one changes nothing" (
  way: Way,
  spelling: Spelling,
  is_long: Bool,
  is_deleted: Bool,
) {
  with_server(() => {
    add("app", [linked])
    var layers: List<List<u8>> = [
      archive([entries_with(part_of(if is_long { 256 } else { 255 }, spelling), way)]),
    ]
    if is_deleted { layers.push(archive([file(".wh.d")])) }

    is_refused = is_long and not is_deleted
    expect run_command(add_command("app", layers)).exit_code == if is_refused { 1 } else { 0 }
    expect ask("host", plan_of_app)
      .starts_with(layers_line(if is_refused { [linked] } else { layers }))
    expect pull("app", "a").exit_code == 0
  })
}
