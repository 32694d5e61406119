// A plain pull, and one that meets a bad network, a bad disk or a changing image.
import system { FileTime }
import tasks
import server/scenarios { CommandResult, write_bytes }
import ../archives { archive, device, entry, file, folder, hard_link }
import ../digest { Digest }
import ../main {
  add, ask, counted, damage, desk, details_at, has_rootfs, hold, piece_reply, plan_of_app, pull,
  pull_command, spool_of, tree_at, with_server,
}
import ../piece { Piece }
import ../protocol { Reply }
import ./images { app_tree, base, update }

with scenarios

test "a pull builds the tree, and never replaces a finished one" {
  with_server(() => {
    expect pull("app", "a").stderr == "error: the server has no image of that name\n"
    add("app", [base, update])
    expect pull("app", "a") == counted(6, 9, 0, 0)
    expect desk().read_file_bytes("a/spool") is none

    add("app", [base])
    expect pull("app", "a") == CommandResult {
      exit_code: 1,
      stderr: "error: the folder already has a rootfs (see --replace)\n",
    }

    expect tree_at("a/rootfs") == app_tree
  })
}

test "a device fails a pull before anything is fetched, or is skipped on request and still counted" {
  with_server(() => {
    add("app", [archive([file("f", "new"), device("null"), hard_link("void", "null")])])
    refused = pull("app", "a")
    expect refused.exit_code == 1 and refused.stderr.contains("--skip-unsupported")

    // If the first pull had fetched the file, this one would count it as resumed.
    expect pull("app", "a", "--skip-unsupported") == counted(4, 3, 0, 0)
    expect tree_at("a/rootfs") == "f=new"
  })
}

test "a global pax header changes no file's owner or time" {
  with_server(() => {
    global = entry('g', "", "8 uid=9\n11 mtime=5\n")
    add("app", [archive([global, entry('0', "f", "new", user: 7, modified: 1000)])])
    expect pull("app", "a") == counted(2, 3, 0, 0)
    made = details_at("a/rootfs")["f"]
    expect made.user == 7 and made.modified == FileTime.from_seconds(1000)
  })
}

test "hosts pull at the same time, and only one of two pulls gets a folder" {
  with_server(() => {
    add("app", [base, update])
    machines = ["desk", "desk", "laptop"]
    results =
      simulate(only: [], () => tasks.map(machines, machine => pull("app", "a", machine: machine)))
    expect results[..2].map(result => result.exit_code).sorted() == [0, 1]
    expect results[2] == counted(6, 9, 0, 0)
    for machine in machines { expect tree_at("a/rootfs", machine) == app_tree }
  })
}

test "whatever fails, the tree is whole or absent, and another pull finishes it" {
  with_server(() => {
    read_only = archive([folder("bin", mode: 0o555), folder(".", mode: 0o555)])
    add("app", [base, update, read_only])
    first = simulate(() => pull("app", "a"))
    if first.exit_code == 0 { expect has_rootfs("a") }
    if not has_rootfs("a") {
      expect pull("app", "a").exit_code == 0
      desk().power_loss()
    }

    expect tree_at("a/rootfs") == app_tree
  })
}

// Starts a pull from a server that the test plays, and answers its request for a plan.
fn start_pull_with_plan(plan_text: Str) -> scenarios.HostProcess {
  scenarios.listen_at("plan", 9000)
  process = desk().start_command("pull app --server server:9000 --into a")
  _ = write_bytes("plan", "", 5s)
  scenarios.listen_at("fetch", 9000)
  _ = write_bytes("plan", plan_text, 5s)
  process
}

test "a pull that's cut off or sent a damaged piece resumes with just the rest" {
  with_server(() => {
    add("app", [base, update])
    process = start_pull_with_plan(ask("host", plan_of_app))
    second = Reply.piece(Piece.of("HELLO")).line() + each("", "HEL", "JELLO")
    _ = write_bytes("fetch", piece_reply("TOOL") + second, 5s)
    scenarios.close("fetch")
    expect process.wait_for_exit(5s) == 1
    expect process.stderr().contains("pull again to resume") and not has_rootfs("a")

    expect pull("app", "a") == counted(6, 5, 0, 4)
    expect tree_at("a/rootfs") == app_tree
  })
}

test "a plan that was damaged on its way isn't followed" {
  with_server(() => {
    add("app", [base, update])
    process = start_pull_with_plan(ask("host", plan_of_app).replace("motd", "mode"))
    expect process.wait_for_exit(5s) == 1
    expect process.stderr().contains("answer was damaged") and not has_rootfs("a")
  })
}

// Lets a pull get its plan, and replaces the image before the pull can fetch anything.
fn pull_across_replacement(layers: [List<u8>]) -> scenarios.HostProcess {
  desk().write_file("a/spool", "")
  expect desk().edit_disk((edit disk) => disk.stall("a/spool"))
  process = desk().start_command(pull_command("app", "a"))
  expect process.wait_for_exit(2s) is none

  add("app", layers)
  _ = desk().edit_disk((edit disk) => disk.stall(none))
  process
}

test "a pull delivers the old tree if its image is replaced by one that has its pieces" {
  with_server(() => {
    add("app", [base, update])
    process = pull_across_replacement([archive([file("a", "TOOL"), file("b", "HELLO")])])
    expect process.wait_for_exit(5s) == 0
    expect tree_at("a/rootfs") == app_tree
  })
}

test "a pull fails if its image loses a piece, and the next reuses what it fetched" {
  with_server(() => {
    add("app", [base])
    process = pull_across_replacement([base, update])
    expect process.wait_for_exit(5s) == 1
    expect process.stderr().contains("changed since the plan") and not has_rootfs("a")
    expect desk().read_file_bytes("a/spool") == spool_of(["TOOL"])

    expect pull("app", "a") == counted(6, 5, 0, 4)
    expect tree_at("a/rootfs") == app_tree
  })
}

test "a piece that's damaged on the host after it was gathered isn't built in" {
  with_server(() => {
    add("app", [base, update])
    hold("held", base)
    desk().write_file("a/rootfs.partial/stale", "")
    expect desk().edit_disk((edit disk) => disk.stall("a/rootfs.partial"))
    process = desk().start_command(pull_command("app", "a", "--held held"))
    expect process.wait_for_exit(2s) is none

    is_held = each(true, false)
    if is_held {
      damage(desk(), "held/{Digest.of(base)}", "TOOL", "FOOL")
    } else {
      damage(desk(), "a/spool", "HELLO", "JELLO")
    }

    _ = desk().edit_disk((edit disk) => disk.stall(none))
    expect process.wait_for_exit(5s) == 1
    expect process.stderr().contains("changed during the pull") and not has_rootfs("a")

    expect pull("app", "a", "--held held")
      == if is_held { counted(6, 4, 0, 5) } else { counted(6, 5, 4, 0) }
    expect tree_at("a/rootfs") == app_tree
  })
}
