import system { FakeDisk, FileTime }
import unix { Metadata }
import ./attributes { Attributes }
import ./discarding { discard }

with Fs, Disk, FileInfo, FileControl = FakeDisk.new()

fn survivor(names: [Text], kind: node.Kind, mode: attributes.Mode = 0o755) -> Survivor {
  modified = FileTime.from_seconds(1234, 5)
  Survivor {
    names,
    node: Node { kind, attributes: Attributes { mode, user: 7, group: 8, modified } },
  }
}

fn built(survivors: [Survivor], leeway: Leeway = Leeway {}) {
  build(io.Folder.open_or_create("out/top"), survivors, leeway, wanted => {
    wanted.check(copy "ab".bytes) else panic("these tests have one piece")
  })
}

fn found(path: Path) -> Metadata {
  file_details.metadata(path, follow: false) else panic("it wasn't made")
}

test "each kind of node is made, with its names and attributes" {
  built([
    survivor(["."], :folder),
    survivor(["./a", "./d/b"], :file([Piece.of("ab"), Piece.of("ab")]), 0o4711),
    survivor(["./d"], :folder, 0o555),
    survivor(["./link"], :symlink("/etc/./x")),
    survivor(["./pipe"], :pipe),
  ])

  expect io.read("out/top/d/b") == "abab"
  expect found("out/top/a").is_same_file(found("out/top/d/b"))
  expect found("out/top/a") is Metadata { mode: 0o4711, user: 7, group: 8, .. }
  expect found("out/top/d").mode == 0o555
  expect found("out/top/d").modified == FileTime.from_seconds(1234, 5)
  expect file_details.link_target("out/top/link") == "/etc/./x"
  expect found("out/top/pipe").kind == :pipe
}

test "a snapshot that's taken while a file is written keeps what it had, and the file is whole" {
  wanted = survivor(["./a"], :file(List.filled(3, Piece.of("ab"))))
  pieces_before = each(0..3)
  var pieces_read = 0
  build(io.Folder.open_or_create("out/top"), [wanted], Leeway {}, next => {
    if pieces_read == pieces_before { file_details.make_hard_link("out/top/a", "snapshot") }
    pieces_read += 1
    next.check(copy "ab".bytes) else panic("these tests have one piece")
  })

  expect io.read("out/top/a") == "ababab" and io.read_text("snapshot") == "ab".repeat(pieces_before)
}

test "an unprivileged build keeps neither owners nor set-ID bits" {
  built([survivor(["./a"], :file([]), 0o6755)], Leeway { unprivileged: true })
  expect found("out/top/a").mode == 0o755 and found("out/top/a").user != 7
}

test "a build fails if the disk accepts an owner, a mode or a time, and doesn't keep it" {
  wanted = survivor(["./a"], each(:file([]), :folder, :pipe, :symlink("x")), 0o750)
  leeway = Leeway { unprivileged: each(false, true), skip_unsupported: each(false, true) }
  is_excused = match each("owner", "mode", "time") {
    "owner" => {
      FileControl.chown_in.answer_next(:done)
      leeway.unprivileged
    }
    "mode" => {
      FileControl.chmod_in.answer_next(:done)
      wanted.node.kind is :symlink(_)
    }
    else => {
      FileControl.set_times_in.answer_next(:done)
      leeway.skip_unsupported
    }
  }

  is_built = {
    built([wanted], leeway)
    true
  } catch _ {
    false
  }

  expect is_built == is_excused
}

test "a device is only left out on request" {
  device = [survivor(["./null", "./void"], :char_device(1, 3))]
  expect built(device) fails UnsupportedDevice { name: "./null" }
  built(device, Leeway { skip_unsupported: true })
  expect io.list_names("out/top").is_empty()
}

fn add_extended(take wanted: Survivor, names: [Text]) -> Survivor {
  wanted.node.attributes.extended = names.map(name => Extended { name, value: copy name.bytes })
  wanted
}

fn failure_of(wanted: Survivor, leeway: Leeway) -> Text? {
  built([wanted], leeway) catch e { return "{e}" }
  none
}

// What a disk says to an extended attribute.
type Answer = kept | unsupported | failed(system.FsError)

test "an attribute is left out just if it's unsupported and that was asked, or else it's named" (
  answers: List<Answer>,
  skip_unsupported: Bool,
) {
  (name, kind) = each((".", node.Kind.folder), ("./a", node.Kind.folder), ("./a", :file([])))
  names = List.filled_by(answers.size, at => "key.{at}.end")
  reasons = answers.map(answer => match answer {
    :kept => none
    :unsupported => system.FsError.unsupported
    :failed(reason) => reason
  })

  for reason in reasons {
    FileControl.set_attribute.answer_next(if reason is some(why) { :failed(why) } else { :done })
  }

  path: Path = if name == "." { "out/top" } else { "out/top/a" }
  wanted = add_extended(survivor([name], kind, 0o2750), names)
  failure = failure_of(wanted, Leeway { skip_unsupported })
  fatal =
    reasons.find_where(why => why is not none and not (skip_unsupported and why == :unsupported))
  if fatal is some(at) {
    expect failure is some(message)
      and message.contains(path.display())
      and message.contains(names[at])
      and message.contains("--skip-unsupported") == (reasons[at] == :unsupported)
  } else {
    expect failure is none
    expect FileControl.set_attribute.calls.map(call => call.args.name) == names
    expect found(path) is Metadata { mode: 0o2750, user: 7, group: 8, .. }
    expect found(path).modified == wanted.node.attributes.modified
  }
}

test "an unprivileged build treats an ACL that's refused as it does any other attribute" {
  name = each("user.k", "system.posix_acl_access", "system.posix_acl_default")
  reason = each(system.FsError.unsupported, system.FsError.denied)
  leeway = Leeway { unprivileged: true, skip_unsupported: each(false, true) }
  FileControl.set_attribute.answer_next(:failed(reason))
  failure = failure_of(add_extended(survivor(["./a"], :folder), ["trusted.a", name]), leeway)
  if reason is :unsupported and leeway.skip_unsupported {
    expect failure is none
  } else {
    expect failure is some(message) and message.contains(name)
  }
}

test "an attribute is named, and isn't left out, if its file can't be opened to set it" {
  top = io.Folder.open_or_create("out/top")
  wanted = add_extended(survivor(["./a"], each(:file([]), :folder)), ["user.k"]).node
  leeway = Leeway { skip_unsupported: true }
  expect set_extended(top, "a", wanted, wanted.attributes.extended[0], leeway) fails NotSet {
    attribute: "user.k",
    reason: :missing,
    ..,
  }
}

test "an attribute of a link or a pipe is only left out on request, and is named otherwise" {
  wanted = add_extended(survivor(["./a"], each(:symlink("x"), :pipe)), ["com.apple.provenance"])
  expect failure_of(wanted, Leeway {}) is some(message)
    and ["./a", "com.apple.provenance", "--skip-unsupported"].all(word => message.contains(word))
  expect failure_of(wanted, Leeway { skip_unsupported: true }) is none
  expect found("out/top/a").user == 7
}

test "a hostile plan changes nothing outside the tree" {
  io.make_folders("out")
  before = found("out").mode
  name = each("./../x", "../x", "/x", "./up/x", "./up/.", "./up/", "./up", "..")
  hostile = each(
    survivor([name], :file([]), 0o777),
    survivor([name], :folder, 0o777),
    survivor([name], :symlink("y")),
    survivor([name], :pipe, 0o777),
    survivor(["./a", name], :file([])),
  )

  expect built([survivor(["./up"], :symlink("..")), hostile]) fails io.Error { .. }
  expect io.list_names("out") == ["top"] and found("out").mode == before
}

test "a hostile plan can't put a link in the top's place, or change a file through one" {
  io.make_folders("out")
  io.save("out/secret", "mine")
  before = found("out/secret")
  link = survivor(["./link"], :symlink("../secret"))
  hostile: List<Survivor> = each(
    [link, survivor(["./link"], :file([Piece.of("ab")]))],
    [link, survivor(["./a", "./link"], :file([Piece.of("ab")]))],
    [survivor([each(".", "./", "")], :symlink(".")), survivor(["./secret"], :file([]))],
  )

  expect built(hostile) fails io.Error { .. }
  expect found("out/secret") == before and io.read("out/secret") == "mine"
  expect found("out/top").kind == :folder
}

test "an unfinished tree is discarded without following its links" {
  io.make_folders("out/other")
  io.save("out/other/kept", "mine")
  file_details.set_metadata(io.Folder.open_or_create("out"), "other", mode: 0o751)
  built([survivor(["./d"], :folder, 0o500), survivor(["./d/link"], :symlink("../../other"))])

  discard(io.Folder.open_or_create("out"), "top")
  expect io.list_names("out") == ["other"] and io.read("out/other/kept") == "mine"
  expect found("out/other").mode == 0o751
}
