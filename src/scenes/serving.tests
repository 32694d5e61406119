// What the server answers to requests for plans and pieces.
import json
import net
import tasks
import server/scenarios { checkpoint, host, main_host, send_sigterm, write_bytes, write_file }
import ../archives { archive, file, long_name }
import ../digest { Digest }
import ../main {
  add, ask, damage, fetch, layers_line, piece_reply, plan_of_app, refusal, with_server,
}
import ../piece { Piece }
import ../protocol { FetchRequest, PlanRequest, Reply, Request }
import ./images { base, update }

with scenarios

test "a host is told an image's layers" {
  with_server(() => {
    add("app", [base])
    expect ask("host", plan_of_app).starts_with(layers_line([base]))

    // A shutdown doesn't wait for the host, which is still connected.
    since = checkpoint()
    send_sigterm()
    expect since.exit_codes() == [0] and checkpoint().at - since.at < 1000
  })
}

test "an unknown image isn't confused with a damaged one" {
  with_server(() => {
    expect ask("first", plan_of_app) == refusal("unknown_image")
    write_file("store/images/app", "garbage")
    expect ask("second", plan_of_app) == refusal("store_fault")
  })
}

test "a bad request is refused, and ends the connection" {
  with_server(() => {
    lines: List<Text> = [
      "hello",
      `{"plan":{"image":"../app"}}`,
      `{"plan":{"image":"app","holds":[]}}`,
      " ".repeat(protocol.max_request_size) + plan_of_app,
    ]
    for index, line in lines {
      reply = write_bytes("host-{index}", "{line}\n{plan_of_app}\n", 5s)
      expect reply.bytes() == refusal("bad_request") and reply.is_closed()
    }
  })
}

test "a request may have 1 MiB and no more" {
  with_server(() => {
    add("app", [base])
    largest = plan_of_app.pad_start(1 << 20)
    expect ask("first", largest).starts_with(layers_line([base]))
    expect ask("second", " {largest}") == refusal("bad_request")
  })
}

fn plan(image: Str, held: [List<u8>]) -> List<Reply> {
  request = Request.plan(PlanRequest { image, held: held.map(bytes => Digest.of(bytes)) })
  ask("planner", json.encode(request)).lines().map(line => json.decode<Reply>(line))
}

fn remote_pieces(replies: [Reply]) -> List<Piece> {
  replies.filter_map(reply => if reply is :remote(lacking) { lacking } else { none })
}

test "a plan has the surviving names, and each surviving piece once" {
  with_server(() => {
    add("app", [base, update])
    replies = plan("app", [])
    expect remote_pieces(replies) == [Piece.of("TOOL"), Piece.of("HELLO")]
    expect replies.flat_map(reply => if reply is :make(survivor) { survivor.names } else { [] })
      == [".", "./bin", "./bin/alias", "./etc", "./etc/issue", "./etc/motd"]
  })
}

test "a plan copies from held layers, even those of another image" {
  with_server(() => {
    other = archive([file("greeting", "HELLO")])
    add("app", [base, update])
    expect remote_pieces(plan("app", [base, other])) == [Piece.of("HELLO")]

    add("other", [other])
    replies = plan("app", [base, other])
    expect remote_pieces(replies).is_empty()
    expect replies[2] is :local(local)
      and local.piece == Piece.of("HELLO")
      and local.from.layer == Digest.of(other)
      and local.from.offset == 512
  })
}

test "a damaged index gives no plan, until the image is added again" {
  with_server(() => {
    add("app", [base])
    damage(main_host(), "store/index/{Digest.of(base)}.changes", "motd", "mode")
    expect ask("host", plan_of_app) == refusal("store_fault")

    add("app", [base])
    expect plan("app", []).last() is some(:end(_))
  })
}

test "surviving pieces are sent, and deleted or replaced ones are refused" {
  with_server(() => {
    add("app", [base, update])
    expect fetch("host", "app", ["HELLO", "TOOL"]) == piece_reply("HELLO") + piece_reply("TOOL")
    expect fetch("host", "app", [each("SECRET", "OLD", "never stored")]) == refusal("not_surviving")
  })
}

test "a piece is refused as soon as its image deletes it, even on an open connection" {
  with_server(() => {
    add("app", [base])
    expect fetch("host", "app", ["SECRET"]) == piece_reply("SECRET")
    add("app", [base, update])
    expect fetch("host", "app", ["SECRET"]) == refusal("not_surviving")
  })
}

test "a piece that was damaged in the store isn't sent" {
  with_server(() => {
    add("app", [base, update])
    damage(main_host(), "store/layers/{Digest.of(base)}", "TOOL", "FOOL")
    expect fetch("host", "app", ["TOOL"]) == refusal("store_fault")
  })
}

test "an image is loaded once, for all of the hosts that ask for it" {
  with_server(() => {
    add("app", [base])
    first = ask("first", plan_of_app)
    write_file("store/index/{Digest.of(base)}.changes", "not read again")
    expect ask("second", plan_of_app) == first
  })
}

// Asks for as many other images as the cache holds.
fn fill_cache() {
  layers = [archive([file("zero")]), archive([file("one")])]
  add("other", layers)
  for number in 0..256 {
    ids = number.to_radix(2, 8).bytes.map(bit => "\"{Digest.of(layers[bit - '0'])}\"")
    write_file("store/images/other", "\{\"layers\":[{ids.join(",")}]}")
    expect plan("other", []).last() is some(:end(_))
  }
}

// Whether the server can answer for an image of one layer without loading it.
fn is_in_memory(image: Str, layer: [u8]) -> Bool {
  write_file("store/index/{Digest.of(layer)}.changes", "can't be loaded")
  fetch("prober", image, ["never stored"]) == refusal("not_surviving")
}

// Its plan is too large for a connection's buffers.
const bulky = archive([long_name("a/".repeat(600) + "b"), file("cut", "A")])

// Sends a request, and doesn't read the answer until `scene` has ended.
fn with_slow_host(request: Request, scene: fn()) {
  tasks.cancel_when(
    () => {
      _ = tasks.sleep(1s)
      scene()
    },
    () => host("slow").run_function(() => {
      socket = net.connect("server", 8090)
      expect Net.write(socket, request.line()) is :sent
      _ = tasks.sleep(50s)
    }),
  )
}

test "an image stays in memory just until its last host has gone, whatever they asked for" {
  requests: List<Request> = [
    :plan(PlanRequest { image: "app" }),
    :fetch(FetchRequest { image: "alias", pieces: List.filled(5000, Piece.of("A")) }),
  ]

  with_server(() => {
    for name in ["app", "alias"] { add(name, [bulky]) }
    with_slow_host(each(requests), () => {
      with_slow_host(each(requests), () => {})
      fill_cache()
      expect is_in_memory("app", bulky) and is_in_memory("alias", bulky)
    })

    fill_cache()
    expect not is_in_memory("app", bulky)
  })
}
