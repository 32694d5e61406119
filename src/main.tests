// These tests run the real main on a simulated network, disk and clock.
import server/scenarios { checkpoint, send_sigterm, write_bytes, write_file }
import ./digest { Digest }
import ./protocol

fn with_server(scene: fn()) {
  scenarios.run(main, settings: ["serve", "--store", "store", "--listen", "0.0.0.0:8090"], scene)
}

// Sends a line on the named connection, which stays open, and returns the answer.
fn ask(connection: Str, line: Str) -> Text {
  write_bytes(connection, "{line}\n", 5s).bytes().utf8_lossy()
}

fn refusal(name: Str) -> Text { "\{\"refused\":\"{name}\"}\n" }

const plan_of_app = `{"plan":{"image":"app"}}`

test "a host is told an image's layers" with scenarios {
  with_server(() => {
    layers = "\{\"layers\":[\"{Digest.of("base")}\"]}"
    write_file("store/images/app", layers)
    expect ask("host", plan_of_app) == "{layers}\n"

    // A shutdown doesn't wait for the host, which is still connected.
    since = checkpoint()
    send_sigterm()
    expect since.exit_codes() == [0] and checkpoint().at - since.at < 1000
  })
}

test "an unknown image isn't confused with a damaged one" with scenarios {
  with_server(() => {
    expect ask("first", plan_of_app) == refusal("unknown_image")
    write_file("store/images/app", "garbage")
    expect ask("second", plan_of_app) == refusal("store_fault")
  })
}

test "a bad request is refused, and ends the connection" with scenarios {
  with_server(() => {
    lines: List<Text> = [
      "hello",
      `{"plan":{"image":"../app"}}`,
      `{"plan":{"image":"app","holds":[]}}`,
      " ".repeat(protocol.max_request_size) + plan_of_app,
    ]
    for index, line in lines {
      reply = write_bytes("host-{index}", "{line}\n{plan_of_app}\n", 5s)
      expect reply.bytes() == refusal("bad_request") and reply.is_closed()
    }
  })
}
