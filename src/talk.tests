// These tests try the server's limits on time, on a simulated clock.
import server/scenarios { host, write_bytes }
import ./adding
import ./archives { archive, file }

// This stands in for main, which would have slots of its own. Here a test can take some of them.
fn add_and_serve() {
  images = Store { folder: "store" }
  _ = adding.add_image(images, "app", ["layer.tar"]) catch e { panic("{e}") }
  with catalog.Loaded = catalog.Cache.new() {
    _ = listener.serve(
      "0.0.0.0",
      8090,
      options,
      _ => {},
      connection => handle_connection(edit connection, images),
      send_goodbye,
    )
  }
}

fn with_image(layer: [u8], scene: fn()) {
  scenarios.run(() => {
    add_and_serve()
    0
  }, files: [("layer.tar", layer)], scene)
}

const small = archive([file("a", "A")])

const plan_request = "\{\"plan\":\{\"image\":\"app\"}}\n"

fn is_whole_plan(reply: [u8]) -> Bool { reply.contains(`{"end":`) }

fn expect_plan() {
  expect is_whole_plan(write_bytes("served", plan_request, 5s).bytes())
}

fn expect_busy_after_a_minute(request: Str = plan_request) {
  expect write_bytes("waiting", request, 59s).bytes().is_empty()
  reply = write_bytes("waiting", "", 2s)
  expect reply.bytes() == "\{\"refused\":\"busy\"}\n" and reply.is_closed()
}

// Takes the memory that's set aside for plans, as other hosts would, all but enough for `pieces`.
fn with_room_for(pieces: Size, scene: fn()) {
  taken = max_plan_memory - pieces * plan_memory_per_piece
  slots.run_when_free_by_size("plans", taken, max_plan_memory, 1s, scene)
    else panic("no plan has begun")
}

// Takes a slot, as a slow load would.
fn with_slot(key: Str, scene: fn()) {
  slots.run_when_free(key, () => 2, 1s, scene) else panic("no load has begun")
}

test "a host that finds no room for its plan gets `busy` after a minute" with scenarios {
  with_image(small, () => {
    with_room_for(0, () => expect_busy_after_a_minute())
    with_room_for(1, () => expect_plan())
  })
}

test "a host gets its plan if its turn comes within the minute" with scenarios {
  with_image(small, () => {
    with_room_for(0, () => {
      expect write_bytes("waiting", plan_request, 59s).bytes().is_empty()
    })

    expect is_whole_plan(write_bytes("waiting", "", 1s).bytes())
  })
}

test "a host that's behind a load of its image gets `busy` after a minute" with scenarios {
  with_image(small, () => {
    with_slot("image app", () => expect_busy_after_a_minute())
    expect_plan()
  })
}

test "a host that's behind two loads of other images gets `busy` after a minute" with scenarios {
  with_image(small, () => with_slot("loads", () => {
    with_slot("loads", () => expect_busy_after_a_minute())
    expect_plan()
  }))
}

// Takes slots, as hosts would whose layers have large indexes.
fn with_searches(count: Size, scene: fn()) {
  tasks.cancel_when(
    () => {
      _ = tasks.sleep(1s)
      scene()
    },
    () => tasks.each_index(count, _ => {
      _ = slots.run_when_free("searches", () => count, 1s, () => tasks.sleep(forever))
    }),
  )
}

test "only four held layers are searched at once, however small the image" with scenarios {
  request = Request.plan(protocol.PlanRequest { image: "app", held: [Digest.of(small)] }).line()
  with_image(small, () => {
    with_searches(3, () => {
      expect is_whole_plan(write_bytes("fourth", request, 5s).bytes())
    })

    with_searches(4, () => {
      expect_busy_after_a_minute(request)
      expect_plan()
    })
  })
}

// Its plan takes 4 MB, as it lists each of the folders.
const deep = archive([archives.entry('L', "", "a/".repeat(2046) + "b"), file("cut", "A")])

// Reads a plan just fast enough to keep the connection, and after `slow_for` at full speed.
fn read_slowly(slow_for: Duration) -> List<u8> {
  host("desk").run_function(() => {
    socket = net.connect("server", 8090)
    expect Net.write(socket, plan_request) is :sent
    started = Clock.monotonic()
    var received = List<u8>()
    while Net.read(socket, edit received, 16 << 10) is :ok(_) {
      if Clock.monotonic() - started < slow_for { _ = tasks.sleep(8s) }
    }

    received
  })
}

test "a host has 30 minutes to read a plan, and then its room goes to the next" with scenarios {
  with_image(deep, () => with_room_for(1, () => {
    cut_off = read_slowly(30m + 30s)
    expect cut_off.starts_with(`{"layers":`) and not is_whole_plan(cut_off)
    expect is_whole_plan(read_slowly(30m - 30s))
  }))
}
