// Serves one host's connection.
import io
import json
import net
import server/listener { Connection }
import ./protocol { PlanRequest, Refusal, Reply, Request }
import ./store { Damaged, Store }

pub const options: listener.Options = listener.Options { shutdown_timeout: 4s }

pub fn handle_connection(edit connection: Connection, images: Store) {
  loop {
    connection.mark_idle()
    line = connection.read_line(protocol.max_request_size)

    // A refusal closes the connection, since the caller may be speaking some other protocol.
    answer(edit connection, images, line) catch Refusal(refusal) {
      return connection.send(Reply.refused(refusal).line())
    }
  }
}

fn answer(edit connection: Connection, images: Store, line: [u8]) {
  request = json.decode_strict<Request>(line) catch _ { fail Refusal.bad_request }
  match request {
    :plan(asked) => send_plan(edit connection, images, asked)
  } catch e {
    match e {
      io.Error(_) | Damaged(_) => {
        Log.line("can't read the store: {e}")
        fail Refusal.store_fault
      }
      Refusal(refusal) => fail refusal
      listener.EndReason(reason) => fail reason
    }
  }
}

fn send_plan(edit connection: Connection, images: Store, request: PlanRequest) {
  layers = images.layers_of(request.image) else fail Refusal.unknown_image
  connection.send(Reply.layers(layers).line())
}

pub fn send_goodbye(socket: net.Conn, reason: listener.EndReason) {
  match reason {
    :full => _ = Net.write(socket, Reply.refused(:busy).line())
    :too_long => _ = Net.write(socket, Reply.refused(:bad_request).line())
    :draining | :idle | :stopped(_) | :closed | :aborted => {}
  }
}
