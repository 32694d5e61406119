// Serves one host's connection.
import io
import json
import net
import sha256 { Sha256 }
import server/listener { Connection }
import ./digest { Digest }
import ./image { Image }
import ./tree { Conflict }
import ./layer_folder { LayerFolder }
import ./piece { Checked, Piece }
import ./protocol { LocalCopy, Refusal, Reply, Request }
import ./store { Damaged, ImageName, Store }

pub const options: listener.Options = listener.Options { shutdown_timeout: 4s }

pub fn handle_connection(edit connection: Connection, images: Store) {
  loop {
    connection.mark_idle()
    line = connection.read_line(protocol.max_request_size)

    // A refusal closes the connection, since the caller may be speaking some other protocol.
    answer(edit connection, images, line) catch Refusal(refusal) {
      return connection.send(Reply.refused(refusal).line())
    }
  }
}

fn answer(edit connection: Connection, images: Store, line: [u8]) {
  request = json.decode_strict<Request>(line) catch _ { fail Refusal.bad_request }
  match request {
    :plan(asked) => send_plan(edit connection, images, find(images, asked.image), asked.held)
    :fetch(asked) => send_pieces(edit connection, images, find(images, asked.image), asked.pieces)
  } catch e {
    match e {
      io.Error(_) | Damaged(_) | Conflict(_) => {
        Log.line("can't read the store: {e}")
        fail Refusal.store_fault
      }
      Refusal(refusal) => fail refusal
      listener.EndReason(reason) => fail reason
    }
  }
}

fn find(images: Store, name: ImageName) -> Image {
  Image.load(images, images.layers_of(name) else fail Refusal.unknown_image)
}

fn send_plan(edit connection: Connection, images: Store, wanted: Image, held: [Digest]) {
  on_host = wanted.sources_on_host(images, held)
  var plan = PlanSender {}
  plan.send(edit connection, :layers(wanted.layers))
  for piece, place in on_host.places {
    plan.send(
      edit connection,
      if place is some(from) { :local(LocalCopy { piece, from }) } else { :remote(piece) },
    )
  }

  for survivor in wanted.survivors { plan.send(edit connection, :make(survivor)) }
  plan.finish(edit connection)
}

// Sends a plan's lines in batches, and keeps their digest.
type PlanSender { unsent: Text = "", hash: Sha256 = Sha256.new() }

fn PlanSender.send(edit self, edit connection: Connection, reply: Reply) {
  line = reply.line()
  @hash.add(line)
  @unsent.add(line)
  if @unsent.size >= 64 << 10 { connection.send(replace(edit @unsent, "")) }
}

fn PlanSender.finish(take self, edit connection: Connection) {
  connection.send(@unsent + Reply.end(Digest { bytes: @hash.digest() }).line())
}

fn send_pieces(edit connection: Connection, images: Store, wanted: Image, pieces: [Piece]) {
  var archives = LayerFolder.new(images.archives())
  for asked in pieces {
    place = wanted.in_store.place_of(asked) else fail Refusal.not_surviving
    found = archives.read(asked, place) else fail Damaged { file: "layers/{place.layer}" }
    send_piece(edit connection, found)
  }
}

fn send_piece(edit connection: Connection, content: Checked) {
  connection.send(concat([Reply.piece(content.piece).line(), content.bytes]))
}

pub fn send_goodbye(socket: net.Conn, reason: listener.EndReason) {
  match reason {
    :full => _ = Net.write(socket, Reply.refused(:busy).line())
    :too_long => _ = Net.write(socket, Reply.refused(:bad_request).line())
    :draining | :idle | :stopped(_) | :closed | :aborted => {}
  }
}
