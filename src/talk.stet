// Serves one host's connection.
import io
import json
import net
import sha256 { Sha256 }
import tasks
import server/listener { Connection, EndReason }
import server/slots
import ./catalog
import ./digest { Digest }
import ./image { Image }
import ./layer_folder { LayerReader }
import ./piece { Checked, Piece }
import ./protocol { LocalCopy, Refusal, Reply, Request }
import ./sources
import ./store { Damaged, Store }
import ./tree { Conflict }

// A connection holds one piece, in a few copies, and one request.
pub const options: listener.Options = listener.Options {
  shutdown_timeout: 4s,
  memory_per_connection: 2 << 20,
}

// A plan takes memory for each of its image's pieces, for as long as its host takes to read it.
const plan_memory_per_piece = 128
const max_plan_memory = 1 << 30
const max_plan_wait = 1m
const max_plan_time = 30m

pub fn handle_connection(edit connection: Connection, images: Store) {
  claim never uses LayerReader.read except [send_pieces]
  claim never uses send_pieces except [answer]

  loop {
    connection.mark_idle()
    line = connection.read_line(protocol.max_request_size)

    answer(edit connection, images, line) catch e {
      refusal: Refusal = match e {
        EndReason(reason) => fail reason
        Refusal(reason) => reason
        io.Error(_) | Damaged(_) | Conflict(_) => {
          Log.line("can't read the store: {e}")
          :store_fault
        }
      }

      // A refusal closes the connection, since the caller may be speaking some other protocol.
      return connection.send(Reply.refused(refusal).line())
    }
  }
}

fn answer(edit connection: Connection, images: Store, line: [u8]) {
  // Each answer is for the image that the request names, and for the layers or pieces that it
  // lists.
  claim before send_plan(_, _, wanted, held) {
    json.decode_strict<Request>(line) returns :plan(asked)
      and held == asked.held
      and is_found(asked.image, wanted)
  }

  claim before send_pieces(_, _, wanted, pieces) {
    json.decode_strict<Request>(line) returns :fetch(asked)
      and pieces == asked.pieces
      and is_found(asked.image, wanted)
  }

  request = json.decode_strict<Request>(line) catch _ { fail Refusal.bad_request }
  match request {
    :plan(asked) => {
      loan = catalog.find(images, asked.image)
      with_room_for_plan(loan.image.value, () => {
        send_plan(edit connection, images, loan.image.value, asked.held)
      })
    }
    :fetch(asked) => {
      loan = catalog.find(images, asked.image)
      send_pieces(edit connection, images, loan.image.value, asked.pieces)
    }
  }
}

spec fn is_found(name: store.ImageName, wanted: Image) -> Bool {
  any catalog.find(_, asked) returned found {
    asked == name and identical(found.image.value, wanted)
  }
}

fn with_room_for_plan<E>(wanted: Image, work: fn() fails E) {
  memory = wanted.in_store.places.size * plan_memory_per_piece
  slots.run_when_free_by_size(
    "plans",
    memory,
    max_plan_memory,
    max_plan_wait,
    max_per_tenant: max_plan_memory / 2,
    () => tasks.limit_waits(max_plan_time, work),
  ) else fail Refusal.busy
}

fn send_plan(edit connection: Connection, images: Store, wanted: Image, held: [Digest]) {
  claim before catalog.sources_on_host(_, searched, layers) {
    identical(searched, wanted) and layers == held
  }

  // A piece is only remote if no held layer was found to have it, and nothing dead is listed.
  claim before PlanSender.send(_, _, reply) {
    last catalog.sources_on_host returned found and match reply {
      :layers(layers) => layers == wanted.layers
      :local(step) => found.place_of(step.piece) == step.from
      :remote(piece) => found.places.has(piece) and found.place_of(piece) is none
      :make(survivor) => wanted.survivors.has(survivor)
      :end(_) | :piece(_) | :refused(_) => false
    }
  }

  // A plan only ends once it has its layers, each piece and each survivor, and no line to spare.
  claim before PlanSender.finish(_, _) {
    last catalog.sources_on_host returned found
      and (any PlanSender.send(_, _, reply) returned _ { reply is :layers(_) })
      and (every piece, _ in found.places { is_planned(piece) })
      and (every survivor in wanted.survivors {
        PlanSender.send(reply: :make(survivor)) returned _
      })
      and PlanSender.send.calls.size == 1 + found.places.size + wanted.survivors.size
  }

  on_host = catalog.sources_on_host(images, wanted, held)
  var plan = PlanSender {}
  plan.send(edit connection, :layers(wanted.layers))
  for piece, place in on_host.places {
    invariant every listed, _ in on_host.places { _rest.has(listed) or is_planned(listed) }
    invariant PlanSender.send.calls.size == 1 + on_host.places.size - _rest.size()

    plan.send(
      edit connection,
      if place is some(from) { :local(LocalCopy { piece, from }) } else { :remote(piece) },
    )
  }

  for at, survivor in wanted.survivors {
    invariant every listed, _ in on_host.places { is_planned(listed) }
    invariant PlanSender.send.calls.size == 1 + on_host.places.size + at

    plan.send(edit connection, :make(survivor))
  }

  plan.finish(edit connection)
}

spec fn is_planned(piece: Piece) -> Bool {
  any PlanSender.send(_, _, reply) returned _ {
    reply == :remote(piece) or (reply is :local(step) and step.piece == piece)
  }
}

// Sends a plan's lines in batches, and keeps their digest.
type PlanSender { unsent: Text = "", hash: Sha256 = Sha256.new() }

fn PlanSender.send(edit self, edit connection: Connection, reply: Reply) {
  line = reply.line()
  @hash.add(line)
  @unsent.add(line)
  if @unsent.size < 64 << 10 { return }

  connection.send(replace(edit @unsent, ""))
  if not tasks.yield_now() { fail EndReason.aborted }
}

fn PlanSender.finish(take self, edit connection: Connection) {
  connection.send(@unsent + Reply.end(Digest { bytes: @hash.digest() }).line())
}

fn send_pieces(edit connection: Connection, images: Store, wanted: Image, pieces: [Piece]) {
  // Content with no surviving name is never sent, whatever was asked for and whatever is on disk.
  claim before send_piece(_, content) { sources.survives(content.piece, wanted.survivors) }
  claim never uses Connection.send except [send_piece]

  // The pieces that were asked for are sent in order, and no others.
  claim before send_piece(_, content) { pieces.get(send_piece.calls.size) == content.piece }
  claim if succeeds { send_piece.calls.size == pieces.size }

  archives = images.archives()
  var reader = LayerReader.new()
  for asked in pieces {
    place = wanted.in_store.place_of(asked) else fail Refusal.not_surviving
    found = reader.read(archives, asked, place) else fail Damaged { file: "layers/{place.layer}" }
    send_piece(edit connection, found)
  }
}

fn send_piece(edit connection: Connection, content: Checked) {
  claim before Connection.send(_, sent) {
    any Reply.line(_) returned header { sent == header.bytes + content.bytes }
  }

  connection.send(Reply.piece(content.piece).line().into_bytes() + content.bytes)
}

pub fn send_goodbye(socket: net.Conn, reason: listener.EndReason) {
  match reason {
    :full => _ = Net.write(socket, Reply.refused(:busy).line())
    :too_long => _ = Net.write(socket, Reply.refused(:bad_request).line())
    :draining | :idle | :stopped(_) | :closed | :aborted => {}
  }
}
