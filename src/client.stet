// The host's side of the protocol.
import json
import net
import settings { Peer }
import sha256 { Sha256 }
import system
import server/listener { Connection, EndReason }
import ./digest { Digest }
import ./piece { Checked, Piece }
import ./protocol { FetchRequest, PlanRequest, Refusal, Reply, Request }
import ./sources { Place }
import ./store { ImageName }
import ./tree { Survivor }

const max_silence = 5m  // The server may have a large image to load.

// One line lists all of a file's pieces, and this is enough for 2 TB.
const max_reply_size = 1 << 30
const pieces_per_fetch = 8192  // so that a request stays under the server's limit

pub data Plan {
  local: Map<Piece, Place> = Map(),
  remote: List<Piece> = [],
  survivors: List<Survivor> = [],
}

pub fn Plan.pieces(self) -> List<Piece> {
  claim every part: Piece { result.has(part) == (@local.has(part) or @remote.has(part)) }

  @local.keys() + @remote
}

pub type Fault = refused(Refusal) | cut_off(EndReason) | garbled

pub Fault is Shown {
  fn text(self) -> LogLine {
    match self {
      :refused(refusal) => system.unquoted_line(refusal.meaning)
      :cut_off(reason) => "the connection ended ({reason}), so pull again to resume"
      :garbled => "the server's answer was damaged, so pull again to resume"
    }
  }
}

pub fn request_plan(server: Peer, image: ImageName, held: [Digest]) -> Plan {
  exchange(server, :plan(PlanRequest { image, held }), connection => read_plan(edit connection))
}

// Passes each piece to `keep` as it arrives.
pub fn fetch<E>(server: Peer, image: ImageName, lacking: [Piece], keep: fn(Checked) fails E) {
  claim before exchange(_, request, _) {
    request is :fetch(asked)
      and asked.image == image
      and every part in asked.pieces { lacking.has(part) }
  }

  for pieces in lacking.chunks(pieces_per_fetch) {
    exchange(server, :fetch(FetchRequest { image, pieces }), connection => {
      for asked in pieces { keep(read_piece(edit connection, asked)) }
    })
  }
}

// Each request has its own connection, so none goes idle while the host reads its disk.
fn exchange<T: Owned, E>(
  server: Peer,
  request: Request,
  read: fn(edit Connection) -> T fails E | EndReason,
) -> T {
  socket = net.connect(server.host, server.port)
  var connection = listener.wrap_outgoing(socket.id(), max_silence)
  {
    connection.send(request.line())
    read(edit connection)
  } catch EndReason(reason) {
    fail Fault.cut_off(reason)
  }
}

fn read_plan(edit connection: Connection) -> Plan {
  var plan = Plan {}, hash = Sha256.new()
  loop {
    line = connection.read_line(max_reply_size)
    match parse_reply(line) {
      :layers(_) => {}
      :local(step) => plan.local[step.piece] = step.from
      :remote(lacking) => plan.remote.push(lacking)
      :make(survivor) => plan.survivors.push(survivor)
      :end(expected) if expected.bytes == hash.digest() => return plan
      :end(_) | :piece(_) | :refused(_) => fail Fault.garbled
    }

    hash.add(line)
    hash.add("\n")
  }
}

fn read_piece(edit connection: Connection, asked: Piece) -> Checked {
  if parse_reply(connection.read_line(max_reply_size)) != :piece(asked) { fail Fault.garbled }
  asked.check(connection.read_exact(asked.size)) else fail Fault.garbled
}

fn parse_reply(line: [u8]) -> Reply {
  reply = json.decode<Reply>(line) catch _ { fail Fault.garbled }
  if reply is :refused(refusal) { fail Fault.refused(refusal) }
  reply
}

test "the largest fetch fits in a request" {
  largest = Piece { digest: Digest.of(""), size: piece.max_size }
  request = FetchRequest { image: "n".repeat(200), pieces: List.filled(pieces_per_fetch, largest) }
  expect Request.fetch(request).line().size <= protocol.max_request_size
}
