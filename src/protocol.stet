// The messages that hosts and the server exchange. Each is one line of JSON.
import json { Json }
import ./digest { Digest }
import ./piece { Piece }
import ./sources { Place }
import ./store { ImageName }
import ./tree { Survivor }

pub const max_request_size = 1 << 20

pub type Request = plan(PlanRequest) | fetch(FetchRequest)
pub Request is Json

pub data PlanRequest { image: ImageName, held: List<Digest> = [] }
pub data FetchRequest { image: ImageName, pieces: List<Piece> }

// A plan is `layers`, a `local` or a `remote` for each piece, a `make` for each node, and `end`.
pub type Reply =
  | layers(List<Digest>)  // what the image's name stands for now
  | local(LocalCopy)
  | remote(Piece)
  | make(Survivor)
  | end(Digest)   // the digest of the plan's other lines
  | piece(Piece)  // answers part of a fetch, and is followed by the bytes
  | refused(Refusal)

pub Reply is Json

pub data LocalCopy { piece: Piece, from: Place }

pub table Refusal | meaning: Str {
  bad_request     | "the server didn't understand the request"
  unknown_image   | "the server has no image of that name"
  not_surviving   | "the image has no such piece, so it may have changed since the plan"
  store_fault     | "the server can't read its copy of the image"
  busy            | "the server is busy"
}

pub fn Request.line(self) -> Text { "{json.encode(self)}\n" }
pub fn Reply.line(self) -> Text { "{json.encode(self)}\n" }
