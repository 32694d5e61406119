// The messages that hosts and the server exchange. Each is one line of JSON.
import json { Json }
import ./digest { Digest }
import ./store { ImageName }

pub const max_request_size = 1 << 20

pub type Request = plan(PlanRequest)
pub Request is Json

pub data PlanRequest { image: ImageName }

pub type Reply =
  | layers(List<Digest>)  // begins a plan, and says what the image's name stands for now
  | refused(Refusal)

pub Reply is Json

pub table Refusal | meaning: Str {
  bad_request     | "the server didn't understand the request"
  unknown_image   | "the server has no image of that name"
  store_fault     | "the server can't read its copy of the image"
  busy            | "the server is busy"
}

pub fn Request.line(self) -> Text { "{json.encode(self)}\n" }
pub fn Reply.line(self) -> Text { "{json.encode(self)}\n" }
