// The SHA-256 digests that name layers and pieces.
import codec
import sha256

pub data Digest { bytes: [u8; 32] }

pub fn Digest.of(content: [u8]) -> Digest { Digest { bytes: sha256.sha256(content) } }

// A digest has one spelling, since it also serves as a file's name.
pub Digest is Shown, FromText {
  misfit = "must be 64 hex digits in lower case"

  fn text(self) -> Text { codec.hex(@bytes) }

  fn read(text: Str) -> Digest? {
    if text.size != 64 or text != text.lower_ascii() { return none }
    decoded = try codec.from_hex(text)
    var bytes: [u8; 32] = [0; 32]
    for at, byte in decoded { bytes[at] = byte }
    Digest { bytes }
  }
}

test "a digest reads back from its text" (content: List<u8>) {
  expect Digest.read("{Digest.of(content)}") == Digest.of(content)
}

expect Digest.read("AB".repeat(32)) is none
expect Digest.read("ab".repeat(31)) is none
expect Digest.read("xy".repeat(32)) is none
