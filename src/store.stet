// The server's folder of images.
//
//     images/NAME    an image's layers, lowest first
import io
import json { Json }
import ./digest { Digest }

pub type ImageName = Text
  where is_image_name(it), "must be up to 200 letters, digits and ._-:/@, led by a letter or digit"

const name_punctuation = ascii_set("._-:/@")

fn is_image_name(text: Str) -> Bool {
  1 <= text.size <= 200
    and not name_punctuation.has(text[0])
    and text.bytes.all(byte => byte.is_letter() or byte.is_digit() or name_punctuation.has(byte))
}

pub data Store { folder: Path }

// One of the store's files doesn't hold what was saved there.
pub data Damaged { file: Text }

pub Damaged is Shown {
  fn text(self) -> LogLine { "{@file} is damaged" }
}

data Manifest { layers: List<Digest> }
Manifest is Json { is_saved = true }

// No image's name has a plus, so two names never share a file.
fn Store.manifest_path(self, name: ImageName) -> Path {
  "{@folder}/images/{name.replace("/", "+")}"
}

// Returns an image's layers, lowest first, or none if there's no such image.
pub fn Store.layers_of(self, name: ImageName) -> List<Digest>? {
  path = @manifest_path(name)
  saved = io.read(path) catch io.Error { reason: :missing, .. } { return none }
  manifest = json.decode<Manifest>(saved) catch _ { fail Damaged { file: path.display() } }
  manifest.layers
}

expect is_image_name("library/app:1.2")
expect not is_image_name("") and not is_image_name("..") and not is_image_name("a+b")
