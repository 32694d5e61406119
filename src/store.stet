// The server's folder of images.
//
//     images/NAME             an image's layers, lowest first
//     layers/DIGEST           a layer's archive
//     index/DIGEST.changes    what the layer does to those below it
//     index/DIGEST.offsets    where its pieces are in the archive
//
// Only an image's file ever changes, and it's saved last, so a server needs no lock to read.
import bytes { Bytes }
import io
import json { Json }
import sha256 { Sha256 }
import ./digest { Digest }
import ./layer { Change, Layer }
import ./piece { Offsets }
import ./tree { Tree }

pub type ImageName = Text
  where is_image_name(it), "must be up to 200 letters, digits and ._-:/@, led by a letter or digit"

const name_punctuation = ascii_set("._-:/@")

fn is_image_name(text: Str) -> Bool {
  1 <= text.size <= 200
    and not name_punctuation.has(text[0])
    and text.bytes.all(byte => byte.is_letter() or byte.is_digit() or name_punctuation.has(byte))
}

pub data Store { folder: Path }

// One of the store's files doesn't hold what was saved there.
pub data Damaged { file: Text }

pub Damaged is Shown {
  fn text(self) -> LogLine { "{@file} is damaged" }
}

data Manifest { layers: List<Digest> }
Manifest is Json { is_saved = true }

pub data SavedChanges is Bytes { changes: List<Change> }
pub data SavedOffsets is Bytes { offsets: Offsets }

pub fn Store.archives(self) -> Path { "{@folder}/layers" }
fn Store.changes_path(self, id: Digest) -> Path { "{@folder}/index/{id}.changes" }
fn Store.offsets_path(self, id: Digest) -> Path { "{@folder}/index/{id}.offsets" }

// No image's name has a plus, so two names never share a file.
fn Store.manifest_path(self, name: ImageName) -> Path {
  "{@folder}/images/{name.replace("/", "+")}"
}

// Returns an image's layers, lowest first, or none if there's no such image.
pub fn Store.layers_of(self, name: ImageName) -> List<Digest>? {
  path = @manifest_path(name)
  saved = io.read(path) catch io.Error { reason: :missing, .. } { return none }
  manifest = json.decode<Manifest>(saved) catch _ { fail Damaged { file: path.display() } }
  manifest.layers
}

pub fn Store.changes_of(self, id: Digest) -> Index<SavedChanges> { read_index(@changes_path(id)) }
pub fn Store.offsets_of(self, id: Digest) -> Index<SavedOffsets> { read_index(@offsets_path(id)) }

// A T as it was saved. Decoding is a step of its own, so that another thread can do it. The bytes
// begin with the digest of the rest, since a damaged name would still read as a name.
pub type Index<T> { file: Text, saved: List<u8> }

fn save_index<T: Bytes<bytes.Anywhere>>(path: Path, value: T) {
  encoded = bytes.encode(value)
  io.save(path, concat([Digest.of(encoded).bytes, encoded]))
}

fn read_index<T>(path: Path) -> Index<T> { Index { file: path.display(), saved: io.read(path) } }

pub fn Index.decode<T: Bytes<bytes.Anywhere> + Owned>(self) -> T {
  encoded = @saved.slice(32, @saved.size) else fail Damaged { file: @file }
  if not @saved.starts_with(Digest.of(encoded).bytes) { fail Damaged { file: @file } }
  bytes.try_decode<T>(encoded) else fail Damaged { file: @file }
}

// Only one Writer of a store exists at a time, across all processes.
pub unique type Writer { store: Store, lock: io.Lock }

// Creates the store if it's missing, and waits for any other Writer to finish.
pub fn Store.writer(self) -> Writer {
  for name in ["images", "layers", "index"] { io.make_folders("{@folder}/{name}") }
  Writer { store: self, lock: io.lock("{@folder}/") }
}

// The archive is read just once, so it may be a pipe. A layer that's here already is written again,
// which repairs any damage to it.
pub fn Writer.add_layer(self, archive: Path) -> Digest {
  var input = io.reader(archive), hash = Sha256.new()
  var scanned = Layer { changes: [], offsets: Offsets() }
  incoming: Path = "{@store.folder}/incoming"
  io.save_with(incoming, add => {
    scanned = layer.scan(() => {
      chunk = try input.next()
      hash.add(chunk)
      add(chunk)
      chunk
    })
  })

  id = Digest { bytes: hash.digest() }
  Layer { changes, offsets } = take scanned
  io.rename(incoming, "{@store.archives()}/{id}")
  save_index(@store.changes_path(id), SavedChanges { changes })
  save_index(@store.offsets_path(id), SavedOffsets { offsets })
  id
}

// `stack` is what the layers give.
pub fn Writer.name_image(self, name: ImageName, layers: [Digest], stack: ProofOnly<Tree>) {
  proved require stack.has_short_parts()

  io.save(@store.manifest_path(name), json.encode(Manifest { layers }))
}

expect is_image_name("library/app:1.2")
expect not is_image_name("") and not is_image_name("..") and not is_image_name("a+b")
