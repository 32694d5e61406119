// Writes files that a snapshot, such as `cp -al` makes, may give another name at any moment.
import file_details
import io
import unix { Metadata }

pub fn is_shared(about: Metadata) -> Bool { about.links > 1 }

// Makes a file out of `count` chunks. One that becomes shared is left to its other names as it is,
// and the work starts again.
pub fn write_new<E>(
  folder: io.Folder,
  name: Str,
  count: Size,
  chunk_at: fn(Size) -> List<u8> fails E,
) {
  var file = folder.create_new(name, replacing: none), written: Size = 0
  while written < count {
    chunk = chunk_at(written)
    if is_shared(file_details.metadata_of(file)) {
      folder.remove(name, durable: false)
      file = folder.create_new(name, replacing: none)
      written = 0
    } else {
      file.add(chunk)
      written += 1
    }
  }

  file.close()
}
