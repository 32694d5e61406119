// Adds an image to the store.
import error
import ./digest { Digest }
import ./store { ImageName, Store, Writer }
import ./tree { Tree }

// Returns the digests of the layers. The image only gets its name once all of them have been
// applied, so one that conflicts with itself, or has a name that hosts can't make, is never served.
pub fn add_image(images: Store, name: ImageName, archives: [Path]) -> List<Digest> {
  // Nothing is refused once the image has its name.
  claim if fails { Writer.name_image never returned _ }

  writer = images.writer()
  var stack = Tree.new(), layers = List<Digest>()
  for archive in archives {
    {
      id = writer.add_layer(archive)
      stack.apply_layer(images.changes_of(id).decode().changes)
      layers.push(id)
    } catch e {
      fail error.other("can't add {archive.display()}: {e}")
    }
  }

  stack.check_parts() catch e { fail error.other("can't add {name}: {e}") }
  writer.name_image(name, layers, proof_only(stack))
  layers
}
