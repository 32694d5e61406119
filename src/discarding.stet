// Removes a tree that's unfinished or has been replaced.
import file_details
import io
import ./mounts { Mount }

// Removes all that it can, and then fails if anything is left. It doesn't use `remove_tree`, which
// enters a bind mount that lies in a folder where this user can't write.
pub fn discard(parent: io.Folder, name: Str) {
  // If a swap gave the tree this name, a power cut mustn't undo that once part of the tree is gone.
  claim before io.Folder.sync(synced, part) { identical(synced, parent) and part == "" }
  claim before unlock(_, _, _) { io.Folder.sync returned _ }
  claim before io.Folder.remove(_, _, _) { io.Folder.sync returned _ }

  if not parent.exists(name) { return }
  parent.sync()

  mount = Mount.of(parent.handle)
  var first_failure: io.Error? = none
  if unlock(parent, name, mount) {
    top = parent.subfolder(name)
    entries = top.walk(
      enter: path => unlock(top, path, mount),
      on_failure: (_, unlisted) => first_failure = first_failure else unlisted,
    )
    for entry in reverse entries {
      top.remove(entry.name, durable: false) catch kept { first_failure = first_failure else kept }
    }
  }

  parent.remove(name) catch kept { fail (first_failure else kept) }
}

// Returns whether `path` is a folder on this mount, and if so lifts a mode that forbids emptying
// it. A file's mode is left alone, since it may have a name elsewhere.
fn unlock(top: io.Folder, path: Str, mount: Mount) -> Bool {
  about = file_details.metadata_in(top, path) else return false
  if about.kind is not :folder or about.device != mount.device { return false }

  // A folder that can't be opened yet is judged by its device until it has been unlocked.
  is_ours = mount.has(top.subfolder(path).handle) catch io.Error { reason: :denied, .. } { true }
  if not is_ours or (about.mode & 0o700) == 0o700 { return is_ours }

  {
    file_details.set_metadata(top, path, mode: about.mode | 0o700)
    mount.has(top.subfolder(path).handle)
  } catch io.Error { reason: :denied, .. } {
    false
  }
}
