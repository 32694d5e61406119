// Removes a tree that's unfinished or has been replaced.
import file_details
import io
import ./mounts { Mount }

// Each open level takes a handle, and the runtime checks a handle's whole path at every call. So a
// folder that's deeper than this is moved to the top of the tree, and removed from there.
const max_open_levels = 32

// Removes all that it can, and then fails if anything is left. It doesn't use `remove_tree`, which
// enters a bind mount that lies in a folder where this user can't write.
pub fn discard(parent: io.Folder, name: Str) {
  // If a swap gave the tree this name, a power cut mustn't undo that once part of the tree is gone.
  claim before io.Folder.sync(synced, part) { identical(synced, parent) and part == "" }
  claim before unlock(_, _, _) { io.Folder.sync returned _ }
  claim before io.Folder.remove(_, _, _) { io.Folder.sync returned _ }

  if not parent.exists(name) { return }
  parent.sync()

  mount = Mount.of(parent.handle)
  var first_failure: io.Error? = none
  if unlock(parent, name, mount) {
    top = parent.subfolder(name)
    var removal = Removal { top, mount, pending: top.list_names() }
    while removal.pending.pop() is some(next) { removal.remove(top, next, level: 0) }
    first_failure = removal.first_failure
  }

  parent.remove(name) catch kept { fail (first_failure else kept) }
}

type Removal {
  top: read io.Folder,
  mount: Mount,
  pending: List<Text>,  // the names in `top` that are still to be removed
  last_number: Int = 0,
  first_failure: io.Error? = none,
}

// allow(may-not-terminate): `level` goes up by one at each call, and stops at `max_open_levels`.
fn Removal.remove(edit self, folder: io.Folder, name: Str, level: Int) {
  @empty(folder, name, level) catch kept { @first_failure = @first_failure else kept }
  folder.remove(name, durable: false) catch kept { @first_failure = @first_failure else kept }
}

fn Removal.empty(edit self, folder: io.Folder, name: Str, level: Int) {
  if not unlock(folder, name, @mount) { return }
  if level >= max_open_levels { return @move_to_top(folder, name) }

  inner = folder.subfolder(name)
  for child in inner.list_names() { @remove(inner, child, level + 1) }
}

fn Removal.move_to_top(edit self, folder: io.Folder, name: Str) {
  @last_number += 1
  while @top.exists("{@last_number}") { @last_number += 1 }
  folder.rename(name, "{@last_number}", durable: false, into: @top)
  @pending.push("{@last_number}")
}

// Returns whether `path` is a folder on this mount, and if so lifts a mode that forbids emptying
// it. A file's mode is left alone, since it may have a name elsewhere.
fn unlock(top: io.Folder, path: Str, mount: Mount) -> Bool {
  about = file_details.metadata_in(top, path) else return false
  if about.kind is not :folder or about.device != mount.device { return false }

  // A folder that can't be opened yet is judged by its device until it has been unlocked.
  is_ours = mount.has(top.subfolder(path).handle) catch io.Error { reason: :denied, .. } { true }
  if not is_ours or (about.mode & 0o700) == 0o700 { return is_ours }

  {
    file_details.set_metadata(top, path, mode: about.mode | 0o700)
    mount.has(top.subfolder(path).handle)
  } catch io.Error { reason: :denied, .. } {
    false
  }
}
