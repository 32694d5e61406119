// Removes a tree that's unfinished or has been replaced.
import file_details
import io
import unix { Metadata }
import ./mounts { Mount }

// Each open level takes a handle, and the runtime checks a handle's whole path at every call. So a
// folder that's deeper than this is moved to the top of the tree, and removed from there.
const max_open_levels = 32

// Removes all that it can, and then fails if anything is left. It doesn't use `remove_tree`, which
// enters a bind mount that lies in a folder where this user can't write.
pub fn discard(parent: io.Folder, name: Str) {
  // If a swap gave the tree this name, a power cut mustn't undo that once part of the tree is gone.
  claim before io.Folder.sync(synced, part) { identical(synced, parent) and part == "" }
  claim before open_to_empty(_, _, _) { io.Folder.sync returned _ }
  claim before unlock(_, _, _) { io.Folder.sync returned _ }
  claim before io.Folder.remove(_, _, _) { io.Folder.sync returned _ }

  if not parent.exists(name) { return }
  parent.sync()

  mount = Mount.of(parent.handle)
  first_failure = if open_to_empty(parent, name, mount) is some(top) {
    empty_tree(top, mount)
  } else {
    none
  }

  parent.remove(name) catch kept { fail (first_failure else kept) }
}

// Returns why the first thing that's left couldn't be removed.
fn empty_tree(top: io.Folder, mount: Mount) -> io.Error? {
  var removal = Removal { top, mount, pending: top.list_names() }
  while removal.pending.pop() is some(next) { removal.remove(top, next, level: 0) }
  removal.first_failure
}

type Removal {
  top: read io.Folder,
  mount: Mount,
  pending: List<Text>,  // the names in `top` that are still to be removed
  last_number: Int = 0,
  first_failure: io.Error? = none,
}

// allow(may-not-terminate): `level` goes up by one at each call, and stops at `max_open_levels`.
fn Removal.remove(edit self, folder: io.Folder, name: Str, level: Int) {
  @empty(folder, name, level) catch kept { @first_failure = @first_failure else kept }
  folder.remove(name, durable: false) catch kept { @first_failure = @first_failure else kept }
}

fn Removal.empty(edit self, folder: io.Folder, name: Str, level: Int) {
  if level >= max_open_levels { return @move_to_top(folder, name) }

  inner = open_to_empty(folder, name, @mount) else return
  for child in inner.list_names() { @remove(inner, child, level + 1) }
}

fn Removal.move_to_top(edit self, folder: io.Folder, name: Str) {
  {
    if open_to_empty(folder, name, @mount) is none { return }
  } catch io.Error { reason: :denied, .. } {
    // A folder that this user can't open may still be movable.
  }

  @last_number += 1
  while @top.exists("{@last_number}") { @last_number += 1 }
  folder.rename(name, "{@last_number}", durable: false, into: @top)
  @pending.push("{@last_number}")
}

// Opens `name` with the rights to empty it, or returns none if it isn't a folder on this mount. A
// file is never unlocked, since it may have a name elsewhere.
fn open_to_empty(parent: io.Folder, name: Str, mount: Mount) -> io.Folder? {
  about = try file_details.metadata_in(parent, name)
  if about.kind is not :folder or about.device != mount.device { return none }
  if not is_locked(about) { return open_on_mount(parent, name, mount) }
  if is_known_mount(parent, name, mount) { return none }

  {
    unlock(parent, name, about)
    open_on_mount(parent, name, mount)
  } catch io.Error { reason: :denied, .. } {
    none
  }
}

fn open_on_mount(parent: io.Folder, name: Str, mount: Mount) -> io.Folder? {
  opened = parent.subfolder(name)
  if mount.has(opened.handle) { opened } else { none }
}

// A folder that can't be opened yet is only found to be a bind mount once it has been unlocked.
fn is_known_mount(parent: io.Folder, name: Str, mount: Mount) -> Bool {
  opened = open_on_mount(parent, name, mount) catch io.Error { reason: :denied, .. } {
    return false
  }

  opened is none
}

// To empty a folder, its owner has to list it, change it and enter it.
const owners_rights = 0o700

fn is_locked(about: Metadata) -> Bool { (about.mode & owners_rights) != owners_rights }

fn unlock(parent: io.Folder, name: Str, about: Metadata) {
  file_details.set_metadata(parent, name, mode: about.mode | owners_rights)
}
