// The folder that a pull works in. Only this module knows the three names that a pull uses there.
import file_details
import io
import unix { Metadata }
import ./discarding { discard }
import ./writing

// The pieces that have been received so far.
const spool_name = "spool"

// The finished tree.
const tree_name = "rootfs"

// Whatever is unfinished, which any pull may clear away: the new tree while it's being built, the
// old one while it's being removed, or a copy of the spool while that's being made.
const partial_name = "rootfs.partial"

// No other pull can use the folder until this is dropped.
pub type PullFolder { path: Path, opened: io.Folder, lock: io.Lock }

pub type Failure = in_use | no_swap

pub Failure is Shown {
  fn text(self) -> LogLine {
    match self {
      :in_use => "another pull is using the folder"
      :no_swap => "the disk can't swap two folders in one step, so rootfs wasn't replaced"
    }
  }
}

pub data OldTreeLeft { path: Text, cause: io.Error }

pub OldTreeLeft is Shown {
  fn text(self) -> LogLine {
    "the new tree is in place, but the rest of the old one lies in {@path} ({@cause})"
  }
}

// Makes the folder if it's missing.
pub fn PullFolder.open(path: Path) -> PullFolder {
  opened = io.Folder.open_or_create(path)
  lock = opened.lock(wait: 0s) catch io.Error { reason: :busy, .. } { fail Failure.in_use }
  PullFolder { path, opened, lock }
}

// These spell their names out, since a path takes a constant for data, and has stricter rules for a
// link or a device that data names.
pub fn PullFolder.spool_path(self) -> Path { "{@path}/spool" }
pub fn PullFolder.tree_path(self) -> Path { "{@path}/rootfs" }

// Whether a pull into the folder `into` would clear `path` away. It's asked before that's opened.
pub fn will_clear(into: Path, path: Path) -> Bool {
  partial: Path = "{into}/{partial_name}"
  file_details.metadata(partial, follow: false)?.kind == :folder and io.is_within(path, partial)
}

// Describes the spool and the partial tree, if they're there.
pub fn PullFolder.unfinished_work(self) -> List<Metadata> {
  [spool_name, partial_name].filter_map(name => file_details.metadata_in(@opened, name))
}

pub fn PullFolder.find_tree(self) -> io.Stat? { @opened.stat(tree_name) }

// Returns an empty folder to build the new tree in.
pub fn PullFolder.start_tree(self) -> io.Folder {
  discard(@opened, partial_name)
  @opened.make_folders(partial_name)
  @opened.subfolder(partial_name)
}

// Gives the tree from `start_tree` its final name, and removes the old tree and the spool.
pub fn PullFolder.finish_tree(self, top: io.Folder, has_old_tree: Bool) {
  // The tree only gets its final name after all of it has been synced.
  claim before io.Folder.sync_tree(synced, part) { part == "" and identical(synced, top) }
  claim before io.Folder.rename_new(_, _, _, _, _) { io.Folder.sync_tree returned _ }
  claim before io.Folder.swap(_, _, _, _) { has_old_tree and io.Folder.sync_tree returned _ }
  claim if succeeds {
    io.Folder.rename_new returned _ or io.Folder.swap returned true
  }

  // A tree that was swapped out isn't forgotten.
  claim after io.Folder.swap(_, _, _, _) returned true { fails or discard returned _ }

  top.sync_tree()
  if has_old_tree { @swap_trees() } else { @opened.rename_new(partial_name, tree_name) }
  @remove_spool()
}

fn PullFolder.swap_trees(self) {
  // `discard` syncs the swap, so a failure here means that the old tree is still in place.
  if not @opened.swap(partial_name, tree_name, durable: false) { fail Failure.no_swap }
  discard(@opened, partial_name) catch cause {
    fail OldTreeLeft { path: @opened.name_of(partial_name), cause }
  }
}

// What may lie under the spool's name.
pub type FoundSpool =
  | nothing
  | link         // It's never followed, so it has no pieces.
  | shared_file  // It has other names, so it's never written to.
  | other        // It's a file with one name, or else using it fails and it stays.

pub fn PullFolder.find_spool(self) -> FoundSpool {
  about = file_details.metadata_in(@opened, spool_name) else return :nothing
  match about.kind {
    :link => :link
    :file if writing.is_shared(about) => :shared_file
    else => :other
  }
}

// Unlike `io.open`, this fails on a pipe, whose first read would wait for a writer.
pub fn PullFolder.open_spool_to_read(self) -> io.File { @opened.open(spool_name) }

// Writes a new spool, and opens it. It only gets its name once it's whole, so no piece is lost if
// the pull is cut off.
pub fn PullFolder.replace_spool<E>(
  self,
  count: Size,
  chunk_at: fn(Size) -> List<u8> fails E,
) -> io.File {
  discard(@opened, partial_name)
  writing.write_new(@opened, partial_name, count, chunk_at)
  @opened.rename(partial_name, spool_name)
  @opened.open_to_write(spool_name, create: false)
}

pub fn PullFolder.remove_spool(self) { @opened.remove(spool_name) }
