// Finds pieces in the files of folders that a host already has, and reads them from there.
import file_trees { WalkAction, WalkEntry }
import io
import system { FsError }
import unix { Metadata }
import ./mounts { Mount }
import ./piece { Checked, Piece, PieceSize }
import ./piece_reader { PieceReader }

pub type Reused {
  top: io.Folder,
  found: Map<Piece, Finding> = Map(),
  reader: PieceReader<Frozen<Text>> = PieceReader.new(),
}

// Where a piece was found. The file's name leads from the top of the reused folder.
data Finding { name: Frozen<Text>, offset: Size }

// Fails unless this user can both list the folder and enter it.
pub fn Reused.open(path: Path) -> Reused {
  claim never uses files except [files.read]

  top = io.Folder.open_to_read(path)
  _ = top.list_names()
  _ = top.exists("any-name") catch unentered { fail top.error("", unentered.reason) }
  Reused { top }
}

pub fn Reused.has(self, wanted: Piece) -> Bool { @found.has(wanted) }

// Notes where the wanted pieces are. It leaves out the files and folders that `skipped` describes.
pub fn Reused.search(edit self, wanted: [Piece], skipped: [Metadata]) {
  claim never uses files except [files.read]

  // No file is read beyond both 64 MiB and 16 times the room that it takes on disk.
  claim before io.File.read_exact(_, at, size) {
    last file_trees.metadata_of returned some(about)
      and at + size <= max(64 << 20, 16 * 512 * about.blocks)
  }

  claim never uses Disk.read_at except [io.File.read_exact]

  var search = Search {
    mount: Mount.of(@top.handle),
    lacking: Set.of(wanted),
    sizes: Set.of(wanted.map(each => each.size)),
    seen: Set.of(skipped.map(about => (about.device, about.inode))),
  }

  search.walk(@top, prefix: "")
  while search.waiting.pop_front() is some(next) {
    search.walk(next.top, next.prefix) catch unread {
      if not is_unreadable(unread.reason) { fail unread }
    }
  }

  @found = take search.found
}

// Whether the failure is the file's, and not this process's.
fn is_unreadable(reason: FsError) -> Bool { reason is not :too_many | :canceled }

type Search {
  mount: Mount,
  lacking: Set<Piece>,
  sizes: Set<PieceSize>,  // A piece of any other size needn't be read.
  seen: Set<(Int, Int)>,  // by device and inode, so that a file with many names is read once
  found: Map<Piece, Finding> = Map(),
  waiting: Deque<Subtree> = Deque(),
}

// A walk that goes much deeper closes the folders above, and is slow to open them all again. So a
// folder at this depth waits for a walk of its own, unless too many are holding a handle already.
const max_walk_depth = 32
const max_waiting = 16

type Subtree { top: io.Folder, prefix: Text }

// `prefix` leads from the reused folder to `top`.
fn Search.walk(edit self, top: io.Folder, prefix: Str) {
  file_trees.walk_in(top, entry => {
    if @lacking.is_empty() { return :stop }
    @visit(top, prefix, entry) catch unread {
      if not is_unreadable(unread.reason) { fail unread }
      :skip
    }
  })
}

fn Search.visit(edit self, top: io.Folder, prefix: Str, entry: WalkEntry) -> WalkAction {
  if entry.event is :failed(reason) { fail file_trees.error_at(entry, reason) }
  if entry.event is not :found(:file | :folder) { return :skip }

  about = file_trees.metadata_of(entry) else return :skip
  if @seen.has((about.device, about.inode)) { return :skip }
  if about.kind is :folder and about.device != @mount.device { return :skip }
  if about.kind is not :folder and is_mostly_holes(about) { return :skip }

  opened = file_trees.open_entry(entry) else return :skip
  if not @mount.has(opened.handle) { return :skip }

  path = system.decode_file_name(entry.relative_path)
  if about.kind is :folder {
    if entry.depth < max_walk_depth or @waiting.size >= max_waiting { return :enter }
    @waiting.push_back(Subtree { top: top.subfolder(path), prefix: "{prefix}{path}/" })
    return :skip
  }

  @cut(opened, about.size, Frozen.of(prefix + path))
  if about.links > 1 { @seen.add((about.device, about.inode)) }
  :skip
}

// Holes take as long to search as data does, and a file may have terabytes of them.
fn is_mostly_holes(about: Metadata) -> Bool {
  about.size > 64 << 20 and about.blocks < about.size.ceil_div(16 * 512)
}

// It stops at `size`, so a file that keeps growing can't hold up the pull.
fn Search.cut(edit self, file: io.File, size: Int, name: Frozen<Text>) {
  for offset in 0..size by piece.max_size {
    if @lacking.is_empty() { return }
    length = min(piece.max_size, size - offset)
    if not @sizes.has(length) { continue }

    content = file.read_exact(offset, length) else return
    next = Piece.of(content)
    if @lacking.swap_remove(next) { @found[next] = Finding { name, offset } }
  }
}

// Returns none if the piece wasn't found, or is no longer where it was.
pub fn Reused.read(edit self, wanted: Piece) -> Checked? {
  claim never uses files except [files.read]
  claim if succeeds and result is some(found) { found.piece == wanted }

  Finding { name, offset } = try @found.get(wanted)
  @reader.read(wanted, name, offset, () => @top.open(name)) catch unread {
    if not is_unreadable(unread.reason) { fail unread }
    none
  }
}
