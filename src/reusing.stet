// Finds pieces in the files of folders that a host already has, and reads them from there.
import file_trees { WalkAction, WalkEntry }
import io
import system
import unix { Metadata }
import ./mounts { Mount }
import ./piece { Checked, Piece, PieceSize }
import ./piece_reader { PieceReader }

pub type Reused {
  top: io.Folder,
  found: Map<Piece, Finding> = Map(),
  reader: PieceReader<Frozen<Text>> = PieceReader.new(),
}

// Where a piece was found. The file's name leads from the top of the reused folder.
data Finding { name: Frozen<Text>, offset: Size }

// Fails unless this user can both list the folder and enter it.
pub fn Reused.open(path: Path) -> Reused {
  claim never uses files except [files.read]

  top = io.Folder.open_to_read(path)
  _ = top.list_names()
  _ = top.exists("any-name") catch unentered { fail top.error("", unentered.reason) }
  Reused { top }
}

pub fn Reused.has(self, wanted: Piece) -> Bool { @found.has(wanted) }

// Notes where the wanted pieces are. It leaves out the files and folders that `skipped` describes.
pub fn Reused.search(edit self, wanted: [Piece], skipped: [Metadata]) {
  claim never uses files except [files.read]

  // No file is read beyond both 64 MiB and 16 times the room that it takes on disk.
  claim before io.File.read_exact(_, at, size) {
    last file_trees.metadata_of returned some(about)
      and at + size <= max(64 << 20, 16 * 512 * about.blocks)
  }

  claim never uses Disk.read_at except [io.File.read_exact]

  var search = Search {
    mount: Mount.of(@top.handle),
    lacking: Set.of(wanted),
    sizes: Set.of(wanted.map(each => each.size)),
    seen: Set.of(skipped.map(about => (about.device, about.inode))),
  }

  search.walk(@top, prefix: "")
  while search.waiting.pop_front() is some(next) {
    _ = unless_unreadable(() => search.walk(next.top, next.prefix))
  }

  @found = take search.found
}

// Returns none if `work` meets a file or a folder that can't be read. It still fails if the fault
// is this process's, and not the file's.
fn unless_unreadable<T: Owned>(work: fn() -> T fails io.Error) -> T? {
  some(work()) catch unread {
    if unread.reason is :too_many | :canceled { fail unread }
    none
  }
}

type Search {
  mount: Mount,
  lacking: Set<Piece>,
  sizes: Set<PieceSize>,  // A piece of any other size needn't be read.
  seen: Set<(Int, Int)>,  // by device and inode, so that a file with many names is read once
  found: Map<Piece, Finding> = Map(),
  waiting: Deque<Subtree> = Deque(),
}

// A walk that goes much deeper closes the folders above, and is slow to open them all again. So a
// folder at this depth waits for a walk of its own, unless too many are holding a handle already.
const max_walk_depth = 32
const max_waiting = 16

type Subtree { top: io.Folder, prefix: Text }

// `prefix` leads from the reused folder to `top`.
fn Search.walk(edit self, top: io.Folder, prefix: Str) {
  file_trees.walk_in(top, entry => {
    if @lacking.is_empty() { return :stop }
    unless_unreadable(() => @visit(top, prefix, entry)) else :skip
  })
}

fn Search.visit(edit self, top: io.Folder, prefix: Str, entry: WalkEntry) -> WalkAction {
  (opened, about) = @open_if_searched(entry) else return :skip
  path = system.decode_file_name(entry.relative_path)
  if about.kind is :folder { return @enter_or_queue(top, prefix, path, entry.depth) }

  @cut(opened, about.size, Frozen.of(prefix + path))
  if about.links > 1 { @seen.add((about.device, about.inode)) }
  :skip
}

fn Search.enter_or_queue(
  edit self,
  top: io.Folder,
  prefix: Str,
  path: Str,
  depth: Int,
) -> WalkAction {
  if depth < max_walk_depth or @waiting.size >= max_waiting { return :enter }
  @waiting.push_back(Subtree { top: top.subfolder(path), prefix: "{prefix}{path}/" })
  :skip
}

// Returns none for whatever a search passes over.
fn Search.open_if_searched(self, entry: WalkEntry) -> (io.File, Metadata)? {
  if entry.event is :failed(reason) { fail file_trees.error_at(entry, reason) }
  if entry.event is not :found(:file | :folder) { return none }

  about = try file_trees.metadata_of(entry)
  if @seen.has((about.device, about.inode)) { return none }
  if about.kind is :folder and about.device != @mount.device { return none }
  if about.kind is not :folder and is_mostly_holes(about) { return none }

  opened = try file_trees.open_entry(entry)
  if @mount.has(opened.handle) { (opened, about) } else { none }
}

// Holes take as long to search as data does, and a file may have terabytes of them. So a file
// that's longer than this is only searched if its length is at most so many times its room on disk.
const max_length_with_any_holes = 64 << 20
const max_length_per_byte_on_disk = 16
const block_size = 512  // the unit of `Metadata.blocks`, on any disk

fn is_mostly_holes(about: Metadata) -> Bool {
  min_blocks = about.size.ceil_div(max_length_per_byte_on_disk * block_size)
  about.size > max_length_with_any_holes and about.blocks < min_blocks
}

// It stops at `size`, so a file that keeps growing can't hold up the pull.
fn Search.cut(edit self, file: io.File, size: Int, name: Frozen<Text>) {
  for offset in 0..size by piece.max_size {
    if @lacking.is_empty() { return }
    length = min(piece.max_size, size - offset)
    if not @sizes.has(length) { continue }

    content = file.read_exact(offset, length) else return
    next = Piece.of(content)
    if @lacking.swap_remove(next) { @found[next] = Finding { name, offset } }
  }
}

// Returns none if the piece wasn't found, or is no longer where it was.
pub fn Reused.read(edit self, wanted: Piece) -> Checked? {
  claim never uses files except [files.read]
  claim if succeeds and result is some(found) { found.piece == wanted }

  Finding { name, offset } = try @found.get(wanted)
  try unless_unreadable(() => @reader.read(wanted, name, offset, () => @top.open(name)))
}
