// Where a pull's pieces come from: the spool, else a held layer, else a reused folder, else the
// server. `gather` tries them in that order, and `read` then goes straight to the one that had it.
import settings { Peer }
import ./client { Plan }
import ./digest { Digest }
import ./layer_folder { LayerReader }
import ./piece { Checked, Piece }
import ./pull_folder { PullFolder }
import ./reusing { Reused }
import ./spool { Spool }
import ./store { ImageName }

// The pieces that are on this host.
pub type Supply {
  spool: Spool,
  held: Map<Digest, Path>,  // the folder of each held layer
  reader: LayerReader = LayerReader.new(),
  reused: List<Reused>,
}

pub fn Supply.new(
  take spool: Spool,
  take held: Map<Digest, Path>,
  take reused: List<Reused>,
) -> Supply {
  Supply { spool, held, reused }
}

// These sizes count each distinct piece once.
pub data Gathered { fetched: Int, copied: Int, resumed: Int }

// Fetches whatever the host can't supply, which includes any piece that's damaged in a held layer.
pub fn Supply.gather(
  edit self,
  server: Peer,
  image: ImageName,
  plan: Plan,
  folder: PullFolder,
) -> Gathered {
  // It only searches for a piece, or asks for one, if the spool lacks it and a held layer gave
  // nothing.
  claim before search_reused(_, wanted, _) {
    every part in wanted { is_lacking(part, old @spool) }
  }

  claim before client.fetch(_, _, asked, _) {
    every part in asked { is_lacking(part, old @spool) }
  }

  // It searches the reused folders for all such pieces, and asks for just those that aren't found,
  // no more often than the plan lists them.
  claim before search_reused(_, wanted, _) {
    every part in plan.pieces() { wanted.has(part) or is_on_host(part, old @spool) }
  }

  claim before client.fetch(_, _, asked, _) {
    (last search_reused returned left and asked == left)
      and every part: Piece { asked.count_of(part) <= plan.pieces().count_of(part) }
  }

  claim before Supply.read_held(_, followed, _) { identical(followed, plan) }
  claim client.fetch.calls.size <= 1
  claim if succeeds { client.fetch returned _ }

  var lacking = List<Piece>(), resumed = 0, in_held = 0
  pieces = plan.pieces()
  for at, needed in pieces {
    // No piece so far has been dropped.
    invariant every part in pieces[..at] { lacking.has(part) or is_on_host(part, @spool) }
    invariant every part: Piece { lacking.count_of(part) <= pieces[..at].count_of(part) }

    if @spool.has(needed) {
      resumed += needed.size
    } else if @read_held(plan, needed) is not none {
      in_held += needed.size
    } else {
      lacking.push(needed)
    }
  }

  unfound = search_reused(edit @reused, lacking, folder)
  in_reused = size_of(lacking.filter(part => @reused.any(each => each.has(part))))
  client.fetch(server, image, unfound, content => @spool.add(content))
  Gathered { fetched: size_of(unfound), copied: in_held + in_reused, resumed }
}

spec fn is_lacking(part: Piece, received: Spool) -> Bool {
  not received.has(part) and Supply.read_held(wanted: part) returned none
}

spec fn is_on_host(part: Piece, received: Spool) -> Bool {
  received.has(part) or Supply.read_held(wanted: part) returned some(_)
}

fn size_of(pieces: [Piece]) -> Int { pieces.sum(part => part.size) }

// Returns the pieces that none of the reused folders has.
fn search_reused(edit reused: [Reused], wanted: [Piece], folder: PullFolder) -> List<Piece> {
  claim if succeeds {
    every part: Piece {
      result.has(part) == (wanted.has(part) and not is_found(part, reused))
        and result.count_of(part) <= wanted.count_of(part)
    }
  }

  var lacking = copy wanted
  for at in 0..reused.size {
    reused[at].search(lacking, skipped: folder.unfinished_work())
    lacking.retain(part => not reused[at].has(part))
  }

  lacking
}

spec fn is_found(part: Piece, reused: [Reused]) -> Bool {
  any each in reused { each.has(part) }
}

// Returns none if the piece is no longer where `gather` found it.
pub fn Supply.read(edit self, plan: Plan, wanted: Piece) -> Checked? {
  claim if succeeds and result is some(found) { found.piece == wanted }
  claim if succeeds and result is none and not @spool.has(wanted) {
    has_tried_held(plan, wanted, @held)
  }

  claim identical(@held, old @held)

  if @spool.has(wanted) { return @spool.read(wanted) }

  // A reused folder was only searched for what no held layer gave. So asking it first doesn't
  // change where a piece comes from, and saves reading a damaged layer again.
  for edit reused in @reused {
    if reused.read(wanted) is some(content) { return content }
  }

  @read_held(plan, wanted)
}

fn Supply.read_held(edit self, plan: Plan, wanted: Piece) -> Checked? {
  claim if succeeds and result is some(found) { found.piece == wanted }
  claim if succeeds and result is none { has_tried_held(plan, wanted, @held) }
  claim identical(@held, old @held)

  place = try plan.local.get(wanted)
  @reader.read(try @held.get(place.layer), wanted, place)
}

// If the plan puts the piece in a held layer, that place has been tried and gave nothing.
spec fn has_tried_held(plan: Plan, wanted: Piece, held: Map<Digest, Path>) -> Bool {
  if plan.local.get(wanted) is some(place) and held.has(place.layer) {
    LayerReader.read(_, _, wanted, place) returned none
  } else {
    true
  }
}
