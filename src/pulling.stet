// Pulls an image into a folder on a host.
import file_details
import io
import settings { Peer }
import ./building { Leeway }
import ./client { Plan }
import ./digest { Digest }
import ./discarding { discard }
import ./excluding
import ./layer_folder { LayerReader }
import ./piece { Checked, Piece }
import ./pull_folder { PullFolder }
import ./reusing { Reused }
import ./sources
import ./spool { Spool }
import ./store { ImageName }

pub data Job {
  server: Peer,
  image: ImageName,
  held: List<Path>,
  reuse: List<Path>,
  into: Path,
  replace: Bool,
  exclude: Set<Text>,
  leeway: Leeway,
}

// The sizes count each distinct piece once.
pub data Summary { names: Int, fetched: Int, copied: Int, resumed: Int }

pub Summary is Shown {
  fn text(self) -> Text {
    "{@names} names: {@fetched} bytes fetched, {@copied} copied, {@resumed} resumed"
  }
}

pub type Failure = finished_already | not_a_folder | changed

pub Failure is Shown {
  fn text(self) -> LogLine {
    match self {
      :finished_already => "the folder already has a rootfs (see --replace)"
      :not_a_folder => "rootfs isn't a folder, so it can't be replaced"
      :changed =>
        "a held layer, a reused file or the spool changed during the pull, so pull again to resume"
    }
  }
}

pub fn pull(job: Job) -> Summary {
  // It gathers and builds by its job's plan, with no more leeway than the user gave.
  claim before plan_for(planned, _) { identical(planned, job) }
  claim before gather(_, followed, _, _) {
    last plan_for returned plan and identical(followed, plan)
  }

  claim before building.build(_, survivors, leeway, _) {
    last plan_for returned plan and survivors == plan.survivors and leeway == job.leeway
  }

  // Only a tree that has been built gets the final name, and only on request from an old one.
  claim before PullFolder.finish_tree(_, top, has_old_tree) {
    (job.replace or not has_old_tree)
      and any building.build(built, _, _, _) returned _ { identical(built, top) }
  }

  claim PullFolder.finish_tree.calls.size <= 1 and (fails or PullFolder.finish_tree returned _)
  claim never uses io.Folder.sync_tree except [PullFolder.finish_tree]
  claim never uses io.Folder.rename_new except [PullFolder.finish_tree]
  claim never uses io.Folder.swap except [PullFolder.finish_tree]
  claim before io.Folder.rename(_, _, to, _, _) { to != "rootfs" }
  claim before discard(_, name) { name == "rootfs.partial" }

  // A file is only written to if it had no other name when it was last looked at.
  claim before io.File.add(file, _) { has_one_name(file) }
  claim before io.File.write_at(file, _, _) { has_one_name(file) }
  claim before io.File.resize(file, _) { has_one_name(file) }
  claim never uses Fs.write except [io.File.add, io.File.write_at]
  claim never uses Disk.resize except [io.File.resize]
  claim never uses Disk.truncate_and_reopen

  // All that's fetched is chosen by one call of `gather`.
  claim never uses client.fetch except [gather]
  claim gather.calls.size <= 1

  var reused = open_reused(job)
  folder = PullFolder.open(job.into)
  has_old_tree = check_old_tree(folder, job.replace)
  if has_old_tree { reused.insert(0, Reused.open(folder.tree_path())) }

  held = layer_folder.locate(job.held)
  plan = plan_for(job, held.keys())
  var supply = Supply { held, reused, spool: Spool.open(folder) }
  summary = gather(job, plan, edit supply, folder)

  top = folder.start_tree()
  building.build(
    top,
    plan.survivors,
    job.leeway,
    wanted => supply.read(plan, wanted) else fail Failure.changed,
  )
  folder.finish_tree(top, has_old_tree)
  summary
}

spec fn has_one_name(file: io.File) -> Bool {
  last file_details.metadata_of<io.File>(seen) returned about
    and identical(seen, file)
    and about.links <= 1
}

fn plan_for(job: Job, held: [Digest]) -> Plan {
  // It has all that isn't excluded of a plan for this image.
  claim if succeeds {
    any client.request_plan(_, image, _) returned whole {
      image == job.image
        and if job.exclude.is_empty() {
          result.survivors == whole.survivors
        } else {
          excluding.is_rest_of(result.survivors, whole.survivors, job.exclude)
        }
    }
  }

  claim if succeeds {
    last excluding.leave_out returned rest and identical(result, rest)
  }

  // It has no excluded name, and no piece for the sake of one.
  claim if succeeds { excluding.has_none_of(result.survivors, job.exclude) }
  claim if succeeds and not job.exclude.is_empty() {
    every part in result.pieces() { sources.survives(part, result.survivors) }
  }

  excluding.leave_out(client.request_plan(job.server, job.image, held), job.exclude)
}

// Returns whether there's an old tree, and fails if that can't be replaced.
fn check_old_tree(folder: PullFolder, may_replace: Bool) -> Bool {
  found = folder.find_tree() else return false
  if not may_replace {
    // The last run may have been stopped just before it did this.
    if not has_unfinished_upgrade(folder) { folder.remove_spool() }
    fail Failure.finished_already
  }

  if found.kind is not :folder { fail Failure.not_a_folder }
  true
}

// Whether the spool has a piece that can't be found in the finished tree.
fn has_unfinished_upgrade(folder: PullFolder) -> Bool {
  received = spool.leftover_pieces(folder) else return false
  var finished = Reused.open(folder.tree_path()) catch _ { return not received.is_empty() }
  finished.search(received, skipped: [])
  received.any(part => not finished.has(part))
}

// A folder that this pull clears away is left out, since it will be gone before the build.
fn open_reused(job: Job) -> List<Reused> {
  job.reuse.filter_map(path => {
    reused = Reused.open(path)
    if pull_folder.will_clear(job.into, path) { none } else { reused }
  })
}

// Fetches whatever the host can't supply, which includes any piece that's damaged in a held layer.
fn gather(job: Job, plan: Plan, edit supply: Supply, folder: PullFolder) -> Summary {
  // It asks for a piece only if the spool lacks it and reading it from a held layer gave nothing.
  claim before client.fetch(_, _, asked, _) {
    every part in asked {
      not (old supply).spool.has(part) and Supply.read(wanted: part) returned none
    }
  }

  // It searches the reused folders for all such pieces, and asks for just those that aren't found,
  // no more often than the plan lists them.
  claim before search_reused(_, wanted, _) {
    every part in plan.pieces() { wanted.has(part) or is_on_host(part, (old supply).spool) }
  }

  claim before client.fetch(_, _, asked, _) {
    (last search_reused returned left and asked == left)
      and every part: Piece { asked.count_of(part) <= plan.pieces().count_of(part) }
  }

  claim before Supply.read(_, followed, _) { identical(followed, plan) }
  claim client.fetch.calls.size <= 1
  claim if succeeds { client.fetch returned _ }

  job.leeway.check_supported(plan.survivors)
  var lacking = List<Piece>(), copied = 0, resumed = 0
  pieces = plan.pieces()
  for at, needed in pieces {
    // No piece so far has been dropped.
    invariant every part in pieces[..at] { lacking.has(part) or is_on_host(part, supply.spool) }
    invariant every part: Piece { lacking.count_of(part) <= pieces[..at].count_of(part) }

    if supply.spool.has(needed) {
      resumed += needed.size
    } else if supply.read(plan, needed) is not none {
      copied += needed.size
    } else {
      lacking.push(needed)
    }
  }

  unfound = search_reused(edit supply.reused, lacking, folder)
  client.fetch(job.server, job.image, unfound, content => supply.spool.add(content))
  fetched = unfound.sum(each => each.size)
  Summary {
    names: plan.survivors.sum(survivor => survivor.names.size),
    fetched,
    copied: copied + lacking.sum(each => each.size) - fetched,
    resumed,
  }
}

// Returns the pieces that none of the folders has.
fn search_reused(edit folders: [Reused], wanted: [Piece], folder: PullFolder) -> List<Piece> {
  claim if succeeds {
    every part: Piece {
      result.has(part) == (wanted.has(part) and not is_found(part, folders))
        and result.count_of(part) <= wanted.count_of(part)
    }
  }

  var lacking = copy wanted
  for at in 0..folders.size {
    folders[at].search(lacking, skipped: folder.unfinished_work())
    lacking.retain(part => not folders[at].has(part))
  }

  lacking
}

spec fn is_found(part: Piece, folders: [Reused]) -> Bool {
  any folder in folders { folder.has(part) }
}

spec fn is_on_host(part: Piece, received: Spool) -> Bool {
  received.has(part) or Supply.read(wanted: part) returned some(_)
}

// The pieces that are on this host.
type Supply {
  held: Map<Digest, Path>,  // the folder of each held layer
  reader: LayerReader = LayerReader.new(),
  reused: List<Reused>,
  spool: Spool,
}

fn Supply.read(edit self, plan: Plan, wanted: Piece) -> Checked? {
  claim if succeeds and result is some(found) { found.piece == wanted }

  // It doesn't give up on a piece of a held layer without trying the place that the plan gives.
  claim if succeeds and result is none and not @spool.has(wanted) {
    if plan.local.get(wanted) is some(place) and @held.has(place.layer) {
      LayerReader.read(_, _, wanted, place) returned none
    }
  }

  claim identical(@held, old @held)

  if @spool.has(wanted) { return @spool.read(wanted) }
  for edit reused in @reused {
    if reused.read(wanted) is some(content) { return content }
  }

  place = try plan.local.get(wanted)
  @reader.read(try @held.get(place.layer), wanted, place)
}
