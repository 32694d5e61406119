// Pulls an image into a folder on a host.
import file_details
import io
import settings { Peer }
import ./building { Leeway }
import ./client { Plan }
import ./digest { Digest }
import ./discarding { discard }
import ./excluding
import ./layer_folder
import ./pull_folder { PullFolder }
import ./reusing { Reused }
import ./sources
import ./spool { Spool }
import ./store { ImageName }
import ./supply { Gathered, Supply }

pub data Job {
  server: Peer,
  image: ImageName,
  held: List<Path>,
  reuse: List<Path>,
  into: Path,
  replace: Bool,
  exclude: Set<Text>,
  leeway: Leeway,
}

pub data Summary { names: Int, sizes: Gathered }

pub Summary is Shown {
  fn text(self) -> Text {
    Gathered { fetched, copied, resumed } = @sizes
    "{@names} names: {fetched} bytes fetched, {copied} copied, {resumed} resumed"
  }
}

pub type Failure = finished_already | not_a_folder | changed

pub Failure is Shown {
  fn text(self) -> LogLine {
    match self {
      :finished_already => "the folder already has a rootfs (see --replace)"
      :not_a_folder => "rootfs isn't a folder, so it can't be replaced"
      :changed =>
        "a held layer, a reused file or the spool changed during the pull, so pull again to resume"
    }
  }
}

pub fn pull(job: Job) -> Summary {
  // It gathers and builds by its job's plan, with no more leeway than the user gave.
  claim before plan_for(planned, _) { identical(planned, job) }
  claim before Supply.gather(plan: followed) {
    last plan_for returned plan and identical(followed, plan)
  }

  claim before building.build(_, survivors, leeway, _) {
    last plan_for returned plan and survivors == plan.survivors and leeway == job.leeway
  }

  // Only a tree that has been built becomes rootfs, and it only replaces an old one on request.
  claim before PullFolder.finish_tree(_, top, has_old_tree) {
    (job.replace or not has_old_tree)
      and any building.build(built, _, _, _) returned _ { identical(built, top) }
  }

  // That's done once, and in no other way. No tree is discarded under the name rootfs.
  claim PullFolder.finish_tree.calls.size <= 1 and (fails or PullFolder.finish_tree returned _)
  claim never uses io.Folder.sync_tree except [PullFolder.finish_tree]
  claim never uses io.Folder.rename_new except [PullFolder.finish_tree]
  claim never uses io.Folder.swap except [PullFolder.finish_tree]
  claim before io.Folder.rename(_, _, to, _, _) { to != "rootfs" }
  claim before discard(_, name) { name == "rootfs.partial" }

  // A file is only written to if it had no other name when it was last looked at.
  claim before io.File.add(file, _) { has_one_name(file) }
  claim before io.File.write_at(file, _, _) { has_one_name(file) }
  claim before io.File.resize(file, _) { has_one_name(file) }
  claim never uses Fs.write except [io.File.add, io.File.write_at]
  claim never uses Disk.resize except [io.File.resize]
  claim never uses Disk.truncate_and_reopen

  // All that's fetched is chosen by one call of `gather`.
  claim never uses client.fetch except [Supply.gather]
  claim Supply.gather.calls.size <= 1

  var reused = open_reused(job)
  folder = PullFolder.open(job.into)
  has_old_tree = check_old_tree(folder, job.replace)
  if has_old_tree { reused.insert(0, Reused.open(folder.tree_path())) }

  held = layer_folder.locate(job.held)
  plan = plan_for(job, held.keys())
  var on_host = Supply.new(Spool.open(folder), held, reused)

  // The builder checks this too, but a pull that can't succeed shouldn't fetch anything first.
  job.leeway.check_supported(plan.survivors)
  sizes = on_host.gather(job.server, job.image, plan, folder)

  top = folder.start_tree()
  building.build(
    top,
    plan.survivors,
    job.leeway,
    wanted => on_host.read(plan, wanted) else fail Failure.changed,
  )
  folder.finish_tree(top, has_old_tree)
  Summary { names: plan.survivors.sum(survivor => survivor.names.size), sizes }
}

spec fn has_one_name(file: io.File) -> Bool {
  last file_details.metadata_of<io.File>(seen) returned about
    and identical(seen, file)
    and about.links <= 1
}

fn plan_for(job: Job, held: [Digest]) -> Plan {
  // It has all that isn't excluded of a plan for this image.
  claim if succeeds {
    any client.request_plan(_, image, _) returned whole {
      image == job.image
        and if job.exclude.is_empty() {
          result.survivors == whole.survivors
        } else {
          excluding.is_rest_of(result.survivors, whole.survivors, job.exclude)
        }
    }
  }

  claim if succeeds {
    last excluding.leave_out returned rest and identical(result, rest)
  }

  // It has no excluded name, and no piece for the sake of one.
  claim if succeeds { excluding.has_none_of(result.survivors, job.exclude) }
  claim if succeeds and not job.exclude.is_empty() {
    every part in result.pieces() { sources.survives(part, result.survivors) }
  }

  excluding.leave_out(client.request_plan(job.server, job.image, held), job.exclude)
}

// Returns whether there's an old tree, and fails if that can't be replaced.
fn check_old_tree(folder: PullFolder, may_replace: Bool) -> Bool {
  found = folder.find_tree() else return false
  if not may_replace {
    // The last run may have been stopped just before it did this.
    if not has_unfinished_upgrade(folder) { folder.remove_spool() }
    fail Failure.finished_already
  }

  if found.kind is not :folder { fail Failure.not_a_folder }
  true
}

// Whether the spool has a piece that can't be found in the finished tree.
fn has_unfinished_upgrade(folder: PullFolder) -> Bool {
  received = spool.leftover_pieces(folder) else return false
  var finished = Reused.open(folder.tree_path()) catch _ { return not received.is_empty() }
  finished.search(received, skipped: [])
  received.any(part => not finished.has(part))
}

// A folder that this pull clears away is left out, since it will be gone before the build.
fn open_reused(job: Job) -> List<Reused> {
  job.reuse.filter_map(path => {
    reused = Reused.open(path)
    if pull_folder.will_clear(job.into, path) { none } else { reused }
  })
}
