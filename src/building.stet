// Makes the files, folders and links of a plan on the host's disk.
import file_details
import io
import system { FileTime }
import unix { FileControl }
import ./attributes { Attributes, Extended }
import ./layer
import ./node { Node }
import ./piece { Checked, Piece }
import ./tree { Survivor }
import ./writing

const access_acl = "system.posix_acl_access"
const default_acl = "system.posix_acl_default"

// This is a version number and no entries. Linux removes an ACL that's set to it.
const empty_acl: [u8; 4] = [2, 0, 0, 0]

// The ways in which a user may let the tree differ from the image.
pub data Leeway { unprivileged: Bool = false, skip_unsupported: Bool = false }

// What keeps a node from being made exactly.
type Obstacle = device | attribute(name: Text)

// The runtime can't make a device, and only sets the extended attributes of what it can open.
fn obstacle_to(wanted: Node) -> Obstacle? {
  match wanted.kind {
    :file(_) | :folder => none
    :symlink(_) | :pipe => :attribute((try wanted.attributes.extended.first()).name)
    :char_device(_, _) | :block_device(_, _) => :device
  }
}

spec fn is_supported(wanted: Node) -> Bool {
  match wanted.kind {
    :file(_) | :folder => true
    :symlink(_) | :pipe => wanted.attributes.extended.is_empty()
    :char_device(_, _) | :block_device(_, _) => false
  }
}

pub data UnsupportedDevice { name: Text }

pub UnsupportedDevice is Shown {
  fn text(self) -> LogLine { "can't make the device {@name} (see --skip-unsupported)" }
}

pub data NotSet { path: Text, attribute: Text, reason: system.FsError }

pub NotSet is Shown {
  fn text(self) -> LogLine {
    advice: LogLine = if @reason is :unsupported { " (see --skip-unsupported)" } else { "" }
    "can't set the extended attribute {@attribute} of {@path}: {@reason}{advice}"
  }
}

pub data NotPrivileged { path: Text }

pub NotPrivileged is Shown {
  fn text(self) -> LogLine {
    "this user may not set the owner of {@path} (see --unprivileged)"
  }
}

pub type NotKept = owner(path: Text) | mode(path: Text) | time(path: Text)

pub NotKept is Shown {
  fn text(self) -> LogLine {
    match self {
      :owner(path) => "the disk didn't keep the owner of {path} (see --unprivileged)"
      :mode(path) => "the disk didn't keep the mode of {path}"
      :time(path) => "the disk didn't keep the time of {path} (see --skip-unsupported)"
    }
  }
}

pub fn Leeway.check_supported(self, survivors: [Survivor]) {
  claim if succeeds and not @skip_unsupported {
    every survivor in survivors { is_supported(survivor.node) }
  }

  if @skip_unsupported { return }
  for survivor in survivors {
    obstacle = obstacle_to(survivor.node) else continue
    name = survivor.names[0]
    match obstacle {
      :device => fail UnsupportedDevice { name }
      :attribute(attribute) => fail NotSet { path: name, attribute, reason: :unsupported }
    }
  }
}

// Fills the empty folder `top`, and doesn't sync it. Every name goes through `top`, which refuses
// `..` and follows no link, so the plan needn't be trusted.
pub fn build<E>(
  top: io.Folder,
  survivors: [Survivor],
  leeway: Leeway,
  read_piece: fn(Piece) -> Checked fails E,
) {
  // The only refusal of an attribute that's passed over is "unsupported", and only on request.
  claim if succeeds {
    every FileControl.set_attribute(_, _, _) returned answer {
      answer is :done or (answer is :failed(:unsupported) and leeway.skip_unsupported)
    }
  }

  // Whoever pulls, the disk has accepted every ACL, unless the user let some be left out.
  claim if succeeds and not leeway.skip_unsupported {
    every survivor in survivors { has_set_acls(survivor.node) }
  }

  leeway.check_supported(survivors)
  remove_acls(top)
  folders = survivors.filter(survivor => survivor.node.kind is :folder)
  for folder in folders {
    if folder.names[0] != layer.top { top.make_folders(below_top(folder.names[0]), durable: false) }
  }

  for at, survivor in survivors {
    invariant leeway.skip_unsupported
      or every made in survivors[..at] { made.node.kind is :folder or has_set_acls(made.node) }

    path = below_top(survivor.names[0])
    match survivor.node.kind {
      :folder | :char_device(_, _) | :block_device(_, _) => continue
      :file(pieces) => writing.write_new(top, path, pieces.size, n => read_piece(pieces[n]).bytes)
      :symlink(target) => make_symlink(top, path, target)
      :pipe => make_pipe(top, path)
    }

    set_attributes(top, path, survivor.node, leeway)
    for name in survivor.names[1..] { file_details.make_hard_link_in(top, path, below_top(name)) }
  }

  // Folders come last and innermost first, since a mode may shut us out and a write changes a time.
  for at, folder in reverse folders {
    invariant leeway.skip_unsupported or every made in folders[at..] { has_set_acls(made.node) }

    set_attributes(top, below_top(folder.names[0]), folder.node, leeway)
  }
}

spec fn has_set_acls(made: Node) -> Bool {
  every extended in made.attributes.extended {
    not (extended.name is "system.posix_acl_access" | "system.posix_acl_default")
      or FileControl.set_attribute(_, extended.name, extended.value) returned :done
  }
}

// A new folder inherits its parent's default ACL, and would hand it down to all that's made in it.
fn remove_acls(top: io.Folder) {
  found = file_details.attributes(top) catch io.Error { reason: :unsupported, .. } { return }
  for name in [default_acl, access_acl] {
    if not found.any(listed => listed == name) { continue }
    removed = FileControl.set_attribute(top.handle, name, empty_acl)
    if removed is :failed(reason) { fail top.error("", reason) }
  }
}

fn below_top(name: Str) -> Str {
  if name == layer.top { "" } else { name.trim_prefix("./") }
}

// An image's links lead anywhere in its own root, so their targets are kept byte for byte.
fn make_symlink(top: io.Folder, path: Str, target: Str) {
  top.with_parent(path, (parent, name) => {
    made = FileControl.any_link_in(
      system.raw_name_bytes(target),
      parent.handle,
      system.raw_name_bytes(name),
    )
    if made is :failed(reason) { fail reason }
  })
}

fn make_pipe(top: io.Folder, path: Str) {
  top.with_parent(path, (parent, name) => {
    made = FileControl.make_pipe_in(parent.handle, system.raw_name_bytes(name), 0o600)
    if made is :failed(reason) { fail reason }
  })
}

// The attributes that a build gives a node.
data Settings {
  owner: Owner?,
  extended: List<Extended>,  // in the order in which to set them
  mode: Int?,                // A symbolic link has none.
  modified: FileTime,
}

data Owner { user: Int, group: Int }

fn Settings.of(made: Node) -> Settings {
  Attributes { mode, user, group, modified, extended } = made.attributes

  // The access ACL sets the mode too, so it comes after the other attributes.
  in_order = extended.sorted_by(each => each.name == access_acl)
  Settings {
    owner: Owner { user, group },
    extended: if obstacle_to(made) is none { in_order } else { [] },
    mode: if made.kind is :symlink(_) { none } else { mode },
    modified,
  }
}

fn Settings.drop_privileged(edit self) {
  @owner = none
  @extended.retain(each => may_owner_set(each.name))

  // With the wrong owner, a set-ID bit would lend the rights of whoever pulled the image.
  @mode = @mode.map(bits => bits & 0o1777)
}

fn may_owner_set(attribute: Str) -> Bool {
  attribute.starts_with("user.") or attribute == access_acl or attribute == default_acl
}

// The owner comes first, since changing it clears set-ID bits and capabilities. The mode comes
// last, since it may forbid the other changes.
fn set_attributes(top: io.Folder, path: Str, made: Node, leeway: Leeway) {
  // Each attribute of a file or a folder is tried, with its value, unless the user is unprivileged.
  claim if succeeds and made.kind is :file(_) | :folder and not leeway.unprivileged {
    every extended in made.attributes.extended {
      FileControl.set_attribute(_, extended.name, extended.value) called
    }
  }

  claim if succeeds and is_supported(made) and not leeway.skip_unsupported { has_set_acls(made) }

  var wanted = Settings.of(made)
  if leeway.unprivileged { wanted.drop_privileged() }

  if wanted.owner is some(owner) { set_owner(top, path, owner) }
  for at, extended in wanted.extended {
    // Each so far has been tried, and accepted too unless the user let some be left out.
    invariant every done in wanted.extended[..at] {
      FileControl.set_attribute(_, done.name, done.value) called
        and (leeway.skip_unsupported
          or FileControl.set_attribute(_, done.name, done.value) returned :done)
    }

    set_extended(top, path, made, extended, leeway)
  }

  file_details.set_metadata(top, path, wanted.mode, wanted.modified)
  check_kept(top, path, wanted, leeway)
}

fn set_owner(top: io.Folder, path: Str, owner: Owner) {
  Owner { user, group } = owner
  file_details.set_metadata(
    top,
    path,
    user: user,
    group: group,
  ) catch io.Error { reason: :denied, .. } {
    fail NotPrivileged { path: top.name_of(path) }
  }
}

fn set_extended(top: io.Folder, path: Str, made: Node, extended: Extended, leeway: Leeway) {
  Extended { name, value } = extended
  stored = {
    if path.is_empty() {
      FileControl.set_attribute(top.handle, name, value)
    } else if made.kind is :folder {
      FileControl.set_attribute(top.subfolder(path).into_handle(), name, value)
    } else {
      file = top.open_to_write(path, create: false, durable: false)
      FileControl.set_attribute(file.into_handle(), name, value)
    }
  } catch unopened {
    fail NotSet { path: top.name_of(path), attribute: name, reason: unopened.reason }
  }

  :failed(reason) = stored else return
  if reason is :unsupported and leeway.skip_unsupported { return }
  fail NotSet { path: top.name_of(path), attribute: name, reason }
}

// A system may round a time or drop a set-ID bit, and report no error.
fn check_kept(top: io.Folder, path: Str, wanted: Settings, leeway: Leeway) {
  kept = file_details.metadata_in(top, path) else fail top.error(path, :missing)
  if wanted.owner is some(owner) and (kept.user != owner.user or kept.group != owner.group) {
    fail NotKept.owner(top.name_of(path))
  }

  if wanted.mode is some(mode) and kept.mode != mode { fail NotKept.mode(top.name_of(path)) }

  if not leeway.skip_unsupported and kept.modified != wanted.modified {
    fail NotKept.time(top.name_of(path))
  }
}
