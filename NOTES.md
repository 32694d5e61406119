# Notes

## Rules that must always hold
1. **My tree is exact.** It's what applying every layer in order would give, less all that's at or
   below a name that I excluded in this pull. Nothing in a reused folder, and no damage on the server,
   the network or my own disk, makes it differ. Deleting, replacing or excluding one name of a file
   never takes the file from its other names.
2. **Nothing that can be made is dropped.** `--skip-unsupported` never leaves out anything that this
   program could have made. Without it, each POSIX ACL that my image has as an extended attribute
   arrives, or the pull fails, even with `--unprivileged`.
3. **Content with no surviving name is never sent,** even to a host that asks for it. That includes what
   a layer deletes or empties through a lower layer's link.
4. **I'm never sent bytes that I have:** not those in a layer that I hold, not those that the rules for
   reuse find, not those from a pull that was cut off, and not the same piece twice. But a piece is only
   tried in one held layer, so if it's damaged there it may be fetched, even if another has it.
   Spreading my held layers over several folders never changes what I'm sent.
5. **My tree is whole.** At every moment, even after a crash or a power cut, `rootfs` is as it was before
   the pull or is the whole new tree. Pulling again finishes the job.
6. **Nothing outside my folder changes.** No image and no server can make a pull write there, and a pull
   never changes the content of a file that has a name there. Reusing a folder changes nothing in it
   but times of access, apart from the pull's own work in the folder that I pull into.
7. **An image that `add` refuses never replaces the one that I had.** A disk error at its last step is no
   refusal, and may leave either image.

## Other rules
Applying layers:
- A write follows symbolic links, with the top of the image as `/`. So `lib/x` goes into the target of
  the link `lib`, as in an unpacker, where overlayfs would hide the link.
- A whiteout acts where it stands in its archive. So a layer that writes `lib/x` and then deletes the
  link `lib` leaves x in the link's target, and is refused if `lib` is a file.
- A whiteout never removes what its own layer wrote, even a link that it only listed again.
- Both kinds of whiteout follow a link just while it has kept the target that a lower layer gave it.
  Replacing it with a link of the same target, byte for byte, keeps that, even by a hard link. Deleting
  it or giving it another target doesn't, even if the layer later puts the old target back.
- A followed link that's emptied stays. If it leads to a file or to nothing, nothing is removed, and a
  loop is refused. One that lies in the folder that it leads to, as `bin/X11` may, goes with the rest,
  unless the whiteout's layer has listed it again.
- A folder that's written into but never listed gets mode 755, owner 0 and time 0. If a lower layer
  has it, it keeps that layer's attributes, even if a whiteout for it comes later in the archive.
- A hard link names the file that its target has at that moment, which may be a lower layer's. The
  attributes in the link's own entry are ignored.
- Extension headers are read as Go reads them. Only an entry's last pax header counts, a GNU long name
  outranks it, and an empty value overrides nothing. Global headers, and what `tar --selinux` adds, are
  ignored. So is a GNU header's prefix field, so a file whose name an older writer began there lands in
  another folder.

Adding:
- `add` refuses a name with `..`, a name below a whiteout or a file, a hard link to a folder or to
  nothing, a sparse file, and an archive that lacks its end marker or has data after it.
- It also refuses a name of over 4,094 bytes, one that leads through over 40 links, a link's target
  of over 4,095 bytes, an extension header of over 1 MiB, and an attribute's name that isn't UTF-8.
  It accepts an attribute that no host can set.
- The limit of 255 bytes on a part of a name counts its bytes on disk, and the refusal says which name.
  It only applies as an image is added.
- The operator adds images on the server's machine, and answers for what a layer costs in memory and
  time. A 5 KB entry with the deepest name takes 4 MB of memory and of plan.
- Nothing is ever removed from a store, not even the layers of an image that was refused or replaced.
- Adding an image again repairs any damage to its files in the store.
- A store, and a folder that `--into` creates, are private to the user who made them.

Serving:
- Requests have no quota. One may be up to 1 MiB, which is about 15,000 held layers.
- The cache keeps about 500 MB of images. Beyond that, each image that's being read stays in memory, once.
- A stored image's layers are applied by today's rules each time that it's loaded. If those refuse
  it, hosts get `store_fault`.
- A request is answered for the image as it was when the request came. If that changes during a pull,
  the pull either delivers the old tree or fails, and the next one reuses what it fetched.
- A host gets `busy` after waiting a minute for any one turn: at loading its image, at room for its
  plan, or at searching one of its held layers.
- A host has 30 minutes to read a plan. One that stops reading for a minute is cut off sooner.
- A held layer that the store has never had is ignored. One whose index in the store is damaged gets
  `store_fault`, even if it belongs to another image.

Where a piece comes from:
- A piece comes from the spool, else a held layer, else the first reused file that has it: in the tree
  that's being replaced, and then in the folders in the order given. The search ends once none is lacking.
- If that file no longer has the piece when the tree is built, the pull fails, even if another has it.
- A held layer that the pull would copy from, but that can't be read, fails the pull. So does one that's
  a symbolic link out of its held folder.
- A folder that `--reuse` or `--held` names has to be there on every run, even if an earlier run's swap
  removed it. A reused folder, or a `rootfs` that's being replaced, fails the pull if it can't be listed
  and entered, even if no piece is lacking.
- A reused folder may itself be a symbolic link, unless that lies in the pull's folder and leads out of
  it. One that's in the pull's own `rootfs.partial` gives nothing.
- If a folder's names change while the search is over about 64 levels below it, the rest may be passed over.
- Searching nested folders takes time with the square of their depth: about 4 s for 10,000 levels of `d`.
- A file that the disk fails to read is passed over from there on. Running out of open files fails the pull.
- Any mount counts as another file system, even a bind mount from the same disk. So does a Btrfs subvolume.

The pull's folder:
- A pull fails if another pull is using its folder.
- A pull that resumes reads the whole plan again, and builds the tree again.
- Fetched pieces are on the disk twice until the pull ends. A power cut may lose the latest of them,
  which are then fetched again. So are all those after a damaged length in the spool.
- A `spool` that has another name is copied, which takes that much room again, and its pieces count as
  resumed. Any other `spool` has to be writable, and one that this user can't read fails the pull.
- If a snapshot links to a file that a pull is writing, the pull writes a new one. Only a write
  that's under way as the link is made, of one piece at most, still reaches the snapshot.
- A pull that's refused for want of `--replace` removes a leftover spool, unless that has a piece which
  isn't found in rootfs. So forgetting the option loses nothing of an unfinished upgrade.
- That the disk can't swap is only found once the new tree is built. It's left in `rootfs.partial`.
- What's left of an old tree lies in `rootfs.partial`. Until it can be removed, later pulls there fail.
  What lay over 32 levels down may by then have been moved into a numbered folder at its top.

Attributes:
- A pull that fails on an extended attribute names it and its file, and also `--skip-unsupported` if
  that would help. It doesn't help with a full disk, a lack of rights, or a value that's too large,
  such as a Mac's resource fork of over 64 KiB.
- If an entry's mode and its access ACL disagree, the mode decides the rights of the owner, the mask and
  others, as after a `chmod`.
- A tree doesn't inherit the ACLs of the folder that it's pulled into.

Excluding:
- An excluded name is read as a layer's are, so `usr//doc` and `usr/./doc` mean `usr/doc`, and `/./` is
  the top. Its parts are compared byte for byte. One that starts with a dash is written as `./-x`.
- What a replaced or reused tree has under an excluded name can still supply a file that's made.
- What an unfinished pull fetched for a name that's now excluded isn't counted, and goes with the spool.
- A pull with `--exclude` fails if the plan spells a name in a way that this server never does, such as
  `usr//doc`, since that could hide an excluded name.
