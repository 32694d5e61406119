# Notes

## Open questions
- Should `--unprivileged` also try other systems' ACLs, such as `system.nfs4_acl`? The owner named only
  the two POSIX ones, so rule 17 is read as meaning those, and the option leaves the others out.

## Rules that must always hold
1. The tree that I get is exactly what applying every layer in order would give, less the names
   that I excluded.
2. Content with no surviving name is never sent, even to a host that asks for it.
3. Deleting, replacing or excluding one name of a file never takes the file from its other names.
4. I'm never sent bytes that I have: not those in a layer that I hold, not those from a pull that
   was cut off, and not the same piece twice. A piece that's damaged in a held layer may be fetched,
   even if another has it.
5. A damaged piece never gets into my tree, whether the server, the network or my own disk damaged it.
6. My tree appears whole or not at all, and pulling again finishes the job.
7. No image and no server can make a pull write outside the folder that I named.
8. What a layer deletes or empties through a lower layer's link is gone from my tree, and is never
   sent unless another name keeps it.
9. `--skip-unsupported` never leaves out anything that this program could have made.
10. An image that `add` refuses never replaces the one that I had. A disk error at its last step is no
    refusal, and may leave either image.
11. Whatever a reused folder has in it, my tree is exactly what a fresh pull gives, and I'm never sent
    a piece that the rules for reuse find there.
12. Reusing a folder changes nothing in it but times of access, apart from the pull's own work in the
    folder that I pull into.
13. With `--replace`, `rootfs` is at every moment the whole old tree or the whole new one, even after a
    crash or a power cut.
14. My tree has no name at or below one that I excluded.
15. A pull without `--exclude` leaves nothing out of its plan, whatever an earlier pull excluded.
16. A pull never changes the content of a file that has a name outside my folder.
17. Unless I give `--skip-unsupported`, each ACL that my image has as an extended attribute arrives, or
    the pull fails.
18. Spreading my held layers over several folders never changes what I'm sent.

## Other rules
Applying layers:
- A write follows symbolic links, with the top of the image as `/`. So `lib/x` goes into the target of
  the link `lib`, as in an unpacker, where overlayfs would hide the link.
- A whiteout acts where it stands in its archive. So a layer that writes `lib/x` and then deletes the
  link `lib` leaves x in the link's target, and is refused if `lib` is a file.
- A whiteout never removes what its own layer wrote, even a link that it only listed again.
- Both kinds of whiteout follow a link that still has the target that a lower layer gave it. Replacing
  it with a link of the same target, byte for byte, changes nothing there, even by a hard link.
- A link that the whiteout's layer put where there was none, or gave another target, isn't followed.
  That holds even if the layer deleted the old link first, or later puts the old target back.
- Emptying a link that's followed empties the folder that it leads to, and the link stays. If it
  leads to a file or to nothing, nothing is removed. A loop is refused.
- So a layer that empties a link before listing it as a folder empties the link's target.
- An emptied link that lies in the folder that it leads to, as `bin/X11` may, goes with the rest, unless
  the whiteout's layer has listed it again.
- A folder that's written into but never listed gets mode 755, owner 0 and time 0. If a lower layer
  has it, it keeps that layer's attributes, even if a whiteout for it comes later in the archive.
- A hard link names the file that its target has at that moment, which may be a lower layer's. The
  attributes in the link's own entry are ignored.
- `add` refuses a name with `..`, a name below a whiteout or a file, a hard link to a folder or to
  nothing, a sparse file, and an archive that lacks its end marker or has data after it.
- It also refuses a name of over 4,094 bytes, one that leads through over 40 links, a link's target
  of over 4,095 bytes, an extension header of over 1 MiB, and an attribute's name that isn't UTF-8.
- It refuses an image if any part of a surviving name has over 255 bytes on disk, and says which name.
  One that a higher layer deletes is accepted. An image that's in the store already isn't checked.
- Extension headers are read as Go reads them. Only an entry's last pax header counts, a GNU long name
  outranks it, and an empty value overrides nothing. Global headers, and what `tar --acls` and
  `tar --selinux` add, are ignored.
- `add` doesn't judge whether a host can set an attribute. Unlike Go, it doesn't guess at a name whose
  start an older writer put in the wrong field of a GNU header, so such a file lands in another folder.

Serving:
- Anyone who reaches the port may pull any image, and requests have no quota. The cache keeps about
  500 MB of images. Beyond that, each image that's being read stays in memory, once.
- The operator adds images on the server's machine, and answers for what a layer costs in memory and
  time. A 5 KB entry with the deepest name takes 4 MB of memory and of plan.
- Nothing is ever removed from a store, not even the layers of an image that was refused or replaced.
- A stored image's layers are applied by today's rules each time that it's loaded. If those refuse
  it, hosts get `store_fault`.
- A request is answered for the image as it was when the request came. If that changes during a pull,
  the pull either delivers the old tree or fails, and the next one reuses what it fetched.
- A request may be up to 1 MiB, which is about 15,000 held layers.
- A host gets `busy` after waiting a minute for any one turn: at loading its image, at room for its
  plan, or at searching one of its held layers.
- A host has 30 minutes to read a plan. One that stops reading for a minute is cut off sooner.
- A held layer that the store has never had is ignored. One whose index in the store is damaged gets
  `store_fault`, even if it belongs to another image.
- Adding an image again repairs any damage to its files in the store.

Pulling:
- A pull that resumes reads the whole plan again, and builds the tree again.
- A piece is only tried in one held layer. A held layer that the pull would copy from, but that can't
  be read, fails the pull. So does one that's a symbolic link out of its held folder.
- Fetched pieces are on the disk twice until the pull ends. A power cut may lose the latest of them,
  which are then fetched again. So are all those after a damaged length in the spool.
- A pull that fails on an extended attribute names it and its file, and also `--skip-unsupported` if
  that would help. It doesn't help with a full disk, a lack of rights, or a value that's too large,
  such as a Mac's resource fork of over 64 KiB.
- If an entry's mode and its access ACL disagree, the mode decides the rights of the owner, the mask and
  others, as after a `chmod`.
- A tree doesn't inherit the ACLs of the folder that it's pulled into.
- A `spool` that this user can't read fails the pull. So does one that they can't write, unless it has
  another name.
- A `spool` that has another name is copied, which takes that much room again. Its pieces count as resumed.
- If a snapshot links to a file that a pull is writing, the pull writes a new one. Only a write
  that's under way as the link is made, of one piece at most, still reaches the snapshot.
- A pull fails if another pull is using its folder.
- A pull that's refused for want of `--replace` removes a leftover spool, unless that has a piece which
  isn't found in rootfs. So forgetting the option loses nothing of an unfinished upgrade.
- A store, and a folder that `--into` creates, are private to the user who made them.

Reusing and replacing:
- A piece comes from the spool, else a held layer, else the first reused file that has it: in the tree
  that's being replaced, and then in the folders in the order given. The search ends once none is lacking.
- If that file no longer has the piece when the tree is built, the pull fails, even if another has it.
- A reused folder that can't be listed and entered fails the pull, even if no piece is lacking. One
  that's in the pull's own `rootfs.partial` gives nothing.
- `--replace` fails if this user can't read `rootfs` itself.
- A folder that `--reuse` or `--held` names has to be there on every run, even if an earlier run's swap
  removed it.
- A reused folder may itself be a symbolic link, unless that lies in the pull's folder and leads out of it.
- If a folder's names change while the search is over about 64 levels below it, the rest may be passed over.
- Searching nested folders takes time with the square of their depth: about 4 s for 10,000 levels of `d`.
- A file that the disk fails to read is passed over from there on. Running out of open files fails the pull.
- Any mount counts as another file system, even a bind mount from the same disk. So does a Btrfs subvolume.
- That the disk can't swap is only found once the new tree is built. It's left in `rootfs.partial`.
- What's left of an old tree lies in `rootfs.partial`. Until it can be removed, later pulls there fail.
  What lay over 32 levels down may by then have been moved into a numbered folder at its top.

Excluding:
- A file that has a hard link outside the excluded names is made under that name. A piece is left out
  only if no file that's made has it.
- An excluded name is read as a layer's are, so `usr//doc` and `usr/./doc` mean `usr/doc`, and `/./` is
  the top. Its parts are compared byte for byte. One that starts with a dash is written as `./-x`.
- Excluding doesn't narrow the search for pieces. What a replaced or reused tree has under an excluded
  name can still supply a file that's made.
- What an unfinished pull fetched for a name that's now excluded isn't counted, and goes with the spool.
- A pull with `--exclude` fails if the plan spells a name in a way that this server never does, such as
  `usr//doc`, since that could hide an excluded name.
