# Only the Surviving Layers

A TCP server that works out which files survive a container image's stacked layers, and sends only
the surviving bytes that a host lacks. One program has three commands: `add` stores an image,
`serve` answers hosts, and `pull` builds an image's tree on a host.

## Try it
Build it with `stet build`, and put tmp/main on your PATH as `layers`. Then, in bash, in an empty
folder:

```sh
mkdir base update
echo secret > base/key; echo program > base/tool; ln base/tool base/alias
echo hello > update/motd; touch update/.wh.key update/.wh.tool  # deletes key and tool
tar -cf base.tar -C base .; tar -czf update.tgz -C update .

layers add --store store app:1 base.tar <(zcat update.tgz)
layers serve --store store --listen 127.0.0.1:7400 & server=$!; sleep 1

layers pull app:1 --server 127.0.0.1:7400 --into fresh

mkdir held; cp base.tar held/$(sha256sum base.tar | cut -c-64)
layers pull app:1 --server 127.0.0.1:7400 --into warm --held held

mkdir news; echo goodbye > news/motd; tar -cf news.tar -C news .
layers add --store store app:2 base.tar <(zcat update.tgz) news.tar
layers pull app:2 --server 127.0.0.1:7400 --into next --reuse warm/rootfs  # beside the old tree
layers pull app:2 --server 127.0.0.1:7400 --into fresh --replace           # in its place
layers pull app:2 --server 127.0.0.1:7400 --into lean --exclude motd       # without that file
kill $server
```

The five pulls print:

    3 names: 14 bytes fetched, 0 copied, 0 resumed
    3 names: 6 bytes fetched, 8 copied, 0 resumed
    3 names: 8 bytes fetched, 8 copied, 0 resumed
    3 names: 8 bytes fetched, 8 copied, 0 resumed
    2 names: 8 bytes fetched, 0 copied, 0 resumed

Each folder's rootfs has `alias`, which outlived `tool`, and all but the last have `motd`. The secret
never left the server. The second pull copied `alias` from the layer that it holds, and the two
upgrades from an older tree.

- **Layers** are tar files in the OCI layer format, lowest first. Pipe in a compressed one, as above.
  Adding a name again replaces that image, even while the server runs. An image is refused if a part
  of a surviving name has over 255 bytes.
- **Whiteouts** follow the symbolic links of lower layers, as writes do. So a layer that swaps a link
  for a folder has to list the folder, or delete the link, before anything below that name.
  If it empties the link first, it empties the link's target.
- **Held layers** are uncompressed, and named by their SHA-256, as in a store's layers/ folder. Any
  layer that the store has is of use, even one from another image or an older version. `--held` may
  be given more than once. If several of its folders have the same layer, only the first is used for it.
- **`--reuse FOLDER`** copies the pieces that it finds in that folder's regular files, at any depth, and
  may be given more than once. Each file is cut 256 KiB at a time from its start, and only content
  counts. Symbolic links, pipes, devices, other file systems and what you can't read are passed over,
  and so are the pull's own `spool` and `rootfs.partial`. The new tree shares no file with the folder.
  A file isn't searched if it's longer than 64 MiB and also takes less than a sixteenth of its length on
  disk, as `du` counts. Its pieces come from elsewhere, or are fetched.
- **`--replace`** reuses the rootfs that's there, swaps the new one in, in one step, and removes the old
  one with whatever you added or edited there. **Nothing should be running or mounted in a tree that's
  being replaced.** If some of it can't be removed, the pull exits with 1 and says where that lies.
- **`--exclude NAME`** leaves NAME and all that's below it out of the tree, and may be given more than
  once. What's left out isn't made, fetched, copied or counted, and doesn't need `--skip-unsupported`.
  - NAME is a path from the top of the finished tree, as in `usr/doc`, `/usr/doc/` or `./usr/doc`. Only
    whole parts match, there are no wildcards, and matching nothing is no error. If NAME is empty, is
    the top itself or has `..` as a part, the pull exits with 2 and changes nothing.
  - Naming a symbolic link leaves out just the link, and a path through one matches nothing.
  - The folders above NAME stay, with their attributes. So does a hard link elsewhere, with its content.
  - With `--replace`, the old tree's NAME goes with the rest of that tree. No pull remembers an earlier
    one's list, so give it again to resume or to upgrade.
- **The summary** counts each distinct piece once: as resumed if an unfinished pull had fetched it, else
  as copied if it came from a held layer or a reused file, else as fetched. Its names include any
  devices that were skipped.
- **A pull takes over two names in its folder, with no warning.** Whatever is named `rootfs.partial` is
  removed, with all that's in it, and so is a file or a link named `spool`. That file's other names keep
  what they had. A `spool` that's a folder, a pipe or a socket fails the pull, and stays.
- **To resume** a pull that was cut off, run it again. A snapshot of it, as `cp -al` makes, keeps what
  it had.
- **A pull is exact, or fails,** but for `tar --acls`, below. That covers owners, modes, times and
  extended attributes, so most images need root or `--unprivileged`. It can't make devices, or extended
  attributes on links and pipes. `--skip-unsupported` leaves those out, and each attribute that the disk
  rejects as unsupported, such as a Mac's. It also accepts the nearest time that the disk can hold.
- **`--unprivileged`** leaves out owners, set-ID bits, and all extended attributes but `user.` ones and
  POSIX ACLs (`system.posix_acl_access` and `system.posix_acl_default`). Any attribute on a link or a
  pipe still needs `--skip-unsupported`.
- **The ACLs that `tar --acls` adds as text are ignored, which can widen a group's access:** the group
  gets the rights of the ACL's mask. Make layers with `tar --xattrs`, which keeps ACLs.
- There's no sign-in or encryption, so serve only on a network that you trust.

## Protocol
Each message is one line of JSON. A digest is a SHA-256 in hex. Files are cut into pieces of 256 KiB,
and a PIECE is `{"digest":DIGEST,"size":N}`. No request depends on an earlier one, so a host resumes
by fetching just the pieces that it still lacks.

`{"plan":{"image":NAME,"held":[DIGEST,…]}}` is answered with:

| Line | Meaning |
|-|-|
| `{"layers":[DIGEST,…]}` | The image's layers. |
| `{"local":{"piece":PIECE,"from":{"layer":DIGEST,"offset":N}}}` | Copy this piece from a held layer. |
| `{"remote":PIECE}` | Fetch this piece. Each surviving piece has one `local` or `remote` line. |
| `{"make":{"names":["./a",…],"node":{"kind":KIND,"attributes":{…}}}}` | Make this. Names after the first are hard links. |
| `{"end":DIGEST}` | The digest of the lines above, with their newlines. |

A KIND is `{"file":[PIECE,…]}`, `"folder"`, `{"symlink":TARGET}`, `"pipe"`, or a `char_device` or
`block_device`, as in `{"char_device":[1,3]}`. The attributes are `mode`, `user`, `group`, `modified`
(nanoseconds, as a string) and `extended` (each a `name` and a base64 `value`). Make the folders
first. In a name, a byte B that isn't UTF-8 is written as the character U+10FE00 + B.

`{"fetch":{"image":NAME,"pieces":[PIECE,…]}}` is answered, for each piece, with the line
`{"piece":PIECE}` and then its bytes.

In place of any line, the server may send `{"refused":WHY}` and close the connection. WHY is
`"bad_request"`, `"unknown_image"`, `"not_surviving"`, `"store_fault"` or `"busy"`.

## How far it's checked
**Proved of layers** (src/tree_rules.stet). Where a name leads through symbolic links, which links a
whiteout follows, and whether a name is too long or loops are only tested.
- A layer's changes are applied in order, and each does just this:
  - An entry gives its name a new file, and a hard link gives it the very file that its target has.
    Missing folders above the name are made, and anything but a folder removes what was below it.
  - A symbolic link that's listed again with the same target still counts as the earlier layer's link.
    Any other counts as new.
  - A whiteout removes exactly the lower layers' names there, and spares its own layer's.
  - Every other name keeps its file, so a hard link outlives the original name.
- Once an archive has been read, a change is refused just when its name is too long or loops, it writes
  below a file or puts one at the top, or it's a hard link to a folder or to nothing.
- Every name lies in a folder, and no folder has two names.
- The list of what survives has each name that the layers leave, once, and no other. Two names are
  listed as hard links just when they're one file, so equal files stay apart.

**Proved of `add`:**
- Nothing is refused after the image has been saved under its name. But the save itself can fail on a
  disk error and still take effect, so after such an error hosts may get the old image or the new.
- An image is only saved if no surviving name has a part of over 255 bytes, and that check refuses
  nothing else. That it's run on the tree of this image's layers is only tested.

**Proved of the server.** These proofs trust the store's indexes, which say what each layer holds, and
stop where a reply is turned into JSON.
- A request is answered from the layers that its image's name stood for, even from the cache.
- Every piece that's sent was asked for, and is part of a surviving file.
- A finished plan lists everything that survives, and each surviving piece, once. A piece is `local`, at
  its place in a held layer, if the store's index of any held layer has it. Only otherwise is it `remote`.

**Proved of a pull.** Reading its options, such as each NAME to exclude, is only tested.
- Excluding takes out of a plan just the names at or below an excluded one, and the pieces that no
  remaining file has. Every other name keeps its file, attributes and remaining hard links. Without
  `--exclude`, the plan is unchanged. It's only tested that a plan which could hide an excluded name by
  its spelling, as in `usr//doc`, is refused, and that excluding refuses no other plan.
- It chooses to fetch just the needed pieces that it didn't find in its spool, a held layer or a reused
  folder, and none more often than the plan lists it. Finding pieces in the spool and in reused folders,
  and splitting the list into requests, are only tested.
- Searching a reused folder and reading from it change no file. That the rest of the pull leaves the
  folder alone is only tested.
- A search reads no file beyond both 64 MiB and 16 times the room that it takes on disk. That the other
  files are searched is only tested.
- The tree is built from the named image's plan, with all of its names but the excluded ones. It's built
  with `--unprivileged` or `--skip-unsupported` just if you gave them.
- Nothing is renamed to rootfs, or swapped, until a tree has been built and synced. Nothing is swapped
  without `--replace`. That this tree is the one which becomes rootfs is only tested.
- The step that removes an old or unfinished tree is only run on `rootfs.partial`, and first syncs the
  folder above it. That all of that tree is removed, and no other, is only tested.
- If the disk refuses an extended attribute, the build fails, unless the disk calls it unsupported and
  you gave `--skip-unsupported`. Without `--unprivileged`, setting up a file or a folder tries each of its
  extended attributes. That this is done for every one, and to the right file, is only tested.
- Without `--skip-unsupported`, a build only succeeds once the disk has accepted each POSIX ACL in its
  plan, even with `--unprivileged`. That each is on the right file, and stays there, is only tested.

**Checked on every use:**
- A piece's digest, before the server sends it and before a host writes it, and the digests of plans and
  of the store's indexes. These catch damage, but not a server that lies.
- That a file has no other name, before a pull writes to it or cuts it short. It's proved that no write
  skips this check.
- That the disk kept each owner, mode and time. Owners aren't checked with `--unprivileged`, and times
  aren't with `--skip-unsupported`.

**Only tested:** reading archives into indexes, following symbolic links, that the server finds
every surviving piece in its store, the wire format, the limits on size, time and memory, which
layers a host says it holds, and building the tree inside its folder.
- The names are compared with a plain model of the layer format, and with a plain unpacker on drawn
  layers that mix symbolic links, hard links and whiteouts in any order. Drawn files are also deleted
  through links that are listed again, and have to be gone.
- Pulls of 200 random images are compared with unpacking their layers on a real disk, and the bytes
  on the wire with what each host lacked. Half have whiteouts anywhere in a layer.
- Pulls and adds are tried under simulated crashes, power cuts, bad disks and races, and the builder
  on hostile plans. Pulls are also tried while their image, held layers or spool change.
- Each of those random images also replaces an edited tree, with another reused, and the tree and the
  bytes on the wire are compared again. Replacing is tried under the same simulated faults, and reuse
  with a file that changes at each step. Mounts, and a user who isn't root, are tried on a simulated disk.
- Each is also pulled with names excluded, and compared with deleting those from the unpacked tree, as
  are the bytes on the wire. Excluding is tried on hostile plans, and with a list that changes after a fault.
- Sound and damaged layers are drawn into several held folders, and compared with holding them in one.
- Files with drawn contents are hard-linked to each of the pull's own names, and have to stay as they
  were. Snapshots are also taken between two writes, and resumed from under simulated faults.
- Pulls are tried with times and attributes that a real disk can't hold, and below a folder with a
  default ACL. The builder is tried with drawn answers to each attribute, and its messages are read.
  ACLs are pulled in every order with other attributes, also by root with no capabilities.
- Parts of 255 and 256 bytes are drawn in several spellings and kinds of entry, then added and pulled.
- Old trees of drawn shapes are removed, and the calls counted. A real disk gets one of 30,000 levels.
- Repetitive layers are timed against a plain one, and a small plan while a large one is worked out.
