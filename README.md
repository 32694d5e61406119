# Only the Surviving Layers

This program delivers container images to hosts, and sends only the bytes that each host needs.

An image is a stack of layers, each of which adds, replaces or deletes files. An ordinary download
fetches every layer whole, so it wastes time on files that a higher layer removes, and it hands over
any secret that was deleted that way. Here a server works out which files survive. It sends just their
content, less whatever the host already has, and the host builds the same tree that applying every
layer would give.

There are three commands. `add` stores an image, `serve` answers hosts over TCP, and `pull` builds an
image's tree on a host.

## Try it
Build the program with `stet build`, and put tmp/main on your PATH as `layers`. Then run this in bash,
in an empty folder. The first layer has a secret and a program, and the second deletes the secret.

```sh
mkdir base update
echo secret > base/key
echo program > base/tool
touch update/.wh.key  # A layer deletes a name by listing it with .wh. in front.
tar -cf base.tar -C base .
tar -cf update.tar -C update .

layers add --store store app:1 base.tar update.tar > digests
layers serve --store store --listen 127.0.0.1:7400 &
sleep 1
layers pull app:1 --server 127.0.0.1:7400 --into app
ls app/rootfs
kill $!
```

It prints:

    listening on 127.0.0.1:7400
    2 names: 8 bytes fetched, 0 copied, 0 resumed
    tool

The tree is in app/rootfs, and its two names are the top folder and `tool`. Only the 8 bytes of `tool`
were fetched, so the secret never left the server.

## Publishing an image
`layers add --store FOLDER NAME LAYER...` stores an image, and prints each layer's SHA-256. The layers
are tar files in the OCI layer format, lowest first. Pipe in a compressed one, as in `<(zcat layer.tgz)`.
Adding a name again replaces that image, even while the server runs. An image is refused if a part of a
surviving name has over 255 bytes.

`layers serve --store FOLDER --listen HOST:PORT` serves every image in the store. **There's no sign-in
or encryption, so serve only on a network that you trust.** Anyone who reaches the port may pull any image.

Take care over two things when you make layers:
- **The ACLs that `tar --acls` adds as text are ignored, which can widen a group's access,** since the
  group gets the rights of the ACL's mask. Make layers with `tar --xattrs`, which keeps ACLs.
- A *whiteout*, which is an entry that deletes a name or empties a folder, follows the symbolic links of
  lower layers, as writes do. So a layer that swaps a link for a folder has to list the folder, or delete
  the link, before anything below that name. **If it empties the link first, it empties the link's target.**

## Pulling an image
`layers pull NAME --server HOST:PORT --into FOLDER` builds the tree in FOLDER/rootfs. If a pull is cut
off, run it again, and it resumes. A snapshot of an unfinished pull, as `cp -al` makes, keeps what it had.

Files travel in *pieces* of up to 256 KiB. The summary counts the bytes of each distinct piece once: as
resumed if an unfinished pull had fetched it, else as copied if the host had it, else as fetched.

**A pull takes over two more names in its folder, with no warning.** It removes whatever is named
`rootfs.partial`, with all that's in it. It also removes a file or a link named `spool`, though that
file's other names keep what they had. A `spool` that's a folder, a pipe or a socket fails the pull,
and stays.

### Upgrading a tree
A pull refuses a folder that already has a rootfs, unless you give `--replace`. It then reuses the old
tree's files, swaps the new tree in, in one step, and removes the old one **with whatever you added or
edited there. Nothing should be running or mounted in a tree that's being replaced.** If some of the old
tree can't be removed, the pull exits with 1 and says where that lies.

To keep the old tree, pull into another folder with `--reuse OLD/rootfs`.

### Using what the host already has
Both of these options may be given more than once.

`--held FOLDER` copies pieces from the layers in that folder. They have to be uncompressed, and named by
their SHA-256 in lower case, as in a store's layers/ folder. Any layer that the store has is of use, even
one from another image or an older version. If several folders have the same layer, only the first is
used for it.

`--reuse FOLDER` copies the pieces that it finds in that folder's regular files, at any depth. Each file
is cut 256 KiB at a time from its start, and only its content counts. The new tree shares no file with
the folder. The search passes over these, whose pieces come from elsewhere or are fetched:
- symbolic links, pipes, devices, other file systems, and whatever you can't read
- the pull's own `spool` and `rootfs.partial`
- a file that's longer than 64 MiB and also takes less than a sixteenth of its length on disk, as `du` counts

### Leaving names out
`--exclude NAME` leaves NAME and all that's below it out of the tree, and may be given more than once.
What's left out isn't made, fetched, copied or counted, and doesn't need `--skip-unsupported`.
- NAME is a path from the top of the finished tree, as in `usr/doc`, `/usr/doc/` or `./usr/doc`. Only
  whole parts match, there are no wildcards, and matching nothing is no error. If NAME is empty, is
  the top itself or has `..` as a part, the pull exits with 2 and changes nothing.
- Naming a symbolic link leaves out just the link, and a path through one matches nothing.
- The folders above NAME stay, with their attributes. So does a hard link elsewhere, with its content.
- With `--replace`, the old tree's NAME goes with the rest of that tree. No pull remembers an earlier
  one's list, so give it again to resume or to upgrade.

### When the tree can't be made exactly
A pull gives the image's exact owners, modes, times and extended attributes, or else it fails. The one
exception is the text that `tar --acls` adds, as above. So most images need root, and even root can't
pull a device, or an extended attribute on a link or a pipe. Two options let the tree differ:
- `--unprivileged` leaves out owners and set-ID bits. Of the extended attributes, it keeps only the
  `user.` ones and the two POSIX ACLs, `system.posix_acl_access` and `system.posix_acl_default`. So it
  leaves out other systems' ACLs, such as `system.nfs4_acl`.
- `--skip-unsupported` leaves out devices, though the summary still counts their names. It leaves out
  any attribute on a link or a pipe, which `--unprivileged` alone doesn't, and each attribute that the
  disk rejects as unsupported, such as a Mac's. It also accepts the nearest time that the disk can hold.

NOTES.md has the rules that must always hold, and the finer rules and limits.

## Protocol
Each message is one line of JSON. A digest is a SHA-256 in hex. Files are cut into pieces of 256 KiB,
and a PIECE is `{"digest":DIGEST,"size":N}`. No request depends on an earlier one, so a host resumes
by fetching just the pieces that it still lacks.

`{"plan":{"image":NAME,"held":[DIGEST,…]}}` is answered with:

| Line | Meaning |
|-|-|
| `{"layers":[DIGEST,…]}` | The image's layers. |
| `{"local":{"piece":PIECE,"from":{"layer":DIGEST,"offset":N}}}` | Copy this piece from a held layer. |
| `{"remote":PIECE}` | Fetch this piece. Each surviving piece has one `local` or `remote` line. |
| `{"make":{"names":["./a",…],"node":{"kind":KIND,"attributes":{…}}}}` | Make this. Names after the first are hard links. |
| `{"end":DIGEST}` | The digest of the lines above, with their newlines. |

A KIND is `{"file":[PIECE,…]}`, `"folder"`, `{"symlink":TARGET}`, `"pipe"`, or a `char_device` or
`block_device`, as in `{"char_device":[1,3]}`. The attributes are `mode`, `user`, `group`, `modified`
(nanoseconds, as a string) and `extended` (each a `name` and a base64 `value`). Make the folders
first. In a name, a byte B that isn't UTF-8 is written as the character U+10FE00 + B.

`{"fetch":{"image":NAME,"pieces":[PIECE,…]}}` is answered, for each piece, with the line
`{"piece":PIECE}` and then its bytes.

In place of any line, the server may send `{"refused":WHY}` and close the connection. WHY is
`"bad_request"`, `"unknown_image"`, `"not_surviving"`, `"store_fault"` or `"busy"`.

## What's proved, and what's only tested
What's proved holds for every input. `stet prove --thorough` checks the proofs, and
`stet test --thorough --scripts` runs the tests. Those in src/scenes/ run the whole program on a simulated
disk and network, and the scripts in test/ run the built program on a real disk.

### Applying layers
These are proved, by the rules in src/tree_rules.stet:
- A layer's changes are applied in order, and each does just this:
  - An entry gives its name a new file, and a hard link gives it the very file that its target has.
    Missing folders above the name are made, and anything but a folder removes what was below it.
  - A symbolic link that's listed again with the same target still counts as the earlier layer's link.
    Any other counts as new.
  - A whiteout removes exactly the lower layers' names there, and spares its own layer's.
  - Every other name keeps its file, so a hard link outlives the original name.
- Once an archive has been read, a change is refused just when its name is too long or loops, it writes
  below a file or puts one at the top, or it's a hard link to a folder or to nothing.
- Every name lies in a folder, and no folder has two names.
- The list of what survives has each name that the layers leave, once, and no other. Two names are
  listed as hard links just when they're one file, so equal files stay apart.

Reading archives is only tested. So is where a name leads through symbolic links, which links a whiteout
follows, and whether a name is too long or loops. The tests compare drawn layers with a plain model of
the format, and with a plain unpacker.

### Adding and serving
These are proved:
- `add` refuses nothing after it has saved the image under its name. But the save itself can fail on a
  disk error and still take effect, so after such an error hosts may get the old image or the new.
- An image is only saved if no surviving name has a part of over 255 bytes, and that check refuses
  nothing else. That it's run on the tree of this image's layers is only tested.
- A request is answered from the layers that its image's name stood for, even from the cache.
- Every piece that's sent was asked for, and is part of a surviving file.
- A finished plan lists everything that survives, and each surviving piece, once. A piece is `local`, at
  its place in a held layer, if the store's index of any held layer has it. Only otherwise is it `remote`.

The server's proofs trust the store's indexes, which say what each layer holds, and stop where a reply
is turned into JSON. Making those indexes, finding every surviving piece in the store, the wire format
and the limits on size, time and memory are only tested. The tests also try `add` under simulated
crashes, power cuts, bad disks and races, time repetitive layers against a plain one, and check that a
large plan doesn't hold up a small one.

### What a pull fetches
These are proved:
- Excluding takes out of a plan just the names at or below an excluded one, and the pieces that no
  remaining file has. Every other name keeps its file, attributes and remaining hard links. Without
  `--exclude`, the plan is unchanged.
- A pull chooses to fetch just the needed pieces that it didn't find in its spool, a held layer or a
  reused folder, and none more often than the plan lists it.
- Searching a reused folder and reading from it change no file.
- A search reads no file beyond both 64 MiB and 16 times the room that it takes on disk.

These are only tested:
- A pull reads its options rightly, tells the server which layers it holds, finds the pieces that its
  spool and reused folders have, splits the rest into requests, and counts them in its summary.
- The rest of the pull leaves a reused folder alone.
- Excluding refuses a plan that could hide an excluded name by its spelling, and no other plan.

The main test pulls 200 random images in three ways: afresh, in place of an edited tree, and with names
excluded. It compares each tree with unpacking the layers on a real disk, and the bytes on the wire with
what the host lacked. Other tests change the image, a held layer, a reused file or the spool during a pull.

### What a pull does to the disk
These are proved:
- The tree is built from the named image's plan, with all of its names but the excluded ones. It's built
  with `--unprivileged` or `--skip-unsupported` just if you gave them.
- Nothing is renamed to rootfs, or swapped, until a tree has been built and synced. Nothing is swapped
  without `--replace`. That this tree is the one which becomes rootfs is only tested.
- The step that removes an old or unfinished tree is only run on `rootfs.partial`, and first syncs the
  folder above it. That all of that tree is removed, and no other, is only tested.
- If the disk refuses an extended attribute, the build fails, unless the disk calls it unsupported and
  you gave `--skip-unsupported`. Without `--unprivileged`, setting up a file or a folder tries each of its
  extended attributes. That this is done for every one, and to the right file, is only tested.
- Without `--skip-unsupported`, a build only succeeds once the disk has accepted each POSIX ACL in its
  plan, even with `--unprivileged`. That each is on the right file, and stays there, is only tested.

That the builder makes the right tree, and stays inside its folder, is only tested. The tests give it
hostile plans, and times and attributes that a disk can't hold. They try pulling, replacing and resuming
under simulated crashes, power cuts, bad disks and races, and with files hard-linked to the pull's own
names. Mounts, and a user who isn't root, are only tried on a simulated disk.

### Checked on every use
- A piece's digest is checked before the server sends it, and before a host writes it. So are the digests
  of plans and of the store's indexes. These catch damage, but not a server that lies.
- A pull checks that a file has no other name before it writes to it or cuts it short. It's proved that no
  write skips this check.
- A pull checks that the disk kept each owner, mode and time. It doesn't check owners with
  `--unprivileged`, or times with `--skip-unsupported`.
