# Only the Surviving Layers

A TCP server that works out which files survive a container image's stacked layers, and sends only
the surviving bytes that a host lacks. One program has three commands: `add` stores an image,
`serve` answers hosts, and `pull` builds an image's tree on a host.

## Try it
Build it with `stet build`, and put tmp/main on your PATH as `layers`. Then, in bash, in an empty
folder:

```sh
mkdir base update
echo secret > base/key; echo program > base/tool; ln base/tool base/alias
echo hello > update/motd; touch update/.wh.key update/.wh.tool  # deletes key and tool
tar -cf base.tar -C base .; tar -czf update.tgz -C update .

layers add --store store app:1 base.tar <(zcat update.tgz)
layers serve --store store --listen 127.0.0.1:7400 & sleep 1

layers pull app:1 --server 127.0.0.1:7400 --into fresh

mkdir held; cp base.tar held/$(sha256sum base.tar | cut -c-64)
layers pull app:1 --server 127.0.0.1:7400 --into warm --held held
kill $!
```

The two pulls print:

    3 names: 14 bytes fetched, 0 copied, 0 resumed
    3 names: 6 bytes fetched, 8 copied, 0 resumed

fresh/rootfs and warm/rootfs each have `motd` and `alias`, which outlived `tool`. The secret never
left the server, and the second host copied `alias` from the layer that it holds.

- **Layers** are tar files in the OCI layer format, lowest first. Pipe in a compressed one, as above.
  Adding a name again replaces that image, even while the server runs.
- **Held layers** are uncompressed, and named by their SHA-256, as in a store's layers/ folder. Any
  layer that the store has is of use, even one from another image or an older version.
- **To resume** a pull that was cut off, run it again.
- **A pull is exact, or fails.** That covers owners, modes, times and extended attributes, so most
  images need root or `--unprivileged`. It can't make devices, or extended attributes on links and
  pipes. `--skip-unsupported` leaves those out.
- There's no sign-in or encryption, so serve only on a network that you trust.

## Protocol
Each message is one line of JSON. A digest is a SHA-256 in hex. Files are cut into pieces of 256 KiB,
and a PIECE is `{"digest":DIGEST,"size":N}`. No request depends on an earlier one, so a host resumes
by fetching just the pieces that it still lacks.

`{"plan":{"image":NAME,"held":[DIGEST,…]}}` is answered with:

| Line | Meaning |
|-|-|
| `{"layers":[DIGEST,…]}` | The image's layers. |
| `{"local":{"piece":PIECE,"from":{"layer":DIGEST,"offset":N}}}` | Copy this piece from a held layer. |
| `{"remote":PIECE}` | Fetch this piece. Each surviving piece has one `local` or `remote` line. |
| `{"make":{"names":["./a",…],"node":{"kind":KIND,"attributes":{…}}}}` | Make this. Names after the first are hard links. |
| `{"end":DIGEST}` | The digest of the lines above, with their newlines. |

A KIND is `{"file":[PIECE,…]}`, `"folder"`, `{"symlink":TARGET}`, `"pipe"`, or a `char_device` or
`block_device`, as in `{"char_device":[1,3]}`. The attributes are `mode`, `user`, `group`, `modified`
(nanoseconds, as a string) and `extended` (each a `name` and a base64 `value`). Make the folders
first. In a name, a byte B that isn't UTF-8 is written as the character U+10FE00 + B.

`{"fetch":{"image":NAME,"pieces":[PIECE,…]}}` is answered, for each piece, with the line
`{"piece":PIECE}` and then its bytes.

In place of any line, the server may send `{"refused":WHY}` and close the connection. WHY is
`"bad_request"`, `"unknown_image"`, `"not_surviving"`, `"store_fault"` or `"busy"`.

## How far it's checked
**Proved:**
- Deleting a name or emptying a folder removes exactly the lower layers' names there. Writing
  anything but a folder removes just what was below that name. In each case, every other name keeps
  its file, so a hard link outlives the original name.
- The survivors have every name that's left, and no file that has lost all of its names.
- Every piece that the server sends is part of a surviving file, whatever a host asks for.
- The pieces listed for a plan are exactly those of the surviving files, and searching a held layer
  finds each of them that's in its index.
- A pull only names its tree rootfs after building it and then syncing it have succeeded.

**Checked on every use:** a piece's digest, before the server sends it and before a host writes it,
and the digests of plans and of the store's indexes.

**Only tested:** reading archives, following symbolic links, applying a layer's changes in order,
the cache of images, the wire format, what a host chooses to fetch, and building the tree inside its
folder.
- The names are compared with a plain model of the layer format.
- Pulls of 100 random images are compared with unpacking their layers on a real disk, and the bytes
  on the wire with what each host lacked.
- Pulls and adds are tried under simulated crashes, power cuts, bad disks and races, and the builder
  on hostile plans.
