# Reviews
The bugs and questions in the two reviews of 2027-01-08 have since been fixed or settled. README.md and
NOTES.md say what holds now.

## 2027-01-08, of fc99e65
I ran the built program as root, on ext4. These all gave the right answer:
- A real layer of 59,000 names and 500 MB, in the GNU and pax formats, compared with what tar unpacks.
  It was also pulled from a held layer with exclusions, and replaced while being killed ten times.
- `--exclude` with 31 odd names, including commas, newlines and bytes that aren't UTF-8, with names
  that are also paths on the host, and with one name of a hard-linked file or device.
- The deepest name that `add` allows, 60,000 hard links, extreme times, capabilities, an empty image,
  archives cut short, and a disk error at each of `add`'s syncs but the last (see below).
- 100 hosts at once, three pulls into one folder, junk requests, and a fetch of deleted content.

I didn't try mounts, a user who isn't root, or a disk without swaps.

### Bugs
In each, `app` is an image with one file, `f`, which holds "new". `--server` is left out.

1. **A pull overwrites a reused file that's hard-linked to `spool`, and says nothing.**

       mkdir keep a; printf 'my precious data' > keep/f; ln keep/f a/spool
       layers pull app --into a --reuse keep

   - Right: `keep/f` is unchanged. By NOTES.md, a pull writes nothing outside its folder (rule 7),
     reuse changes nothing (rule 12), and a pull takes over only the *name* `spool`. A symbolic link
     there, or a hard link named `rootfs.partial`, does leave the file alone.
   - Seen: the pull exits with 0, and `keep/f` now holds `\0\0\0\3new`. Its content is lost.
   - A snapshot makes such a link. I killed a pull of 200 MB, ran `cp -al a snap`, and resumed with
     `--reuse snap`. `snap/spool` grew from 6 MB to 210 MB, and stayed so.

2. **`--replace` takes minutes to remove an old tree that has deeply nested folders.** A program that
   ran in the tree can leave those, as by a runaway recursion.

       layers pull app --into a
       python3 -c "import os; os.chdir('a/rootfs'); [(os.mkdir('d'), os.chdir('d')) for _ in range(2500)]"
       layers pull app --into a --replace

   - Right: a few seconds. README.md says that the old tree goes with whatever you added there, and
     `rm -rf` removes 6,000 levels in 0.4 s.
   - Seen: 1.2 s for 2,000 levels, 13 s for 2,100 and 121 s for 2,500. With folders named `confdir3`,
     460 levels took 0.2 s and 920 took 22 s.
   - I stopped a pull over 6,000 levels after 330 s. The next upgrade there was held up too, and hadn't
     delivered its tree when I stopped it after 120 s.

3. **A pull fails if `spool` is a folder, a pipe or a socket.** This is minor, and loses nothing.

       mkdir -p a/spool; layers pull app --into a

   - Right: it succeeds, since NOTES.md says that a pull takes over `spool` "whatever was there", as it
     does `rootfs.partial`. But the owner may prefer to change the rule, since `--into /var` would
     then remove /var/spool.
   - Seen: it exits with 1 and `"a/spool": it's a folder`, and makes no tree.

### For the owner to decide
I saw each of these. Most are as README.md or NOTES.md describes, but could hurt a user.
- **Should ACLs from `tar --acls` be dropped without a word?** A file whose ACL gave user 7 `rw-` and its
  group nothing arrives with mode 660 and no ACL. So the group can now read and write it, though
  "a pull is exact, or fails".
- **Should a layer that swaps a link for a folder be able to empty the link's target?** Take `usr/lib/key`
  and a link `lib` to `usr/lib`. A layer of `lib/.wh..wh..opq`, `lib/` and `lib/new`, in that order,
  removes `usr/lib/key`, with no warning.
- **Should `--unprivileged` leave out a link's privileged attributes too?** Its help says that it leaves
  those out, and it does on a file. But `security.selinux` or `trusted.a` on a symbolic link fails the
  pull, which then asks for `--skip-unsupported`. That also stops the check on times.
- **Should `add` say when it has failed but replaced the image?** With a disk error at its last sync, it
  exits with 1, and hosts get the new image. The message is the same as one sync earlier, when they
  get the old. Rule 10 could be read as ruling that out.
- **Should a first pull remove a `spool` file or a `rootfs.partial` folder that it didn't make?** It does,
  with all that's in them, and with no warning.
- **Should the summary count devices that `--skip-unsupported` leaves out?** It said "8 names" for a tree
  of 6. Names that `--exclude` leaves out aren't counted.

## 2027-01-08, of 78f9694
A second review of the same code, which looked where the first didn't. I didn't retry its bugs.
These all gave the right answer:
- 2,000 pulls, with and without `--replace`, each with an error or a signal injected at one system
  call. The tree was always the whole old one or the whole new one, and pulling again finished the job.
- The server stopped or killed under several hosts, a link of 20 KB/s, IPv6, and pipelined requests.
  Four hosts upgraded from each other's trees while two `add`s kept replacing their image.
- Pulls by root with no capabilities, which stands in for another user, of folders that shut it out.
- A file of 9 GiB in the GNU and pax formats, 1,000 layers, and two images of 690,000 names at once.
- 25 odd names as files, links and reused files, odd names of images, and folders given with `..`,
  through links or inside each other.
- The 38 tar files in Go's own tests, compared with Go's reader. Each was read alike, or refused with
  an error, but for the one in the last question below.

I didn't try mounts, another user, or a disk that's really full or can't swap.

### Bugs
1. **`--replace` and `--reuse` take minutes if the old tree has a large sparse file.** `/var/log/lastlog`
   is one: it has 292 bytes for each user ID, so an ID near a billion makes it about the size below.
   `v1` and `v2` each have the folder `var/log`, and a `bin/tool` of 300,000 random bytes that differ.

       layers pull v1 --server 127.0.0.1:7400 --into a
       truncate -s 292G a/rootfs/var/log/lastlog    # `du` says that `a` has 316 KB
       layers pull v2 --server 127.0.0.1:7400 --into a --replace

   - Right: about a second at most. The file has no data, `cp -a` and `tar -S` each handle it in 3 ms,
     and pulling `v2` into a new folder takes under 0.1 s.
   - Seen: 410 s, with nothing printed meanwhile. The tree was right. With 1 GiB it took 1.3 s, and
     with 10 GiB 14 s, by either option. An image whose only file had 3 bytes wasn't held up.

### For the owner to decide
I saw each of these. An owner could have wanted them, but they could hurt a user.
- **Should `--unprivileged` drop an ACL?** Its help says that it leaves out *privileged* attributes, but
  a file's owner may set `system.posix_acl_access`. A file whose ACL gave user 7 `rw-` and its group
  nothing arrives with mode 660 and no ACL, so the group can read and write it. Without the option, the
  same user's pull keeps the ACL. This is the harm of the first review's first question, by another way.
- **Should a second `--held` silently cancel the first?** `--reuse` and `--exclude` add up, but with
  `--held A --held B` all that's only in A is fetched. Rule 4 could be read as ruling that out.
- **Should a damaged held layer hide a sound one?** Two held layers had the same 40 MiB file, and I cut
  one short. With one of them cut, the file was copied, and with the other, all of it was fetched.
  NOTES.md allows that, but rule 4 says that I'm never sent bytes in a layer that I hold.
- **Should `add` accept an extended attribute that no host can set?** A `user.a` of 70,000 bytes replaced
  a good image, and the pull then failed with "the system reported an error", even with
  `--skip-unsupported --unprivileged`. `add` also accepts an attribute's name that's empty, has a NUL or
  has over 255 bytes. A value of 5,000 bytes fails on ext4 with "the disk is full", with 80 GB free.
- **Should a layer written by Go before 1.8 be read as Go reads it?** That writer could put the start of a
  long name in a GNU header's prefix field, as when the owner's ID is 2,097,152 or more. With Go's
  archive/tar/testdata/invalid-go17.tar, the pull exits with 0 and makes `foo` at the top, as GNU tar
  lists it. Go and Python read `aaa…a/foo`. So such a file lands in the wrong folder, with no warning.
