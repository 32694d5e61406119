# Notes

## Open questions
- **Who may pull?** The spec names no accounts, so anyone who can reach the port may pull any image.
- **How do images reach the server?** The spec doesn't say. The operator adds them on the server's
  machine, as tar files in the OCI layer format. Nothing can be uploaded.
- **What if a layer writes `lib/x` where `lib` is a symbolic link?** Tools differ: overlayfs hides
  the link, and unpackers follow it. "Applying every layer in order" is read as unpacking, so the
  link is followed, with the top of the image as `/`.

## Rules that must always hold
1. The tree that I get is exactly what applying every layer in order would give.
2. Content with no surviving name is never sent, even to a host that asks for it.
3. Deleting or replacing one name of a file never takes the file from its other names.
4. I'm never sent bytes that I have: not those in a layer that I hold, not those from a pull that
   was cut off, and not the same piece twice.
5. A damaged piece never gets into my tree, whether the server, the network or my own disk damaged it.
6. My tree appears whole or not at all, and pulling again finishes the job.
7. No image and no server can make a pull write outside the folder that I named.
