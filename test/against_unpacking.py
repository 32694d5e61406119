#!/usr/bin/env python3
"""Compares pulls of random images with applying their layers to a real folder, one by one.

A relay records what the server sends, to check that it's exactly what the host lacks. Each image is
also pulled in place of an earlier version's tree, which has been edited, and with names excluded.
"""
import io
import os
import random
import shutil
import socket
import socketserver
import stat
import tarfile
import threading

from harness import IS_ROOT, PIECE_SIZE, PORT, add, has_extended_attributes, pax_records, pull, server

PARTS = ["a", "a.b", "c \"\n\u00e9" + os.fsdecode(b"\xff"), "long" * 30]
ENTRY_KINDS = ["file"] * 4 + ["link"] * 4 + ["folder", "symlink"] * 2 + ["pipe", "top"]
ENTRY_TYPES = {"file": tarfile.REGTYPE, "folder": tarfile.DIRTYPE, "symlink": tarfile.SYMTYPE,
               "same symlink": tarfile.SYMTYPE, "pipe": tarfile.FIFOTYPE, "top": tarfile.DIRTYPE}
NOTE = "user.note"
sent = bytearray()


class Relay(socketserver.StreamRequestHandler):
    def handle(self):
        with socket.create_connection(("127.0.0.1", PORT)) as upstream:
            upstream.sendall(self.rfile.readline())
            upstream.shutdown(socket.SHUT_WR)
            while chunk := upstream.recv(1 << 16):
                sent.extend(chunk)
                self.wfile.write(chunk)


class Unpacked:
    """A real folder that entries are applied to. One that doesn't fit raises ValueError."""

    def __init__(self, root):
        self.root = os.path.realpath(root)
        self.folder_times = {}
        self.written = set()  # what this layer has written, and the folders above that
        self.lower_links = {}  # the targets of the links that this layer has left as it found them
        self.make_folders(self.root)

    def links(self):
        return {path: os.readlink(path) for path in walk(self.root) if os.path.islink(path)}

    def begin_layer(self):
        self.written.clear()
        self.lower_links = self.links()

    def end_entry(self):
        self.lower_links = dict(self.lower_links.items() & self.links().items())

    def make_folders(self, path):
        if not os.path.lexists(path):
            self.make_folders(os.path.dirname(path))
            os.mkdir(path)
            os.chmod(path, 0o755)
            self.folder_times[path] = 0
        elif not os.path.isdir(path):
            raise ValueError("not a folder")

    def follow(self, at, path, links, depth=0):
        if depth > 3:
            raise ValueError("too many links")
        at = self.root if path.startswith("/") else at
        for part in filter(None, path.split("/")):
            if part == "..":
                at = at if at == self.root else os.path.dirname(at)
            elif f"{at}/{part}" in links:
                at = self.follow(at, links[f"{at}/{part}"], links, depth + 1)
            else:
                at = f"{at}/{part}"
        return at

    def locate(self, name, links):
        if name == ".":
            return self.root
        return f"{self.follow(self.root, os.path.dirname(name), links)}/{os.path.basename(name)}"

    def note_written(self, path):
        while path != self.root:
            self.written.add(path)
            path = os.path.dirname(path)

    def white_out(self, name, keeps_name):
        # The disk isn't asked what's at `place`, since it would follow this layer's links too.
        links = self.lower_links
        place = self.follow(self.root, name, links) if keeps_name else self.locate(name, links)
        for path in set(walk(self.root)) - self.written:
            if path.startswith(f"{place}/") or (path == place and not keeps_name):
                remove(path)

    def link(self, name, target):
        source, path = self.locate(target, self.links()), self.locate(name, self.links())
        if not os.path.lexists(source) or is_folder(source):
            raise ValueError("can't be linked")
        self.make_folders(os.path.dirname(path))
        os.link(source, "aside", follow_symlinks=False)
        remove(path)
        os.rename("aside", path)
        self.note_written(path)

    def put(self, entry, content, extended):
        path = self.locate(entry.name, self.links())
        self.make_folders(os.path.dirname(path))
        if not (entry.isdir() and is_folder(path)):
            remove(path)
        if entry.isdir():
            os.makedirs(path, exist_ok=True)
            self.folder_times[path] = entry.mtime
            if NOTE in os.listxattr(path):  # A folder's attributes are replaced, and not merged.
                os.removexattr(path, NOTE)
        elif entry.issym():
            os.symlink(entry.linkname, path)
        elif entry.isfifo():
            os.mkfifo(path)
        else:
            with open(path, "wb") as file:
                file.write(content)
        for key, value in extended.items():
            os.setxattr(path, key, value)
        if IS_ROOT:
            os.lchown(path, entry.uid, entry.gid)
        if not entry.issym():
            os.chmod(path, entry.mode if IS_ROOT else entry.mode & 0o1777)
        os.utime(path, (0, entry.mtime), follow_symlinks=False)
        self.note_written(path)

    def set_folder_times(self):
        for path in filter(is_folder, walk(self.root)):
            os.utime(path, (0, self.folder_times[path]))


def is_folder(path):
    return os.path.isdir(path) and not os.path.islink(path)


def remove(path):
    if is_folder(path):
        shutil.rmtree(path)
    elif os.path.lexists(path):
        os.remove(path)


def walk(path):
    yield path
    for child in sorted(os.listdir(path)) if is_folder(path) else []:
        yield from walk(f"{path}/{child}")


def snapshot(root):
    found, first_names = {}, {}
    for path in walk(root):
        name, info = os.path.relpath(path, root), os.lstat(path)
        content = os.readlink(path) if os.path.islink(path) else None
        if stat.S_ISREG(info.st_mode):
            with open(path, "rb") as file:
                content = file.read()
        extended = {key: os.getxattr(path, key, follow_symlinks=False)
                    for key in os.listxattr(path, follow_symlinks=False)}
        first_name = first_names.setdefault(info.st_ino, name)
        found[name] = (content, first_name, info.st_mode, info.st_uid, info.st_gid, info.st_mtime_ns, extended)
    return found


def apply_random_entry(rng, kind, unpacked, contents, is_pax):
    """Changes the folder, and returns the entry and content that describe the change."""
    def some_name():
        existing = [os.path.relpath(path, unpacked.root) for path in walk(unpacked.root)][1:]
        if existing and rng.random() < 0.7:
            return rng.choice(existing) + rng.choice(["", "/" + rng.choice(PARTS)])
        return "/".join(rng.choices(PARTS, k=rng.randint(1, 3)))

    name, content = "." if kind == "top" else some_name(), b""
    entry = tarfile.TarInfo(name)
    entry.mode, entry.uid, entry.gid = rng.choice([0o700, 0o755, 0o4750]), rng.randrange(1 << 22), 5
    entry.mtime = rng.randrange(1 << 30) + (0.5 if is_pax else 0)
    if kind == "delete":
        entry.name = os.path.join(os.path.dirname(name), ".wh." + os.path.basename(name))
        unpacked.white_out(name, keeps_name=False)
    elif kind == "empty":
        entry.name = f"{name}/.wh..wh..opq"
        unpacked.white_out(name, keeps_name=True)
    elif kind == "link":
        entry.type, entry.linkname = tarfile.LNKTYPE, some_name()
        unpacked.link(name, entry.linkname)
    else:
        entry.type = ENTRY_TYPES[kind]
        if kind == "symlink":
            entry.linkname = rng.choice(["", "/", "../", "../../../"]) + some_name()
        if kind == "same symlink":
            if not unpacked.links():
                raise ValueError("no link to list again")
            path, entry.linkname = rng.choice(sorted(unpacked.links().items()))
            entry.name = os.path.relpath(path, unpacked.root)
        if kind == "file":
            content = rng.choice(contents)
        has_note = kind in ("file", "folder", "top") and is_pax and HAS_EXTENDED
        extended = {NOTE: str(rng.random()).encode()} if has_note else {}
        entry.pax_headers = pax_records(extended)
        unpacked.put(entry, content, extended)
    unpacked.end_entry()
    entry.size = len(content)
    return entry, content


def pieces_of(content):
    return {content[at:at + PIECE_SIZE] for at in range(0, len(content), PIECE_SIZE)}


def pieces_in(tree):
    return set().union(*(pieces_of(found[0]) for found in tree.values() if isinstance(found[0], bytes)))


def write_random_layer(rng, path, unpacked, contents, is_shuffled):
    """Returns the pieces that the layer has."""
    is_pax, pieces = rng.random() < 0.5, set()
    kinds = rng.choices(["delete", "empty"], k=3) + rng.choices(ENTRY_KINDS, k=20)
    if is_shuffled:
        kinds += ["delete", "empty", "symlink", "same symlink"] * 3
        rng.shuffle(kinds)
    unpacked.begin_layer()
    with tarfile.open(path, "w", format=tarfile.PAX_FORMAT if is_pax else tarfile.GNU_FORMAT) as archive:
        for kind in kinds:
            try:
                entry, content = apply_random_entry(rng, kind, unpacked, contents, is_pax)
            except ValueError:
                continue
            archive.addfile(entry, io.BytesIO(content))
            pieces |= pieces_of(content)
    return pieces


def hold(folder, digests):
    """Makes a folder of held layers, and returns the options that name it."""
    os.mkdir(folder)
    for digest in digests:
        os.link(f"store/layers/{digest}", f"{folder}/{digest}")
    return ["--held", folder]


class RandomImage:
    """An image that's in the store and has been unpacked, and a host that holds some of its layers."""

    def __init__(self, seed, is_shuffled, relay_port):
        self.seed, self.is_shuffled, self.relay_port = seed, is_shuffled, relay_port
        self.rng = rng = random.Random(seed)
        shared = rng.randbytes(PIECE_SIZE)
        self.contents = [b"", shared, shared + rng.randbytes(99)] + [rng.randbytes(16 + 50 * n) for n in range(20)]

        self.unpacked = Unpacked(f"expected-{seed}")
        self.archives = [f"{seed}-{index}.tar" for index in range(rng.randint(1, 5))]
        layer_pieces = [self.apply_new_layer(path, self.unpacked) for path in self.archives]
        self.pieces = set().union(*layer_pieces)
        self.unpacked.set_folder_times()
        self.tree = snapshot(self.unpacked.root)

        layers = zip(add(f"random/{seed}", self.archives), layer_pieces)
        held = {digest: pieces for digest, pieces in layers if rng.random() < 0.3}
        self.held_options = hold(f"held-{seed}", held)
        self.held_pieces = set().union(*held.values())

    def apply_new_layer(self, path, unpacked):
        return write_random_layer(self.rng, path, unpacked, self.contents, self.is_shuffled)

    def expect_pull(self, into, tree, options=(), reusable=frozenset()):
        """Checks that a pull gives `tree`, and is sent just the pieces that are neither held nor reusable."""
        sent.clear()
        counts = pull(f"random/{self.seed}", into, [*self.held_options, *options], self.relay_port)
        assert snapshot(f"{into}/rootfs") == tree, f"{into}: the trees differ"
        assert os.listdir(into) == ["rootfs"], f"{into}: something was left over"

        copied = pieces_in(tree) & (self.held_pieces | reusable)
        lacking = pieces_in(tree) - copied
        assert counts == (len(tree), sum(map(len, lacking)), sum(map(len, copied)), 0), f"{into}: {counts}"
        for piece in self.pieces:
            assert sent.count(piece) == int(piece in lacking), f"{into}: the wrong bytes were sent"


def check_fresh_pull(image):
    into = f"fresh-{image.seed}"
    image.expect_pull(into, image.tree)
    for made in ["store", into]:
        assert stat.S_IMODE(os.stat(made).st_mode) == 0o700, f"{made} isn't private"


def check_upgrade(image):
    """It replaces an earlier version's tree, which has been edited, and reuses another tree."""
    earlier, into, spare = (f"{name}-{image.seed}" for name in ["earlier", "upgraded", "spare"])
    add(earlier, image.archives[:image.rng.randint(1, len(image.archives))])
    pull(earlier, into)
    reusable = set()
    for edited in [f"{into}/rootfs", spare]:
        image.apply_new_layer("edits.tar", Unpacked(edited))
        reusable |= pieces_in(snapshot(edited))

    before = snapshot(spare)
    image.expect_pull(into, image.tree, ["--replace", "--reuse", spare], reusable)
    assert snapshot(spare) == before, f"{spare} was changed"


def check_excluding(image):
    """It deletes the excluded names from the unpacked folder, which no other check reads."""
    rng, unpacked = image.rng, image.unpacked

    # The longer names may match nothing, or lead through a link or a file.
    names = [name for name in image.tree if name != "."] or PARTS
    excluded = rng.choices(names, k=2) + [f"{rng.choice(names)}/{part}" for part in PARTS]
    for name in image.tree.keys() & excluded:
        remove(f"{unpacked.root}/{name}")
    unpacked.set_folder_times()

    options = [f"--exclude={rng.choice(['', '/', './'])}{name}{rng.choice(['', '/'])}" for name in excluded]
    image.expect_pull(f"lean-{image.seed}", snapshot(unpacked.root), options)


HAS_EXTENDED = has_extended_attributes()
with server(), socketserver.TCPServer(("127.0.0.1", 0), Relay) as relay:
    threading.Thread(target=relay.serve_forever, daemon=True).start()
    # Half of the images have their whiteouts first, as the format advises.
    for seed in range(200):
        image = RandomImage(seed, is_shuffled=seed >= 100, relay_port=relay.server_address[1])
        check_fresh_pull(image)
        check_upgrade(image)
        check_excluding(image)
    relay.shutdown()
