#!/usr/bin/env python3
"""Tries --reuse and --replace on a real disk."""
import os
import pathlib
import stat
import tarfile

from harness import IS_ROOT, PIECE_SIZE, add, entry, limited, pull, refusal, run_checks, write_layer


def details(root):
    """A file's time of change shows any change to it, and reading it isn't one."""
    paths = [pathlib.Path(root), *pathlib.Path(root).rglob("*")]
    return {path: (path.lstat().st_ino, path.lstat().st_ctime_ns) for path in paths}


def add_versions():
    layers = [
        [entry("bin/tool", b"program"), entry("bin/alias", type=tarfile.LNKTYPE, linkname="bin/tool"),
         entry("etc/conf", b"one"), entry("etc/key", b"secret")],
        [entry("etc/conf", b"two!"), entry("etc/.wh.key")],
        [entry("mac", b"m", {"com.apple.provenance": b"x"})],
    ]
    paths = [write_layer(f"{index}.tar", entries) for index, entries in enumerate(layers)]
    for count in [1, 2, 3]:
        add(f"v{count}", paths[:count])


def add_app():
    add("app", [write_layer("app.tar", [entry("f", b"new")])])


def make_bystander():
    """Makes a folder for links to lead to, which no pull may change. Returns its whole path."""
    os.makedirs("bystander/inner")
    pathlib.Path("bystander/inner/f").write_text("mine")
    return os.path.abspath("bystander")


def check_reused_folders():
    add_versions()
    pull("v1", "trees/1")
    os.mkfifo("trees/pipe")
    os.symlink(".", "trees/itself")
    os.symlink("trees/1/rootfs", "current")
    before = details("trees/1")
    assert pull("v2", "trees/2", ["--reuse", "trees"]) == (6, 4, 7, 0)
    assert pull("v2", "other", ["--reuse=current", "--reuse=trees/2/rootfs/etc/"]) == (6, 0, 11, 0)
    assert details("trees/1") == before and os.stat("trees/2/rootfs/bin/tool").st_nlink == 2
    assert "trees/pipe" in refusal("v2", "none", ["--reuse", "trees/pipe"])


def check_failed_upgrade():
    add_versions()
    pull("v1", "a")
    before = details("a/rootfs")
    assert "com.apple.provenance" in refusal("v3", "a", ["--replace"])
    assert details("a/rootfs") == before
    assert pull("v3", "a", ["--replace", "--skip-unsupported"]) == (7, 0, 7, 5)
    assert os.listdir("a") == ["rootfs"]


def check_used_tree():
    """A tree that has been run has other users' files, sockets and the like, in a sticky /tmp."""
    add_versions()
    bystander = make_bystander()
    pull("v1", "used")
    tmp = pathlib.Path("used/rootfs/tmp")
    (tmp / "theirs").mkdir(parents=True)
    (tmp / "file").write_text("two!")
    os.link(tmp / "file", tmp / "theirs/alias")
    os.symlink(bystander, tmp / "link")
    os.mkfifo(tmp / "pipe")
    os.mknod(tmp / "socket", stat.S_IFSOCK)
    for path in tmp.iterdir():
        os.lchown(path, 1234, 1234)
    (tmp / "theirs").chmod(0o500)
    tmp.chmod(0o1777)

    before = details(bystander)
    assert pull("v2", "used", ["--replace"]) == (6, 0, 11, 0)
    assert os.listdir("used") == ["rootfs"] and not tmp.exists() and details(bystander) == before


def check_small_change():
    content = bytearray(os.urandom(64 << 20))
    add("model", [write_layer("model.tar", [entry("model", content)])])
    pull("model", "model")
    content[1_000_000:1_000_009] = b"9 changes"
    add("model", [write_layer("model.tar", [entry("renamed", content)])])
    assert pull("model", "model", ["--replace"]) == (2, PIECE_SIZE, len(content) - PIECE_SIZE, 0)
    assert pathlib.Path("model/rootfs/renamed").read_bytes() == content


def check_huge_sparse_file():
    for image in ["logs1", "logs2"]:
        entries = [entry("var/log", type=tarfile.DIRTYPE, mode=0o755), entry("bin/tool", os.urandom(300_000))]
        add(image, [write_layer("logs.tar", entries)])
    pull("logs1", "logs")
    with open("logs/rootfs/var/log/lastlog", "wb") as lastlog:
        for offset in [0, (292 << 30) - 292]:
            lastlog.seek(offset)
            lastlog.write(b"x" * 292)
    assert pull("logs2", "beside", ["--reuse", "logs/rootfs"], wrapper=limited(seconds=5)) == (5, 300_000, 0, 0)
    assert pull("logs2", "logs", ["--replace"], wrapper=limited(seconds=5)) == (5, 300_000, 0, 0)


def check_limits_on_sparse_files():
    add("letters", [write_layer("letters.tar", [entry("f", b"a" * PIECE_SIZE)])])
    os.mkdir("holes")
    cases = [(PIECE_SIZE, 64 << 20, PIECE_SIZE), (PIECE_SIZE, (64 << 20) + 1, 0), (8 << 20, (64 << 20) + 1, PIECE_SIZE)]
    for letters, length, copied in cases:
        with open("holes/f", "wb") as file:
            file.write(b"a" * letters)
            file.truncate(length)
        counts = pull("letters", f"from-{letters}-{length}", ["--reuse", "holes"])
        assert counts == (2, PIECE_SIZE - copied, copied, 0), (letters, length)


def nest(top, link_target, name, levels, fill=lambda folder: None):
    """Puts a link at the bottom. Calls `fill` with each folder's handle, since the paths are too long to use."""
    folder = os.open(top, os.O_RDONLY)
    for _ in range(levels):
        os.mkdir(name, dir_fd=folder)
        inner = os.open(name, os.O_RDONLY, dir_fd=folder)
        os.close(folder)
        folder = inner
        fill(folder)
    os.symlink(link_target, "elsewhere", dir_fd=folder)
    os.close(folder)


def check_nested_folders():
    add_app()
    bystander = make_bystander()
    before = details(bystander)
    pull("app", "nested")
    nest("nested/rootfs", bystander, "d", 3000)
    assert pull("app", "nested", ["--replace"], wrapper=limited(seconds=10)) == (2, 0, 3, 0)

    os.makedirs("left/rootfs.partial")
    nest("left/rootfs.partial", bystander, "d", 3000)
    assert pull("app", "left", wrapper=limited(seconds=10)) == (2, 3, 0, 0)
    assert os.listdir("nested") == os.listdir("left") == ["rootfs"] and details(bystander) == before


def check_largest_nests():
    """These would take minutes if a name cost more for being deep, and fail with a handle for each level."""
    def add_siblings(folder):
        os.mkdir("a", dir_fd=folder)
        os.mkdir("z", dir_fd=folder)

    add_app()
    bystander = make_bystander()
    pull("app", "left")
    for shape in [("d", 30_000), ("d" * 255, 5000, add_siblings)]:
        os.mkdir("left/rootfs.partial")
        nest("left/rootfs.partial", bystander, *shape)
        assert pull("app", "left", ["--replace"], wrapper=limited(seconds=30, open_files=128)) == (2, 0, 3, 0)
        assert os.listdir("left") == ["rootfs"]


run_checks(check_reused_folders, check_small_change, check_huge_sparse_file, check_limits_on_sparse_files,
           check_nested_folders, check_largest_nests)
if IS_ROOT:
    run_checks(check_failed_upgrade, check_used_tree)
