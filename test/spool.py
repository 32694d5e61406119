#!/usr/bin/env python3
"""Tries what a pull may find under the name `spool` on a real disk: a snapshot's file, or a socket."""
import os
import pathlib
import stat
import subprocess

from harness import add, entry, pull, refusal, run_checks, write_layer


def contents(root):
    return {path: path.read_bytes() for path in pathlib.Path(root).rglob("*") if path.is_file()}


def check_snapshot():
    """Resumes a pull whose files are hard-linked into a snapshot."""
    # No Linux disk takes the first attribute, and the second stops an unprivileged pull too.
    extended = {"com.apple.provenance": b"x", "user.huge": b"x" * 70_000}
    add("mac", [write_layer("mac.tar", [entry("m", b"mac", extended)])])
    add("more", [write_layer("more.tar", [entry("m", b"mac"), entry("f", b"new")])])
    refusal("mac", "a")

    subprocess.run(["cp", "-al", "a", "snap"], check=True)
    before = contents("snap")
    assert pull("more", "a") == (3, 3, 0, 3)
    assert contents("snap") == before and os.listdir("a") == ["rootfs"]


def check_socket():
    add("app", [write_layer("app.tar", [entry("f", b"new")])])
    os.mkdir("b")
    os.mknod("b/spool", stat.S_IFSOCK | 0o600)
    assert "spool" in refusal("app", "b")
    assert os.listdir("b") == ["spool"] and stat.S_ISSOCK(os.lstat("b/spool").st_mode)


run_checks(check_snapshot, check_socket)
