#!/usr/bin/env python3
"""Tries the ways in which a real disk changes a tree without reporting an error."""
import os
import struct
import subprocess

from harness import PROGRAM, add, entry, pull_arguments, run, server, write_layer

ACCESS, DEFAULT = "system.posix_acl_access", "system.posix_acl_default"


def check_time(seconds):
    os.utime(".", (0, seconds))
    nearest = os.stat(".").st_mtime
    add("timed", [write_layer("timed.tar", [entry("file", mtime=seconds)])])
    into = f"at{seconds}"
    arguments = pull_arguments("timed", into)
    if nearest != seconds:
        refused = subprocess.run([PROGRAM, *arguments], capture_output=True, text=True)
        assert refused.returncode == 1 and "didn't keep" in refused.stderr, f"{seconds} became {nearest}"
        assert not os.path.exists(f"{into}/rootfs")
        arguments.append("--skip-unsupported")
    run(*arguments)
    assert os.stat(f"{into}/rootfs/file").st_mtime == nearest


def acl_for(user):
    """Returns an ACL, as Linux stores it, that stands for mode 750 and also lets this user read."""
    anyone = 0xffff_ffff
    rules = [(1, 7, anyone), (2, 5, user), (4, 5, anyone), (16, 5, anyone), (32, 0, anyone)]
    return struct.pack("<I", 2) + b"".join(struct.pack("<HHI", *rule) for rule in rules)


def make_shared_folder(path):
    os.mkdir(path)
    try:
        os.setxattr(path, DEFAULT, acl_for(1234))
        return True
    except OSError:
        print("this disk has no ACLs, so they aren't tried")
        return False


def check_acls():
    add("guarded", [write_layer("guarded.tar", [entry("etc/shadow", mode=0o640)])])
    run(*pull_arguments("guarded", "shared/out"))
    assert ACCESS not in os.listxattr("shared/out/rootfs/etc/shadow"), "user 1234 can read it"


with server():
    for seconds in [-5, 1 << 40, -1 << 40]:
        check_time(seconds)
    if make_shared_folder("shared"):
        check_acls()
