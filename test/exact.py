#!/usr/bin/env python3
"""Tries the ways in which a real disk changes a tree without reporting an error."""
import os
import struct
import subprocess
import tarfile
import tempfile

from harness import IS_ROOT, PROGRAM, add, entry, pull_arguments, run, server, write_layer

ACCESS, DEFAULT = "system.posix_acl_access", "system.posix_acl_default"


def check_time(seconds):
    os.utime(".", (0, seconds))
    nearest = os.stat(".").st_mtime
    add("timed", [write_layer("timed.tar", [entry("file", mtime=seconds)])])
    into = f"at{seconds}"
    arguments = pull_arguments("timed", into)
    if nearest != seconds:
        refused = subprocess.run([PROGRAM, *arguments], capture_output=True, text=True)
        assert refused.returncode == 1 and "didn't keep" in refused.stderr, f"{seconds} became {nearest}"
        assert not os.path.exists(f"{into}/rootfs")
        arguments.append("--skip-unsupported")
    run(*arguments)
    assert os.stat(f"{into}/rootfs/file").st_mtime == nearest


def acl_for(user):
    """Returns an ACL, as Linux stores it, that stands for mode 750 and also lets this user read."""
    anyone = 0xffff_ffff
    rules = [(1, 7, anyone), (2, 5, user), (4, 5, anyone), (16, 5, anyone), (32, 0, anyone)]
    return struct.pack("<I", 2) + b"".join(struct.pack("<HHI", *rule) for rule in rules)


def make_shared_folder(path):
    os.mkdir(path)
    try:
        os.setxattr(path, DEFAULT, acl_for(1234))
        return True
    except OSError:
        print("this disk has no ACLs, so they aren't tried")
        return False


def check_acls(listed):
    """Only the name `listed` has ACLs in the image, so only it may have any in the tree."""
    kinds = {".": tarfile.DIRTYPE, "etc": tarfile.DIRTYPE, "etc/inner": tarfile.DIRTYPE,
             "etc/shadow": tarfile.REGTYPE, "etc/pipe": tarfile.FIFOTYPE}
    wanted, entries = {}, []
    for name, kind in kinds.items():
        keys = [ACCESS, DEFAULT] if kind == tarfile.DIRTYPE else [ACCESS]
        wanted[name] = {key: acl_for(77) for key in keys if name == listed}
        records = {f"SCHILY.xattr.{key}": os.fsdecode(acl) for key, acl in wanted[name].items()}
        entries.append(entry(name, type=kind, mode=0o750, pax_headers=records))
    add("guarded", [write_layer("guarded.tar", entries)])

    into = tempfile.mkdtemp(dir="shared")
    run(*pull_arguments("guarded", into))
    for name, acls in wanted.items():
        path = f"{into}/rootfs/{name}"
        found = {key: os.getxattr(path, key) for key in os.listxattr(path) if key in (ACCESS, DEFAULT)}
        assert found == (acls if IS_ROOT else {}), f"{name} has other ACLs than its image gives it"


with server():
    for seconds in [-5, 1 << 40, -1 << 40]:
        check_time(seconds)
    if make_shared_folder("shared"):
        for listed in [None, ".", "etc", "etc/shadow"]:
            check_acls(listed)
