#!/usr/bin/env python3
"""Tries the ways in which a real disk rejects part of a tree, or changes it and reports no error."""
import itertools
import os
import shutil
import stat
import struct
import tarfile
import tempfile

from harness import (IS_ROOT, accepts_attribute, add, entry, has_extended_attributes, pull, refusal, run_checks,
                     write_layer)

ACCESS, DEFAULT = "system.posix_acl_access", "system.posix_acl_default"
PROVENANCE = "com.apple.provenance"


def extended_attributes_of(path):
    return {key: os.getxattr(path, key) for key in os.listxattr(path)}


def expect_time(seconds):
    os.utime(".", (0, seconds))
    nearest = os.stat(".").st_mtime
    add("timed", [write_layer("timed.tar", [entry("file", mtime=seconds)])])
    into = f"at{seconds}"
    if nearest == seconds:
        pull("timed", into)
    else:
        assert "didn't keep" in refusal("timed", into), f"{seconds} became {nearest}"
        pull("timed", into, ["--skip-unsupported"])
    assert os.stat(f"{into}/rootfs/file").st_mtime == nearest


def check_times():
    for seconds in [-5, 1 << 40, -1 << 40]:
        expect_time(seconds)


def acl_for(user, mode=0o750, group=5, rights=None):
    """Returns an ACL, as Linux stores it. The mode's bits for the group are its mask, and the user's usual rights."""
    anyone, mask = 0xffff_ffff, mode >> 3 & 7
    rules = [(1, mode >> 6, anyone), (2, mask if rights is None else rights, user), (4, group, anyone),
             (16, mask, anyone), (32, mode & 7, anyone)]
    return struct.pack("<I", 2) + b"".join(struct.pack("<HHI", *rule) for rule in rules)


def has_acls():
    if accepts_attribute(ACCESS, acl_for(1234)):
        return True
    print("this disk has no ACLs, so they aren't tried")
    return False


def new_folder_with_acls():
    """Returns a folder that has inherited ACLs, and would hand them down to all that's made in it."""
    parent = tempfile.mkdtemp(dir=".")
    os.setxattr(parent, DEFAULT, acl_for(1234))
    return tempfile.mkdtemp(dir=parent)


def expect_acls(listed):
    """Only the name `listed` has ACLs in the image, so only it may have any in the tree."""
    kinds = {".": tarfile.DIRTYPE, "etc": tarfile.DIRTYPE, "etc/inner": tarfile.DIRTYPE,
             "etc/shadow": tarfile.REGTYPE, "etc/pipe": tarfile.FIFOTYPE}
    wanted, entries = {}, []
    for name, kind in kinds.items():
        keys = [ACCESS, DEFAULT] if kind == tarfile.DIRTYPE else [ACCESS]
        wanted[name] = {key: acl_for(77) for key in keys if name == listed}
        entries.append(entry(name, extended=wanted[name], type=kind, mode=0o750))
    add("guarded", [write_layer("guarded.tar", entries)])

    into = new_folder_with_acls()
    pull("guarded", into)
    for name, acls in wanted.items():
        found = extended_attributes_of(f"{into}/rootfs/{name}")
        assert {key: found[key] for key in found.keys() & {ACCESS, DEFAULT}} == acls, \
            f"{name} has other ACLs than its image gives it"


def check_acls_arent_inherited():
    for listed in [None, ".", "etc", "etc/shadow"]:
        expect_acls(listed)


def expect_unprivileged_pull(names):
    """Each name has a kind, a content, a mode and attributes. Returns the pulls' counts."""
    entries = [entry(name, content, extended, type=kind, mode=mode)
               for name, (kind, content, mode, extended) in names.items()]
    add("owned", [write_layer("owned.tar", entries)])

    # Without its capabilities, root is bound by modes as any other owner is.
    can_drop_rights = IS_ROOT and shutil.which("setpriv")
    counts = set()
    for wrapper in [[], ["setpriv", "--bounding-set=-all", "--inh-caps=-all"]] if can_drop_rights else [[]]:
        into = new_folder_with_acls()
        counts.add(pull("owned", into, ["--unprivileged"], wrapper=wrapper))
        for name, (_, _, mode, extended) in names.items():
            path = f"{into}/rootfs/{name}"
            found = extended_attributes_of(path)
            assert found == {key: value for key, value in extended.items() if key != "trusted.a"}, (name, found)
            assert os.stat(path).st_mode & 0o7777 == mode, name
    return counts


def check_unprivileged_acls():
    writable, readable = acl_for(7, 0o660, group=0), acl_for(7, 0o440, group=0)
    assert expect_unprivileged_pull({
        "f": (tarfile.REGTYPE, b"new", 0o660, {ACCESS: writable, "trusted.a": b"x"}),
        "ro": (tarfile.REGTYPE, b"old", 0o440, {ACCESS: readable, "user.k": b"v"}),
        "d": (tarfile.DIRTYPE, b"", 0o755, {DEFAULT: writable}),
        "d/plain": (tarfile.REGTYPE, b"", 0o644, {}),
    }) == {(5, 6, 0, 0)}


def check_acls_in_any_order():
    """An ACL sets the mode too, which may take away the rights that the other attributes need."""
    names = {}
    for mode in [0o440, 0o550, 0o660, 0o770] + ([0o000, 0o070, 0o200, 0o300] if IS_ROOT else []):
        values = {ACCESS: acl_for(7, mode, group=0), "user.k": b"v", "trusted.a": b"x", DEFAULT: acl_for(8)}
        for kind, keys in [(tarfile.REGTYPE, list(values)[:3]), (tarfile.DIRTYPE, list(values))]:
            for order in itertools.permutations(keys):
                names[f"n{len(names)}"] = (kind, b"", mode, {key: values[key] for key in order})
    expect_unprivileged_pull(names)


def check_mode_outranks_acl():
    """The ACL that `tar --acls` adds as text is ignored too."""
    as_text = {"SCHILY.acl.access": "user::rw-,user:7:rw-,group::---,mask::rw-,other::---"}
    entries = [entry("f", b"new", {ACCESS: acl_for(7, 0o660, group=0)}, mode=0o640),
               entry("t", mode=0o660, pax_headers=as_text)]
    add("masked", [write_layer("masked.tar", entries)])
    for into, options in [("plain", []), ("unprivileged", ["--unprivileged"])]:
        assert pull("masked", into, options) == (3, 3, 0, 0)
        for name, mode, extended in [("f", 0o640, {ACCESS: acl_for(7, 0o640, group=0, rights=6)}), ("t", 0o660, {})]:
            path = f"{into}/rootfs/{name}"
            assert (stat.S_IMODE(os.stat(path).st_mode), extended_attributes_of(path)) == (mode, extended), path


def check_other_systems_acl():
    extended = {"system.nfs4_acl": b"x", "user.k": b"v"}
    add("nfs", [write_layer("nfs.tar", [entry("f", b"new", extended, mode=0o644)])])
    assert pull("nfs", "a", ["--unprivileged"]) == (2, 3, 0, 0)
    assert extended_attributes_of("a/rootfs/f") == {"user.k": b"v"}
    assert "system.nfs4_acl" in refusal("nfs", "b")


def check_layer_from_a_mac():
    extended = {PROVENANCE: b"x", "user.k": b"v"}
    kept = dict(mode=0o2750, uid=7, gid=8, mtime=1234)
    entries = [entry("app", type=tarfile.DIRTYPE, extended=extended, **kept),
               entry("app/a", b"1", extended=extended, **kept)]
    add("mac", [write_layer("mac.tar", entries)])
    message = refusal("mac", "mac")
    assert all(word in message for word in ["app/a", PROVENANCE, "--skip-unsupported"]), message

    pull("mac", "mac", ["--skip-unsupported"])
    for path in ["mac/rootfs/app", "mac/rootfs/app/a"]:
        assert extended_attributes_of(path) == {"user.k": b"v"}
        info = os.stat(path)
        assert (info.st_mode & 0o7777, info.st_uid, info.st_gid, info.st_mtime) == tuple(kept.values())


def check_excluded_attributes():
    extended = {PROVENANCE: b"x"}
    entries = [entry("file", b"1", extended=extended),
               entry("link", type=tarfile.SYMTYPE, linkname="file", extended=extended)]
    add("lean", [write_layer("lean.tar", entries)])
    for name in ["file", "link"]:
        assert PROVENANCE in refusal("lean", "lean", ["--exclude", name])
    pull("lean", "lean", ["--exclude", "file", "--exclude", "link"])
    assert os.listdir("lean/rootfs") == []


def check_attribute_that_fails():
    """Linux supports this attribute, but not a value of over 64 KiB."""
    add("huge", [write_layer("huge.tar", [entry("a", extended={"user.huge": b"x" * 70_000})])])
    message = refusal("huge", "huge", ["--skip-unsupported"])
    assert "user.huge" in message and "--skip-unsupported" not in message, message


run_checks(check_times)
if IS_ROOT and has_extended_attributes():
    run_checks(check_other_systems_acl, check_layer_from_a_mac, check_excluded_attributes, check_attribute_that_fails)
if has_acls():
    run_checks(check_acls_arent_inherited, check_acls_in_any_order, check_unprivileged_acls, check_mode_outranks_acl)
