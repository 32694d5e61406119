#!/usr/bin/env python3
"""Tries the deepest name, many files, a large file whose pull is killed, and many hosts at once."""
import concurrent.futures
import os
import pathlib
import subprocess
import time

from harness import PIECE_SIZE, PROGRAM, add, entry, pull, pull_arguments, run_checks, write_layer


def check_many_files():
    """The survivors take several fetches."""
    base = write_layer("base.tar", (entry(f"usr/p{n // 10}/f{n}", b"%08d" % n) for n in range(60_000)))
    trim = write_layer("trim.tar", (entry(f"usr/.wh.p{n}", b"") for n in range(0, 6000, 2)))
    add("many", [base, trim])
    assert pull("many", "many") == (2 + 3000 + 30_000, 30_000 * 8, 0, 0)
    for n in range(60_000):
        path = pathlib.Path(f"many/rootfs/usr/p{n // 10}/f{n}")
        assert path.read_bytes() == b"%08d" % n if n // 10 % 2 else not path.exists()
    add("many", [base])
    assert pull("many", "many", ["--replace"]) == (2 + 6000 + 60_000, 30_000 * 8, 30_000 * 8, 0)
    excluded = [f"--exclude=usr/p{n}" for n in range(100, 6000)]
    assert pull("many", "few", excluded) == (2 + 100 + 1000, 1000 * 8, 0, 0)


def check_killed_pull():
    content = os.urandom(256 << 20)
    add("large", [write_layer("large.tar", [entry("model", content)])])
    spool = pathlib.Path("large/spool")
    with subprocess.Popen([PROGRAM, *pull_arguments("large", "large")]) as first:
        while not spool.exists() or spool.stat().st_size < 101 * PIECE_SIZE:
            assert first.poll() is None
            time.sleep(0.001)
        first.kill()

    assert not os.path.exists("large/rootfs")
    _, fetched, _, resumed = pull("large", "large")
    assert resumed >= 100 * PIECE_SIZE and fetched + resumed == len(content)
    assert pathlib.Path("large/rootfs/model").read_bytes() == content


def check_many_hosts():
    content = os.urandom(1 << 20)
    add("fleet", [write_layer("fleet.tar", [entry("app", content)])])
    with concurrent.futures.ThreadPoolExecutor(64) as pool:
        for n, counts in enumerate(pool.map(lambda n: pull("fleet", f"host-{n}"), range(64))):
            assert counts == (2, len(content), 0, 0)
            assert pathlib.Path(f"host-{n}/rootfs/app").read_bytes() == content


def check_deepest_name():
    name = "a/" * 2046 + "bc"
    add("deep", [write_layer("deep.tar", [entry(name, b"content")])])
    assert len(name) == 4094 and pull("deep", "deep") == (2048, 7, 0, 0)
    assert pull("deep", "deep", ["--replace"]) == (2048, 0, 7, 0) and os.listdir("deep") == ["rootfs"]
    assert subprocess.check_output(["cat", name], cwd="deep/rootfs") == b"content"
    assert pull("deep", "deep/lean", ["--exclude", name]) == (2047, 0, 0, 0)
    subprocess.run(["rm", "-r", "deep"], check=True)  # It's too deep for many tools to clear away.


def check_longest_name_that_isnt_utf8():
    name = b"/".join([b"\xff" * 255] * 15 + [b"\xff" * 254])
    add("raw", [write_layer("raw.tar", [entry(os.fsdecode(name), b"content")])])
    assert len(name) == 4094 and pull("raw", "raw") == (17, 7, 0, 0)
    assert pull("raw", "raw", ["--replace"]) == (17, 0, 7, 0) and os.listdir("raw") == ["rootfs"]
    assert pull("raw", "raw/again", ["--reuse", "raw"]) == (17, 0, 7, 0)  # It's longer from there.
    assert subprocess.check_output(["cat", name], cwd="raw/rootfs") == b"content"
    assert pull("raw", "raw/lean", ["--exclude", name]) == (16, 0, 0, 0)
    subprocess.run(["rm", "-r", "raw"], check=True)


run_checks(check_deepest_name, check_longest_name_that_isnt_utf8, check_many_files, check_killed_pull,
           check_many_hosts)
