#!/usr/bin/env python3
"""Tries the ways in which a real disk changes a tree without reporting an error."""
import os
import subprocess

from harness import PROGRAM, add, entry, pull_arguments, run, server, write_layer


def check_time(seconds):
    os.utime(".", (0, seconds))
    nearest = os.stat(".").st_mtime
    add("timed", [write_layer("timed.tar", [entry("file", mtime=seconds)])])
    into = f"at{seconds}"
    arguments = pull_arguments("timed", into)
    if nearest != seconds:
        refused = subprocess.run([PROGRAM, *arguments], capture_output=True, text=True)
        assert refused.returncode == 1 and "didn't keep" in refused.stderr, f"{seconds} became {nearest}"
        assert not os.path.exists(f"{into}/rootfs")
        arguments.append("--skip-unsupported")
    run(*arguments)
    assert os.stat(f"{into}/rootfs/file").st_mtime == nearest


with server():
    for seconds in [-5, 1 << 40, -1 << 40]:
        check_time(seconds)
