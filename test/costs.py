#!/usr/bin/env python3
"""Checks that no layer costs far more than its size suggests, and that no host holds up the rest.

It only compares times with each other, so a slow machine gives the same verdict.
"""
import json
import os
import select
import socket
import tarfile
import time

from harness import PORT, add, entry, server, write_layer


def cost_per_byte(layers):
    paths = [write_layer(f"{index}.tar", entries) for index, entries in enumerate(layers)]
    before = os.times().children_user
    add("costly", paths)
    return (os.times().children_user - before) / sum(map(os.path.getsize, paths))


def check_layers():
    count = 50_000
    files = [entry(f"d/e/{n}") for n in range(count)]
    symlinks = [entry(f"{n}", type=tarfile.SYMTYPE, linkname="d") for n in range(count)]
    hard_links = [entry(f"{n}", type=tarfile.LNKTYPE, linkname="d/e/0") for n in range(count)]
    plain = cost_per_byte([files])
    shapes = {
        "a folder that's emptied again and again": [files + [entry("d/.wh..wh..opq")] * count],
        "a folder that's deleted again and again": [files + [entry(".wh.d")] * count],
        "a folder that's listed again and again": [files + [entry("d", type=tarfile.DIRTYPE)] * count],
        "whiteouts between the files": [[file + entry("d/.wh.e") + entry(".wh.d") for file in files]],
        "whiteouts through many links": [symlinks, files + [entry(f"{n}/.wh.e") for n in range(count)]],
        "many names for one file": [files[:1] + hard_links],
    }
    ratios = {shape: round(cost_per_byte(layers) / plain, 1) for shape, layers in shapes.items()}
    assert max(ratios.values()) < 5, ratios


def ask_for_plan(connection, image, held=()):
    connection.sendall(json.dumps({"plan": {"image": image, "held": held}}).encode() + b"\n")


def longest_stall(image, held):
    """Returns another host's longest wait, as a share of the time that this plan takes to begin."""
    with socket.create_connection(("127.0.0.1", PORT)) as costly, \
            socket.create_connection(("127.0.0.1", PORT)) as other, other.makefile("rb") as replies:
        def serve_other():
            ask_for_plan(other, "small")
            assert any(line.startswith(b'{"end"') for line in replies)
            return time.monotonic()

        # The listener makes new hosts wait while it's busy, so this one comes first.
        times = [serve_other()]
        ask_for_plan(costly, image, held)
        while len(times) == 1 or not select.select([costly], [], [], 0)[0]:
            times.append(serve_other())
        assert costly.recv(9) == b'{"layers"'
    return max(end - start for start, end in zip(times, times[1:])) / (times[-1] - times[0])


def check_turns():
    add("small", [write_layer("small.tar", [entry("a", b"0")])])
    large = add("large", [write_layer("large.tar", (entry(f"{n}", b"%d" % n) for n in range(300_000)))])
    longest_stall("large", [])  # This loads it.

    # A busy machine adds stalls of its own, so one good try is enough.
    for image, held, limit in [("large", [], 0.5), ("large", large, 0.1), ("small", large, 0.1)]:
        assert any(longest_stall(image, held) < limit for _ in range(100)), f"{image}, holding {len(held)}"


check_layers()
with server():
    check_turns()
