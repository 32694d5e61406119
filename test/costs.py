#!/usr/bin/env python3
"""Checks that no layer costs far more than its size suggests.

It compares times on the processor with each other, so a slow or busy machine gives the same verdict.
"""
import os
import tarfile

from harness import add, entry, write_layer


def cost_per_byte(layers):
    paths = [write_layer(f"{index}.tar", entries) for index, entries in enumerate(layers)]
    before = os.times().children_user
    add("costly", paths)
    return (os.times().children_user - before) / sum(map(os.path.getsize, paths))


def check_layers():
    count = 50_000
    files = [entry(f"d/e/{n}") for n in range(count)]
    symlinks = [entry(f"{n}", type=tarfile.SYMTYPE, linkname="d") for n in range(count)]
    hard_links = [entry(f"{n}", type=tarfile.LNKTYPE, linkname="d/e/0") for n in range(count)]
    plain = cost_per_byte([files])
    shapes = {
        "a folder that's emptied again and again": [files + [entry("d/.wh..wh..opq")] * count],
        "a folder that's deleted again and again": [files + [entry(".wh.d")] * count],
        "a folder that's listed again and again": [files + [entry("d", type=tarfile.DIRTYPE)] * count],
        "whiteouts between the files": [[file + entry("d/.wh.e") + entry(".wh.d") for file in files]],
        "whiteouts through many links": [symlinks, files + [entry(f"{n}/.wh.e") for n in range(count)]],
        "many names for one file": [files[:1] + hard_links],
    }
    ratios = {shape: round(cost_per_byte(layers) / plain, 1) for shape, layers in shapes.items()}
    assert max(ratios.values()) < 5, ratios


check_layers()
