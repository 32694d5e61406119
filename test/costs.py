#!/usr/bin/env python3
"""Checks that no layer costs far more than its size suggests.

It compares times on the processor with each other, so a slow or busy machine gives the same verdict.
"""
import os

from harness import add, entry, write_layer


def cost_per_byte(entries):
    path, before = write_layer("layer.tar", entries), os.times().children_user
    add("costly", [path])
    return (os.times().children_user - before) / os.path.getsize(path)


def check_layers():
    count = 50_000
    files = [entry(f"d/e/{n}") for n in range(count)]
    plain = cost_per_byte(files)
    shapes = {
        "a folder that's emptied again and again": files + [entry("d/.wh..wh..opq")] * count,
    }
    ratios = {shape: round(cost_per_byte(entries) / plain, 1) for shape, entries in shapes.items()}
    assert max(ratios.values()) < 5, ratios


check_layers()
