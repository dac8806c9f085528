#!/usr/bin/env python3
"""Deletes drafts from the built server when its memory is full. Each has just one try."""
import shutil
import subprocess
import sys
from itertools import count

sys.dont_write_bytecode = True
from full import delete, is_fetched, is_pushed, serving
from large import drafts


def fill(shape, more_refusals):
    """Returns the drafts that were published."""
    refused = next(seed for seed in count() if not is_pushed(seed, *shape))
    more = range(refused + 1, refused + 1 + more_refusals)
    return [*range(refused), *(seed for seed in more if is_pushed(seed, *shape))]


def is_missing(seed):
    command = drafts("fetch", str(seed), "--out", "copy.md", stderr=subprocess.PIPE)
    return "no such draft" in command.communicate()[1]


def the_first_deletion(memory, more_refusals):
    shape = (4_000_000, 300)
    with serving(memory):
        fill(shape, more_refusals)
        delete(0)
        assert is_missing(0) and is_fetched(1, *shape)
    shutil.rmtree("data")


if __name__ == "__main__":
    for memory in ["512M", "256M", "128M"]:
        for more_refusals in [0, 4]:
            the_first_deletion(memory, more_refusals)
