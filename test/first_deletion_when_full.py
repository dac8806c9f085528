#!/usr/bin/env python3
"""Just after a push is refused for want of memory, a deletion goes through at its first try."""
import sys

sys.dont_write_bytecode = True
from helpers.filling import delete, fill, is_fetched, is_missing
from helpers.programs import serving


def the_first_deletion(memory, more_refusals):
    shape = (4_000_000, 300)
    with serving(memory):
        fill(shape, more_refusals)
        delete(0)
        assert is_missing(0) and is_fetched(1, *shape)


for memory in ["512M", "256M", "128M"]:
    for more_refusals in [0, 4]:
        the_first_deletion(memory, more_refusals)
