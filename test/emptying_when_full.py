#!/usr/bin/env python3
"""However the built server came to be full, and whatever else it's doing, it can be emptied."""
import random
import sys
from concurrent.futures import ThreadPoolExecutor

sys.dont_write_bytecode = True
from helpers.filling import delete, fill, is_missing, is_pushed
from helpers.programs import serving


def every_deletion(rng):
    megabytes = rng.choice([64, 96, 128])
    shape = (megabytes * rng.choice([10_000, 30_000, 60_000]), rng.choice([1, 300]))
    with serving(f"{megabytes}M"):
        published = fill(shape, more_refusals=rng.choice([0, 1, 8]))

    # After a restart with less memory, there's no room for the store's own work either.
    rng.shuffle(published)
    megabytes = megabytes * rng.choice([85, 90, 100]) // 100
    with serving(f"{megabytes}M", is_restart=True), ThreadPoolExecutor(2) as senders:
        pushes = [senders.submit(is_pushed, 1000 + n, *shape) for n in range(rng.choice([0, 6]))]
        for seed in published:
            delete(seed)
        assert all(is_missing(seed) for seed in published[:3])
        for push in pushes:
            push.result()


for seed in range(12):
    every_deletion(random.Random(seed))
