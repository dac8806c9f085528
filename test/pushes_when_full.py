#!/usr/bin/env python3
"""A server whose memory is full refuses pushes cleanly, and takes them again once there's room."""
import random
import sys
from concurrent.futures import ThreadPoolExecutor
from itertools import count

sys.dont_write_bytecode = True
from helpers.filling import delete, is_fetched, is_pushed
from helpers.programs import serving


def drafts_of_16_mb():
    shape = (16_000_000, 20_000)
    refused = next(seed for seed in count() if not is_pushed(seed, *shape))
    assert refused >= 10 and is_fetched(0, *shape)

    for seed in range(4):
        delete(seed)
    assert is_pushed(refused, *shape) and is_fetched(4, *shape)

    # The memory comes back every time, and not just once.
    for seed in range(4, 10):
        delete(seed)
        assert is_pushed(refused + seed, *shape)


def drafts_of_every_shape():
    """Three at once, so that memory runs out at any step of a push, while an editor reads."""
    first = (3_000_000, 1)
    assert is_pushed(0, *first)
    rng = random.Random(1)
    with ThreadPoolExecutor(3) as senders:
        pushes = {}
        for seed in range(1, 80):
            shape = (seed, rng.choice([300_000, 2_000_000, 8_000_000]), rng.choice([1, 30, 20_000]))
            pushes[shape] = senders.submit(is_pushed, *shape)
        for _ in range(10):
            assert is_fetched(0, *first)

    published = [shape for shape, push in pushes.items() if push.result()]
    assert 0 < len(published) < len(pushes) and all(is_fetched(*shape) for shape in published)


def filled_to_the_brim():
    """Even a draft whose deletion frees next to nothing can be deleted."""
    assert is_pushed(0, 2, 1)
    seeds = count(1)
    for size in [2_000_000, 200_000, 20_000, 200]:
        while is_pushed(next(seeds), size, 1):
            pass
    delete(0)


def a_piece_too_large_to_read():
    assert not is_pushed(0, 32_000_000, 1)
    assert is_pushed(1, 1000, 1)


for memory, scene in [
    ("512M", drafts_of_16_mb),
    ("128M", drafts_of_every_shape),
    ("64M", filled_to_the_brim),
    ("40M", a_piece_too_large_to_read),
]:
    with serving(memory):
        scene()
