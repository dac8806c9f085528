"""Fills the server's memory, which a scene can't do. Each draft is named for its random seed."""
import random
import subprocess
from itertools import count
from pathlib import Path

from .programs import drafts, output_of


def draft(seed, size, sections):
    """No two drafts have a section in common."""
    rng = random.Random(seed)
    body_size = size // sections
    return "".join(
        f"# {number + 1}\n{rng.randbytes(body_size // 2).hex()}\n\n" for number in range(sections)
    )


def is_pushed(seed, size, sections):
    """The only way that it may fail is by saying that there's no room."""
    Path(f"{seed}.md").write_text(draft(seed, size, sections))
    command = drafts("push", str(seed), f"{seed}.md", stderr=subprocess.PIPE)
    complaint = command.communicate()[1]
    Path(f"{seed}.md").unlink()
    outcome = (command.returncode, complaint)
    assert outcome in [(0, ""), (1, "drafts: the server has no room\n")], outcome
    return command.returncode == 0


def is_fetched(seed, size, sections):
    output_of("fetch", str(seed), "--out", "copy.md")
    return Path("copy.md").read_text() == draft(seed, size, sections)


def delete(seed):
    assert output_of("delete", str(seed), "1") == f"{seed} is deleted, at revision 1\n"


def fill(shape, more_refusals):
    """Returns the drafts that were published."""
    refused = next(seed for seed in count() if not is_pushed(seed, *shape))
    more = range(refused + 1, refused + 1 + more_refusals)
    return [*range(refused), *(seed for seed in more if is_pushed(seed, *shape))]


def is_missing(seed):
    command = drafts("fetch", str(seed), "--out", "copy.md", stderr=subprocess.PIPE)
    return "no such draft" in command.communicate()[1]
