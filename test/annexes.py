#!/usr/bin/env python3
"""Runs the built programs on large drafts with annexes, tables and figures."""
import os
import random
import subprocess
import sys
from pathlib import Path

sys.dont_write_bytecode = True
from helpers.programs import MAX_REFERENCES, drafts, push, serving


def render(clauses, annexes):
    """Each is a list of ids of subsections. Each of those has a table, and cites the next id's."""
    chapters = [(f"{n}", f"{n}", clause) for n, clause in enumerate(clauses, 1)]
    chapters += [(f"Annex {letter}", letter, annex) for letter, annex in zip("ABCDEFGHIJ", annexes)]
    tables = {id: n for n, id in enumerate((id for clause in clauses for id in clause), 1)}
    for _, letter, annex in chapters[len(clauses) :]:
        tables |= {id: f"{letter}.{n}" for n, id in enumerate(annex, 1)}

    sections = []
    for heading, number, ids in chapters:
        sections.append(f"# {heading} Part {ids[0]}\n")
        for n, id in enumerate(ids, 1):
            sections.append(
                f"## {number}.{n} Topic {id}\n{random.Random(id).randbytes(1500).hex()}\n"
                f"Table {tables[id]}: Values\nSee Table {tables[(id + 1) % len(tables)]}.\n"
            )
    return "\n".join(sections)


def moves_among_five_thousand_tables():
    parts = [range(start, start + 100) for start in range(0, 5000, 100)]
    clauses, annexes = parts[:40], parts[40:]
    push("spec", 0, render(clauses, annexes))
    for base, (moved, line) in enumerate([(clauses, "40 -> 1"), (annexes, "J -> A")], 1):
        moved.insert(0, moved.pop())
        sent, changes = push("spec", base, render(clauses, annexes))
        assert changes.startswith(f"Edits: 0\nMoves: 1\n  moved {line} ") and sent < 20_000


def check(text):
    Path("draft.md").write_bytes(text.encode())
    command = [f"{os.environ['BIN']}/drafts", "check", "draft.md"]
    return subprocess.run(command, capture_output=True, encoding="utf-8")


def captions(titles):
    return "# 1 A\n" + "".join(f"Table {n}: {title:016}\n" for n, title in enumerate(titles, 1))


def at_the_limits():
    # The most captions, in nearly the most bytes. Each is found by its title.
    text = captions(range(MAX_REFERENCES))
    assert check(text).returncode == 0
    push("captions", 0, text)
    _, changes = push("captions", 1, captions(reversed(range(MAX_REFERENCES))))
    assert changes.startswith(f"Edits: 1\n  reworded 1 A\nMoves: 0\nRenumbering: {MAX_REFERENCES}\n")

    too_many = check(text + "§1")
    assert too_many.returncode == 1 and "too many" in too_many.stderr
    assert drafts("push", "over", "draft.md", stderr=subprocess.DEVNULL).wait() == 1

    # The most references, none of which has a target. A sign with no number isn't one.
    text = "§, Figure 1\n" * MAX_REFERENCES
    found = check(text)
    assert found.returncode == 1 and found.stdout.count("\n") == MAX_REFERENCES
    assert found.stdout.endswith(f"\nline {MAX_REFERENCES}: Figure 1 (no such figure)\n")
    push("missing", 0, text)


def chain(first, count):
    """Each title after `first` cites the table before it, so none can be told without that one."""
    titles = [f"New {n}" for n in range(1, first)] + ["Sizes"]
    titles += [f"Notes to Table {n}" for n in range(first, first + count)]
    return "# 1 A\n" + "".join(f"Table {n}: {title}\n" for n, title in enumerate(titles, 1))


def the_longest_chain_of_titles():
    count = MAX_REFERENCES // 2 - 1
    push("chain", 0, chain(1, count))
    _, changes = push("chain", 1, chain(2, count))
    assert changes.startswith(f"Edits: 1\n  reworded 1 A\nMoves: 0\nRenumbering: {count + 1}\n")


with serving():
    moves_among_five_thousand_tables()
    at_the_limits()
    the_longest_chain_of_titles()
