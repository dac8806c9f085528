#!/usr/bin/env python3
"""Runs the built programs on a revision whose list of changes is far longer than its draft."""
import sys

sys.dont_write_bytecode = True
from helpers.clauses import Clause, render
from helpers.programs import output_of, push, serving

COUNT = 170_000
clauses = [Clause(f"{n:080}") for n in range(COUNT)]
terms, units = Clause("Terms"), Clause("Units")


def draft(target):
    """Each clause has a long number and a long title, and refers to the target."""
    for clause in clauses:
        clause.cites = [target]
    chapter = Clause("Level 15", children=clauses)
    for level in range(14, 0, -1):
        chapter = Clause(f"Level {level}", children=[chapter])
    return render([chapter, terms, units])


with serving():
    push("deep", 0, draft(terms))
    clauses.reverse()
    _, changes = push("deep", 1, draft(units))

    # Each clause is retargeted and renumbered, and all but one are moved.
    assert len(changes) > 64 << 20 and changes.count("\n") == 3 + 3 * COUNT - 1
    assert changes.startswith(f"Edits: {COUNT}\n") and changes.endswith(f" {0:080}\n")

    assert output_of("delete", "deep", "2") == "deep is deleted, at revision 2\n"
