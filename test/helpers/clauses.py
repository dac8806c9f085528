"""Writes a tree of clauses out as a draft."""
from dataclasses import dataclass, field


@dataclass(eq=False)
class Clause:
    words: str
    cites: list = field(default_factory=list)
    children: list = field(default_factory=list)


def numbered(clauses, prefix=""):
    for position, clause in enumerate(clauses, 1):
        yield f"{prefix}{position}", clause
        yield from numbered(clause.children, f"{prefix}{position}.")


def render(chapters):
    numbers = {clause: number for number, clause in numbered(chapters)}
    return "\n".join(
        f"{'#' * (number.count('.') + 1)} {number} {clause.words}"
        + "".join(f" §{numbers[target]}" for target in clause.cites)
        + "\n"
        for clause, number in numbers.items()
    )
