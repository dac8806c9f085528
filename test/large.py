#!/usr/bin/env python3
"""Runs the built server and command on a draft of 5,000 pages, and on drafts at each limit."""
import random
import re
import socket
import subprocess
import sys
from pathlib import Path

sys.dont_write_bytecode = True
from helpers.clauses import Clause, numbered, render
from helpers.programs import MAX_REFERENCES, MAX_SECTIONS, MAX_SIZE, PORT, TOKEN
from helpers.programs import drafts, output_of, push, serving


def generate(widths, body_size, cites):
    """Every tenth clause that has no subclauses is a twin."""
    rng = random.Random(1)

    def level(widths):
        clauses = []
        for position in range(widths[0]):
            title = f"Clause {rng.getrandbits(48):012x}\n"
            children = level(widths[1:]) if widths[1:] else []
            is_twin = position % 10 == 9 and not children
            words = "Reserved" if is_twin else title + rng.randbytes(body_size // 2).hex()
            clauses.append(Clause(words, children=children))
        return clauses

    chapters = level(widths)
    everything = [clause for _, clause in numbered(chapters)]
    for clause in everything:
        clause.cites = rng.choices(everything, k=cites)
    return chapters


def five_thousand_pages():
    chapters = generate([50, 10, 10, 10], body_size=250, cites=2)
    push("spec", 0, render(chapters))

    # One clause becomes the first chapter, which changes nearly every number and reference.
    chapters.insert(0, chapters[30].children.pop(4))
    sent, changes = push("spec", 1, render(chapters))
    assert changes.startswith("Edits: 0\nMoves: 1\n  moved 31.5 -> 1 ") and sent < 10_000

    chapters[7].children[2].children[3].words += " Amended."
    sent, changes = push("spec", 2, render(chapters))
    assert changes.startswith("Edits: 1\n  reworded 8.3.4 ") and sent < 10_000
    assert changes.endswith("Moves: 0\nRenumbering: 0\n")


def push_twice_at_once(name, text):
    Path("draft.md").write_bytes(text.encode())
    senders = [drafts("push", name, "draft.md") for _ in range(2)]
    assert [sender.wait() for sender in senders] == [0, 0]


def at_the_limits():
    # The most sections, nearly the most references and nearly the most bytes, all with one parent.
    chapters = generate([MAX_SECTIONS - 1], body_size=100, cites=5)
    text = render(chapters)
    push_twice_at_once("wide", text)
    push("wide", 0, text)
    random.Random(2).shuffle(chapters)
    _, changes = push("wide", 1, render(chapters))
    assert not re.search("^  (added|removed|reworded)", changes, re.MULTILINE)

    push("single", 0, "§1" * MAX_REFERENCES + "x" * (MAX_SIZE - 3 * MAX_REFERENCES))
    push("single", 1, "§2" * MAX_REFERENCES + "x" * (MAX_SIZE - 3 * MAX_REFERENCES))
    assert output_of("delete", "single", "2") == "single is deleted, at revision 2\n"

    # One gap, and one code block, that each take nearly all of a draft.
    push("spaces", 0, "# 1. A" + "\n \t" * (MAX_SIZE // 3 - 2))
    block = "# 1 A\n~~~\n" + "# 2 § 1\n" * MAX_REFERENCES + "```\n" * 6_000_000 + "~~~\n"
    push("block", 0, block)
    sent, changes = push("block", 1, "# 1 B\n# 2" + block[3:].replace("§ 1", "§ 2"))
    assert changes.startswith("Edits: 1\n  added 1 B\nMoves: 0\n") and sent < 10_000

    too_many_sections = "".join(f"# {number + 1}\n" for number in range(MAX_SECTIONS))
    for text in ["x" * (MAX_SIZE + 1), "§1" * (MAX_REFERENCES + 1), too_many_sections]:
        Path("draft.md").write_bytes(text.encode())
        assert drafts("push", "over", "draft.md", stderr=subprocess.DEVNULL).wait() == 1


def many_editors():
    editors = [drafts("fetch", "spec", "--out", f"copy-{n}.md") for n in range(16)]
    assert all(editor.wait() == 0 for editor in editors)


def a_web_page_runs_no_request():
    with socket.create_connection(("127.0.0.1", PORT)) as connection:
        connection.sendall(f"POST / HTTP/1.1\r\n\r\nHELLO {TOKEN}\n".encode())
        try:
            assert b"OK" not in connection.recv(100)
        except ConnectionResetError:
            pass


with serving():
    five_thousand_pages()

with serving(is_restart=True) as server:
    assert output_of("fetch", "spec", "--out", "copy.md") == "spec is at revision 3\n"
    many_editors()
    a_web_page_runs_no_request()
    at_the_limits()
    server.terminate()
    assert server.wait() == 0
