"""Runs the built server and command."""
import os
import re
import shutil
import subprocess
import time
from contextlib import contextmanager
from pathlib import Path

PORT = int(os.environ["PORT"])
TOKEN = "ann-0123456789abcdef"
MAX_SIZE, MAX_SECTIONS, MAX_REFERENCES = 32 << 20, 200_000, 1_000_000


@contextmanager
def serving(memory=None, is_restart=False):
    """Runs a server, and then kills it. It starts empty, unless it's a restart of the last one."""
    if not is_restart and Path("data").exists():
        shutil.rmtree("data")

    settings = {"TOKENS": f"ann:{TOKEN}"} | ({"STET_MEMORY": memory} if memory else {})
    server = subprocess.Popen(
        [os.environ["PROGRAM"], "--listen", f"127.0.0.1:{PORT}"],
        env=os.environ | settings,
        stdout=subprocess.PIPE,
    )
    try:
        assert server.stdout.readline().startswith(b"listening")
        yield server
    finally:
        server.kill()
        server.wait()


def drafts(*arguments, **options):
    return subprocess.Popen(
        [f"{os.environ['BIN']}/drafts", "--server", f"127.0.0.1:{PORT}", *arguments],
        env={**os.environ, "DRAFTS_TOKEN": TOKEN},
        stdout=subprocess.PIPE,
        encoding="utf-8",
        **options,
    )


def output_of(*arguments):
    command = drafts(*arguments)
    output = command.communicate()[0]
    assert command.returncode == 0, arguments
    return output


def push(name, base, text):
    """Checks that editors get the same text. Returns the bytes sent and the list of changes."""
    Path("draft.md").write_bytes(text.encode())
    began = time.monotonic()
    output = output_of("push", name, "draft.md", "--revises", str(base))
    print(f"{len(text.encode())} bytes in {time.monotonic() - began:.1f} s: {output}", end="")
    output_of("fetch", name, "--out", "copy.md")
    assert Path("copy.md").read_bytes() == text.encode()
    return int(re.search(r"sent (\d+) bytes", output)[1]), output_of("changes", name)
