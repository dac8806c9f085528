# Drafts synced by section

A TCP server that keeps a standards group's drafts, and `drafts`, a command that talks to it. When a
revision is sent, the server descends only into the sections that changed, and recognizes those that
moved even though their numbers and references have shifted. Editors get the whole new draft, and a
list that separates real edits from moves and renumbering.

In a draft of 5,000 pages (16 MB, 55,000 sections), moving a clause to the front changes nearly every
number. That revision uploads 4 KB, and takes about a second.

## Try it
`stet release` builds out/main and out/drafts. Then:

```sh
export DRAFTS_TOKEN=$(od -An -N16 -tx1 /dev/urandom | tr -d ' ')
TOKENS=ann:$DRAFTS_TOKEN out/main --listen 127.0.0.1:7400 --data data &
sleep 1
drafts() { out/drafts --server 127.0.0.1:7400 "$@"; }

printf '# 1 Scope\nSee §3.\n\n# 2 Terms\n\n# 3 Units\n' > draft.md
drafts push spec draft.md

printf '# 1 Units\n\n# 2 Scope\nSee §1.\n\n# 3 Terms\nNone.\n' > draft.md
drafts push spec draft.md --revises 1

drafts fetch spec --out copy.md
drafts changes spec
```

The last command prints:

```text
Edits: 1
  reworded 2 -> 3 Terms
Moves: 1
  moved 3 -> 1 Units
Renumbering: 4
  renumbered 3 -> 1 Units
  renumbered 1 -> 2 Scope
  references in 2: §3 -> §1
  renumbered 2 -> 3 Terms
```

The other edits are `added`, `removed` and `retargeted`, for a reference that now means another
section. If a push is cut off, run it again, and it resumes.

Nothing is encrypted, so use a tunnel on a network that you don't trust. Drafts are held in memory as
well as on disk. Allow up to 700 MB more for each push of the largest draft, and four run at once.

## Drafts
A draft is UTF-8 text.
- A **heading** is a line with a `#` for each level, a space and a number, as in `## 4.2 Title` or
  `## 4.2. Title`. Its number has to follow from its position. Any other line is text.
- A **reference** is `§` and a number, as in `§4.2`, so write a range as `§4.2 to §4.5`.
- It may have 32 MiB, 16 levels, a million `§` signs, and 200,000 sections counting the front matter
  before the first heading.

## The protocol
Lines end with LF. A size counts the bytes that follow its line, and a hash is SHA-256 in lower-case
hex.

| The client sends | The server replies |
|-|-|
| `HELLO token`, first | `OK user` |
| `GET name` | `DRAFT revision checksum size`, and the text |
| `CHANGES name [revision]` | `CHANGES revision size`, and the list |
| `PUSH name base checksum outline links` | `NEED n` and a line for each of n hashes, or `DONE revision` |
| After `NEED`: `PIECES n`, and for each piece a line with its size, and its bytes | `NEED` or `DONE`, once the batch is on disk |

`base` is the revision that was revised, or 0 for a new draft, and `checksum` is the hash of the whole
text. A batch has one or more of the pieces that were asked for, and at most 48 MiB. To resume, send
the same `PUSH`. Any reply may be `ERR word` instead, which closes the connection. src/protocol.stet
explains each word.

A piece is a text that's named by its hash. The front matter is the root section, and each section has
three pieces:
- Its **wording** runs from just after its heading's number to the next heading, without the CRs and
  LFs at its end, and with each reference's number replaced by `0`.
- Its **outline** node is a line with its wording's hash, and a line with the hash of each
  subsection's outline node. The hash of this is the section's fingerprint.
- Its **links** node is a line that spells those last CRs and LFs as `r` and `n`, followed by a space
  and a number for each reference, as in `nn 4.2 7`. Then comes a line with the hash of each
  subsection's links node.

`outline` and `links` are the hashes of the root's nodes. The server descends the outline, asking for
the pieces that the old revision lacks. It guesses the links by having each old reference follow its
target, and descends the sender's links only where the guess was wrong. Then it regenerates the
numbers, and compares the checksum.

## What's proved, and what's tested
The rules are in NOTES.md. These are proved, taking the store's word for what its tables do:
- Every draft that's kept matches its checksum. Publishing replaces a draft exactly when the new one
  matches the sender's checksum, revises the latest revision, differs from it, and there's room for
  its name. Otherwise it changes nothing. The checksum is compared on every push.
- A rebuild never asks for a piece that it holds, or for the wording of any section of the old
  revision. That a move leaves a section's wording the same is only tested.
- No two sections are ever matched to the same section of the other revision, even if they read the
  same. Which twin is matched to which is a best guess, and is only tested. It affects the list and
  the size of the upload, but never the draft.
- However the sections were matched, each one that was added, removed or reworded, or has a reference
  that now means another section, is among the edits. Looking up a number's section, and writing the
  edits out as text, are only tested.

Every save also checks that a draft is only replaced by its next revision.

The rest is only tested: reading and writing drafts, that an honest sender's draft is rebuilt, the
lists of moves and renumbering, sign-in, the protocol and the command. Generated revisions are compared
with a model of an editor. Simulations cover resuming, crashes, power failures, a full disk and senders
who race. test/large.py runs the built programs on 5,000 pages and on the largest drafts.
