# Drafts synced by section

A TCP server that keeps a standards group's drafts, and `drafts`, a command that talks to it. When a
revision is sent, the server descends only into the sections that changed, and recognizes those that
moved even though their numbers and references have shifted. Editors get the whole new draft, and a
list that separates real edits from moves and renumbering.

In a draft of 5,000 pages (16 MB, 55,000 sections), moving a clause to the front changes nearly every
number. That revision uploads 4 KB, and takes about a second.

## Try it
`stet release` builds out/main and out/drafts. Then:

```sh
export DRAFTS_TOKEN=$(od -An -N16 -tx1 /dev/urandom | tr -d ' ')
TOKENS=ann:$DRAFTS_TOKEN out/main --listen 127.0.0.1:7400 --data data &
sleep 1
drafts() { out/drafts --server 127.0.0.1:7400 "$@"; }

printf '# 1 Scope\nSee §3.\n\n# 2 Terms\n\n# 3 Units\n' > draft.md
drafts push spec draft.md

printf '# 1 Units\n\n# 2 Scope\nSee §1.\n\n# 3 Terms\nNone.\n' > draft.md
drafts push spec draft.md --revises 1

drafts fetch spec --out copy.md
drafts changes spec
```

The last command prints:

```text
Edits: 1
  reworded 2 -> 3 Terms
Moves: 1
  moved 3 -> 1 Units
Renumbering: 4
  renumbered 3 -> 1 Units
  renumbered 1 -> 2 Scope
  references in 2: §3 -> §1
  renumbered 2 -> 3 Terms
```

The other edits are `added`, `removed` and `retargeted`, for a reference that now means another
section. If a push is cut off, run it again, and it resumes.

Nothing is encrypted, so use a tunnel on a network that you don't trust. Drafts are held in memory as
well as on disk. Allow up to 1 GB more for each push of the largest draft, and four run at once.
A push that the server hasn't the memory for gets `ERR full`, and the command says that the server has
no room. `STET_MEMORY`, as in `STET_MEMORY=8G`, sets the server's limit.

## Drafts
A draft is UTF-8 text. Its first line begins after any byte order mark, and each other after an LF.
A number is digits, with single dots between them.
- A **heading** is a line with a `#` for each level, a space and a number, as in `## 4.2 Title` or
  `## 4.2. Title`. Those, with any dot just after the number, are its **numbering**, and a space, tab,
  CR, LF or form feed, or the text's end, has to come next. Its number has to follow from its
  position. Any other line is text, and so is every line of a code block.
- A **code block** opens at a line that begins, after at most three spaces, with three or more
  backticks or tildes, unless they're backticks and the line has another later. It closes at the next
  line that has, after at most three spaces, at least as many of the same mark, and then only spaces
  or tabs before its LF or CRLF, or the text's end. A draft with a block that's never closed is
  refused. References in a block are still references.
- A **reference** is `§`, at most one space or no-break space (U+00A0), and the longest number that
  follows, as in `§4.2` or `§ 4.2`. Write a range as `§4.2 to §4.5`. A list names a reference without
  its space.
- A draft may have 32 MiB, 16 levels, a million `§` signs, and 200,000 sections counting the front
  matter before the first heading.

## The protocol
Lines end with LF. A size counts the bytes that follow its line, and a hash is SHA-256 in lower-case
hex.

| The client sends | The server replies |
|-|-|
| `HELLO token`, first | `OK user` |
| `GET name` | `DRAFT revision checksum size`, and the text |
| `CHANGES name [revision]` | `CHANGES revision size`, and the list |
| `PUSH name base checksum outline links` | `NEED n` and a line for each of n hashes, or `DONE revision` |
| After `NEED`: `PIECES n`, and for each piece a line with its size, and its bytes | `NEED` or `DONE`, once the batch is on disk |

`base` is the revision that was revised, or 0 for a new draft, and `checksum` is the hash of the whole
text. A batch has one or more of the pieces that were asked for, and at most 48 MiB. To resume, send
the same `PUSH`. Any reply may be `ERR word` instead, which closes the connection. `ERR full` may come
before all of a batch has been sent. src/protocol.stet explains each word.

A piece is a text that's named by its hash. A section's text runs from just after its heading's
numbering to the next heading. The front matter is the root section, and its text begins at the
draft's first byte.

A section's **gap** is what comes off the end of its text by these two steps, repeated until neither
applies: take off a last CR or LF, and take off a last line that has only spaces and tabs. The rest of
a heading's line isn't such a line, but the front matter's first line can be. So spaces after the last
line's text aren't in the gap.

Each section has three pieces:
- Its **wording** is its text without the gap, and with each reference's number replaced by `0`. The
  space in a reference stays, so `§ 4.2` becomes `§ 0`.
- Its **outline** node is a line with its wording's hash, and a line with the hash of each
  subsection's outline node. The hash of this is the section's fingerprint.
- Its **links** node is a line with `.` if its numbering ends in a dot, then its gap with each CR, LF,
  space and tab spelled `r`, `n`, `s` and `t`, and then a space and a number for each reference, as in
  `nn 4.2 7` or `.nssn`. Then comes a line with the hash of each subsection's links node.

`outline` and `links` are the hashes of the root's nodes. The server descends the outline, asking for
the pieces that the old revision lacks. It guesses the links by having each old reference follow its
target, and descends the sender's links only where the guess was wrong. Then it regenerates the
numbers, and compares the checksum.

## What's proved, and what's tested
The rules are in NOTES.md. The proofs take the store's word for what its tables do and for what
reaches the disk, and are about calls that finish without a panic.

**Replacing a draft (rules 1 and 6).** Every draft that's kept matches its checksum. Publishing
replaces a draft exactly when the new one matches the sender's checksum, revises the latest revision,
differs from it, and there's room for its name. Otherwise it changes nothing. The checksum is compared
on every push. That an honest sender's draft is rebuilt, and so passes, is only tested.

**Moving a section (rule 2).** A section's wording depends only on its text from just after its
heading's numbering, dot included, to the next heading outside a code block. Giving a reference
another number, with or without a space after its sign, or changing the line ends or the lines of
spaces and tabs after the section, leaves that wording the same. A rebuild never asks for the wording
of any section of the old revision, even one whose text would now be refused, and the command only
puts pieces that were asked for in a batch. That the rebuild starts from the draft's latest revision,
and that the other pieces hold no text, are only tested.

**Twins (rule 3).** Each section has the number that its heading shows, no two have the same one, and
looking a number up finds just that section. No two sections are matched to the same section of the
other revision, even if they read the same. Which section is matched to which is a best guess, and is
only tested. It affects the list and the size of the upload, but never the draft. If one twin is taken
for the other, a changed reference can be listed as renumbering, and NOTES.md says when that happens.

**The list of changes (rule 4).** However the sections were matched:
- The edits are exactly the sections that were added, removed or reworded, or have a reference that
  now means another section, each once and under the right kind. A wording hides nothing of a
  section's text but its references' numbers and its gap, which has only CRs, LFs, spaces and tabs. It
  keeps the spaces after the last line's text.
- The renumbering is exactly the sections whose numbers changed, and those that kept their wording and
  have a reference that followed its target to a new number.
- No move is left out: the matched sections that aren't listed have the same parents, and are in the
  same order under them. That no more are listed than necessary is only tested.
- The printed list has each of those changes under its group's heading and count, beginning with its
  kind and its section's number. The rest of each line, which is a title or some references, is only
  tested.
- The list compares the old draft with the text that the rebuild gives, and is saved with that text,
  in parts that aren't too long for the store. Reading the parts back is only tested.

**Resuming (rule 5).** The server doesn't ask for more pieces, or go on with a rebuild, until the batch
that it last read is saved. A batch is accepted exactly when it's within the upload's quota, which has
room for the largest draft twice over. That no piece is saved more than twice is only tested. No change
to the store alters or drops a saved batch, unless one of these is true of its upload:
- The one draft that it was sent for now has its checksum.
- It has had no batch for a week. No change backdates an upload.
- Its user has eight and begins another, and it's their stalest.

Reading an upload's batches leaves none out, and a rebuild that's given them never asks for their
pieces. That a repeated `PUSH` finds its upload is only tested.

Those limits on dropping a batch, and that a draft is only replaced by its next revision, are proved
for every change to the store, and also checked at each save.

**Fetching (rule 7).** The command saves no file but a fetched text that has the checksum which the
server gave with it. That the server sends the draft that it keeps is only tested.

**The rest is only tested:** which texts are accepted as drafts (though none is with a block left
open), that any stored draft can be revised, writing a draft out, sign-in, the protocol, the rest of
the command, and the reply when memory runs out. Generated revisions come from a model of an editor,
and every line of their lists is proofread against it. Among twins with one parent, the number of
moves is checked against a slow model. Simulations cover resuming, crashes, power failures, a full
disk and senders who race. The scripts in test/ run the built programs on 5,000 pages, the largest
drafts and a list of over 64 MiB, and fill the server's memory.

The claims' terms are defined in src/layout.stet, src/numbering.stet and src/meaning.stet, or at the
end of the module that uses them. `stet prove --list-claims` prints them all.
