# Drafts synced by section

A TCP server that keeps a standards group's drafts, and `drafts`, a command that talks to it. When a
revision is sent, the server descends only into the sections that changed, and recognizes those that
moved even though their numbers and references have shifted. Editors get the whole new draft, and a
list that separates real edits from moves and renumbering.

In a draft of 5,000 pages (16 MB, 55,000 sections), moving a clause to the front changes nearly every
number. That revision uploads 4 KB, and takes about a second.

## Try it
`stet release` builds out/main and out/drafts. Then:

```sh
export DRAFTS_TOKEN=$(od -An -N16 -tx1 /dev/urandom | tr -d ' ')
TOKENS=ann:$DRAFTS_TOKEN out/main --listen 127.0.0.1:7400 --data data &
sleep 1
drafts() { out/drafts --server 127.0.0.1:7400 "$@"; }

printf '# 1 Scope\nSee §3.\n\n# 2 Terms\n\n# 3 Units\n' > draft.md
drafts push spec draft.md

printf '# 1 Units\n\n# 2 Scope\nSee §1.\n\n# 3 Terms\nNone.\n' > draft.md
drafts push spec draft.md --revises 1

drafts fetch spec --out copy.md
drafts changes spec
```

The last command prints:

```text
Edits: 1
  reworded 2 -> 3 Terms
Moves: 1
  moved 3 -> 1 Units
Renumbering: 4
  renumbered 3 -> 1 Units
  renumbered 1 -> 2 Scope
  references in 2: §3 -> §1
  renumbered 2 -> 3 Terms
```

The other edits are `added`, `removed` and `retargeted`, for a reference that now means another
section, table or figure. If a push is cut off, run it again, and it resumes.

`drafts delete spec 2` deletes the draft and all of its lists, if 2 is its latest revision, and prints
`spec is deleted, at revision 2`. Anyone who has a token may delete any draft, even when the server
has no room for a push. That frees its memory, its place among the 1,000 drafts, and its name. A push
that revises 0 makes a new draft of that name, whose revisions go on from the deleted one's, so here
its first would be 3. The deleted text can't be asked for, but may stay in the data folder's files for
a day, and in any backup. A sender who has an unfinished upload of it can still publish it again.

`drafts check draft.md` needs no server or token. It refuses what a push would refuse before
connecting. Otherwise it prints a line for each reference that has no target, such as
`line 9: Table 7 (no such table)`, and exits with 1 if there's any. Such a draft can still be pushed.

Nothing is encrypted, so use a tunnel on a network that you don't trust. Drafts are held in memory as
well as on disk. Allow up to 1.2 GB more for each push of the largest draft, and four run at once.
A push that the server hasn't the memory for gets `ERR full`, and the command says that the server has
no room. A refused push's batches keep their memory until it finishes or they expire, after a week.
`STET_MEMORY`, as in `STET_MEMORY=8G`, sets the server's limit. If it's restarted with one so low that
its data fills 15/16 of it, it answers nothing, not even a deletion, until that's raised.

## Drafts
A draft is UTF-8 text. Its first line begins after any byte order mark, and each other after an LF.
A number is digits, with single dots between them. A **lettered** one has a capital from A to Z in
place of its first digits, with no ASCII letter or digit just after it, as in `A` or `A.1`.
- A **heading** is a line with a `#` for each level, a space and a number, as in `## 4.2 Title` or
  `## 4.2. Title`. Those, with any dot just after the number, are its **numbering**, and a space, tab,
  CR, LF or form feed, or the text's end, has to come next. Its number has to follow from its
  position. Any other line is text, and so is every line of a code block.
- An **annex** is a top-level section whose heading is like `# Annex A Title`. A dot or a colon just
  after the letter is numbering too. Annexes run from A to Z, after the last clause, and their
  subsections are `## A.1` and so on. A lettered subheading before the first annex is text, and so
  is a line such as `## A Title`, with just a letter.
- A **caption** is a line that begins with `Table` or `Figure`, a space or no-break space (U+00A0), a
  number like `3` or `A.3`, and then `:` or ` —`. The rest, trimmed, is its title. Code blocks and the
  front matter have none. Tables count from 1 through the clauses, and afresh in each annex, as in
  `A.1`, `A.2`, `B.1`. Figures count separately. A misnumbered heading or caption is refused by its
  line.
- A **code block** opens at a line that begins, after at most three spaces, with three or more
  backticks or tildes, unless they're backticks and the line has another later. It closes at the next
  line that has, after at most three spaces, at least as many of the same mark, and then only spaces
  or tabs before its LF or CRLF, or the text's end. A draft with a block that's never closed is
  refused. References in a block are still references.
- A **reference** is `§`, at most one space or no-break space, and the longest number that follows, as
  in `§4.2`, `§ 4.2` or `§A.1`. Write a range as `§4.2 to §4.5`. A list names it without its space.
- A **reference in words** is `Annex` with a lettered number, or `Table` or `Figure` with a number
  like `3` or `A.3`, outside a heading's numbering and a caption's start. One space or no-break
  space comes between, and a list names it with a plain one. It's text if an ASCII letter or digit
  comes just before the word, if the number goes on with an ASCII letter or with `.` or `-` and a
  digit, or if ` of ` and a capital from A to Z follow, as in `Table 9 of RFC 9110`. But a table or a
  figure is a reference if what follows ` of ` is a reference to an annex. So `Table A.1 of Annex A`
  has two, and `Table A.1 of Annex A of RFC 9110` has none.
- A draft may have 32 MiB, 16 levels, a million references and captions together, a million `§` signs,
  and 200,000 sections counting the front matter before the first heading.

Sections have no ids, so they're recognized across revisions. One that keeps its parent, and a title
that no sibling shares in either revision, is the same section, whatever its body now says. The one
exception is a move of its whole wording, title and all, to a parent that had no section of that title.

A reference to a table or a figure follows its caption. Captions of one kind are paired across
revisions in three steps:
1. In a section that kept its wording, they pair in order.
2. Of the rest, an old and a new one pair if they alone share a title. An old title is compared with
   its references following their targets, so `Notes to Table 1` goes with that table. Failing that,
   it's compared as it was written.
3. Then two pair if each is the only one left in the same section.

A pair whose number changed gets a line under Renumbering, after its section's own, such as
`renumbered Table 2 -> Table 1 Sizes`. Adding, removing or retitling a caption only rewords its
section.

### Limits of the list
- A real swap of two sections that have the same title, which no sibling of either shares, is listed
  as rewording both. If siblings do share it, or they have no title, two sections that are each edited
  to read as the other did are listed as moved.
- If one twin is taken for the other, a changed reference can be listed as renumbering. NOTES.md says
  when.
- When many twins are added to or removed from a long run, a reference that followed one may be listed
  as retargeted.
- If `Notes to Table 1` is removed, and the notes to another table now have that very title, they're
  taken for the old ones with a title that was left behind.
- A reworded section's stale references aren't listed.
- Changing the line ends within a section, as from LF to CRLF, rewords it.
- A reference that's wrapped over two lines is text, and `RFC 9110 §2` refers to this draft.

## The protocol
Lines end with LF. A size counts the bytes that follow its line, and a hash is SHA-256 in lower-case
hex.

| The client sends | The server replies |
|-|-|
| `HELLO token`, first | `OK user` |
| `GET name` | `DRAFT revision checksum size`, and the text |
| `CHANGES name [revision]` | `CHANGES revision size`, and the list |
| `PUSH name base checksum outline links` | `NEED n` and a line for each of n hashes, or `DONE revision` |
| After `NEED`: `PIECES n`, and for each piece a line with its size, and its bytes | `NEED` or `DONE`, once the batch is on disk |
| `DELETE name revision` | `DELETED revision`, once that's on disk |

`base` is the revision that was revised, or 0 for a new draft, and `checksum` is the hash of the whole
text. A batch has one or more of the pieces that were asked for, and at most 48 MiB. To resume, send
the same `PUSH`. Any reply may be `ERR word` instead, which closes the connection. `ERR full` may come
before all of a batch has been sent. src/protocol.stet explains each word.

`DELETE` gets `ERR missing` if there's no such draft, even if there was one, and `ERR conflict` if
`revision` isn't its latest. Neither changes anything. After a deletion, `GET` and `CHANGES` get
`ERR missing` until the name has a new draft, and the deleted revisions' lists always do.

A piece is a text that's named by its hash. A section's text runs from just after its heading's
numbering to the next heading. The front matter is the root section, and its text begins at the
draft's first byte.

A section's **gap** is what comes off the end of its text by these two steps, repeated until neither
applies: take off a last CR or LF, and take off a last line that has only spaces and tabs. The rest of
a heading's line isn't such a line, but the front matter's first line can be. So spaces after the last
line's text aren't in the gap.

Each section has three pieces:
- Its **wording** is its text without the gap, and with each reference's and caption's number replaced
  by `0`, or by `A` after `Annex`. The word and the space stay, so `§ 4.2` becomes `§ 0`, `Table A.3`
  becomes `Table 0`, and `Annex B.1` becomes `Annex A`.
- Its **outline** node is a line with its wording's hash, and a line with the hash of each
  subsection's outline node. The hash of this is the section's fingerprint. If the draft has annexes,
  the root's first line ends with a space and the number of top-level sections before Annex A.
- Its **links** node is a line with `.` or `:` if its numbering ends in one, then its gap with each
  CR, LF, space and tab spelled `r`, `n`, `s` and `t`, and then a space and a number for each
  reference, as in `nn 4.2 A.1` or `.nssn`. Then comes a line with the hash of each subsection's
  links node. A caption's number is in no piece.

`outline` and `links` are the hashes of the root's nodes. The server descends the outline, asking for
the pieces that the old revision lacks. It guesses the links by having each old reference follow its
target, and descends the sender's links only where the guess was wrong. Then it regenerates the
headings' and the captions' numbers, and compares the checksum.

## What's proved, and what's tested
The rules are in NOTES.md. The proofs take the store's word for what its tables do and for what
reaches the disk, and are about calls that finish without a panic. A change that the rules below allow
can still be refused for want of memory or disk.

**Replacing a draft (rules 1 and 6).** Every draft that's kept matches its checksum. Publishing
replaces a draft exactly when the new one matches the sender's checksum, revises the latest revision,
differs from it, and there's room for its name. Otherwise it changes nothing. The checksum is compared
on every push. That an honest sender's draft is rebuilt, and so passes, is only tested.

**Moving a section (rule 2).** A section's wording depends only on its own text, up to the next
heading, and stays the same when any of these change:
- Its heading's numbering, with any dot or colon.
- The numbers of its captions and references, as long as each is still a reference. `§2b` is one, but
  `§Ab` isn't.
- The line ends and the lines of spaces and tabs after it.

A rebuild never asks for a wording that the old revision has, even if that revision would now be
refused, and the command only sends pieces that were asked for. That the other pieces hold no text is
only tested. So is that the old revision, here and in the list of changes, is the draft's latest.

**Twins (rules 3 and 10).** Each section has the number or letter that its heading shows, no two have the
same one, and looking a number up finds just that section. A section's captions are just the lines
of its wording that have a caption's form, outside code blocks and the front matter. Looking up a
table or a figure finds the one caption that shows its number, or nothing if none or several do. No
two sections or captions are matched to the same one of the other revision, even if they read the
same. If a reference comes to mean any caption but the one that its target was matched to, its section
is among the edits. That a misnumbered caption is refused is only tested.

**Matching isn't proved (rules 3, 4 and 10).** Which old section or caption each new one is matched to
is only tested, and that includes the rule on parents and titles. Beyond that rule it's a best guess. A
wrong guess never changes the draft, but it can enlarge the upload, list an edit that nobody made, or
keep a real one out of Edits, as the limits above say.

**The list of changes (rules 4 and 10).** Taking the matching as right:
- The edits are exactly the sections that were added, removed or reworded, or have a reference that
  now means another section, table or figure, each once and under the right kind. A wording hides
  nothing of a section's text but its references' and captions' numbers and its gap, which has only
  CRs, LFs, spaces and tabs. It keeps the spaces after the last line's text.
- The renumbering is exactly the sections and captions whose numbers changed, and the sections that
  kept their wording and have a reference that followed its target to a new number.
- No move is left out: the matched sections that aren't listed have the same parents, and are in the
  same order under them. That no more are listed than necessary is only tested.
- The printed list has each of those changes under its group's heading and count, beginning with its
  kind and its section's or caption's number. The order of the lines, and the rest of each, which is a
  title or some references, are only tested.
- The list compares the old draft with the text that the rebuild gives, and is saved with that text,
  in parts that aren't too long for the store. Reading the parts back is only tested.

**Resuming (rule 5).** The server doesn't ask for more pieces, or go on with a rebuild, until the
batch that it last read is saved. The quota refuses a batch exactly when it would take the upload
past 256 MiB. That this is enough for two pushes of the largest draft at once is only tested. No change
to the store alters or drops a saved batch, unless one of these is true of its upload:
- The one draft that it was sent for now has its checksum.
- It has had no batch for a week. No change backdates an upload.
- Its user has eight and begins another, and it's their stalest.

Reading an upload's batches leaves none out, and a rebuild that's given them never asks for their
pieces. That a repeated `PUSH` finds its upload is only tested.

**Deleting (rules 6, 8 and 9).** A draft is deleted exactly when the revision that's named is its
latest, and otherwise nothing changes. The draft and all of its lists are then gone, and it no longer
counts among the 1,000. Every other draft and list is as it was. So is every unfinished upload, even
one that holds the deleted text, which its sender can then publish again without sending it. The
server doesn't confirm a deletion until it's saved. When the name is given a new draft, no push or
deletion that names one of the deleted revisions can replace or remove that.

Which refusal is sent, that `GET` and `CHANGES` then get `ERR missing`, even after a crash, and that
deleting frees memory, are only tested. So is deleting on a full server (rule 11).

Some rules are proved for every change to the store, and also checked at each save: those limits on
dropping a batch, that a name's revisions count up by one even across a deletion, that a draft is
never removed without its lists, and that no list is saved but that of a draft's latest revision.

**Fetching (rule 7).** The command saves no file but a fetched text that has the checksum which the
server gave with it. That the server sends the draft that it keeps is only tested.

**The rest is only tested:** which texts are accepted as drafts (though none is with a block left
open), that any stored draft can be revised, writing a draft out, sign-in, the protocol,
`drafts check`, the rest of the command, and the reply when memory runs out. Generated revisions
come from a model of an editor, and every line of their lists is proofread against it. Others have
stock bodies, retitled clauses, or captions that cite each other, and a known true matching. Among twins
with one parent, the number of moves is checked against a slow model. Simulations cover resuming,
crashes, power failures, a full disk, and senders and deletions that race. The scripts in test/ run
the built programs on 5,000 pages, 5,000 tables, the largest drafts and a list of over 64 MiB, and
fill the server's memory and then delete from it.

The claims' terms are defined in src/layout.stet, src/citing.stet, src/numbering.stet and
src/meaning.stet, or at the end of the module that uses them. `stet prove --list-claims` prints them
all.
