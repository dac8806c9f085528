# Drafts synced by section

A standards group's draft can run to thousands of pages, and moving one clause renumbers much of it. An
ordinary comparison then shows changes everywhere, and the real edits are lost among them.

This project is a server that keeps such drafts, and a command, `drafts`, that talks to it. A **sender**
pushes a revision, and uploads only the sections whose words changed. An **editor** gets the whole new
draft, and a list that separates real edits from moves and renumbering.

In a draft of 5,000 pages (16 MB, 55,000 sections), moving a clause to the front changes nearly every
number. That revision uploads 4 KB, and takes about a second.

## Try it
Run `stet release` to build the server, out/main, and the command, out/drafts. Then run this in the same
folder. It starts a server, sends two revisions of a draft named `spec`, and reads them as an editor.

```sh
export DRAFTS_TOKEN=$(od -An -N16 -tx1 /dev/urandom | tr -d ' ')
TOKENS=ann:$DRAFTS_TOKEN out/main --listen 127.0.0.1:7400 --data "$(mktemp -d)" &
server=$!
sleep 1
drafts() { out/drafts --server 127.0.0.1:7400 "$@"; }

printf '# 1 Scope\nSee §3.\n\n# 2 Terms\n\n# 3 Units\n' > draft.md
drafts push spec draft.md

printf '# 1 Units\n\n# 2 Scope\nSee §1.\n\n# 3 Terms\nNone.\n' > draft.md
drafts push spec draft.md --revises 1

drafts fetch spec --out copy.md
drafts changes spec
kill $server
```

The second revision moves Units to the front, and adds a word to Terms. So `drafts changes` prints:

```text
Edits: 1
  reworded 2 -> 3 Terms
Moves: 1
  moved 3 -> 1 Units
Renumbering: 4
  renumbered 3 -> 1 Units
  renumbered 1 -> 2 Scope
  references in 2: §3 -> §1
  renumbered 2 -> 3 Terms
```

To use someone else's server, put the token that they give you in `DRAFTS_TOKEN`, and pass its address
as `--server HOST:PORT`. The commands below leave that option out, as the example's `drafts` does.

## Sending a draft
A draft is a text file with numbered headings such as `## 4.2 Title`, captions such as `Table 3: Sizes`,
and references such as `§4.2`, `Annex A` or `Table 3`. You keep those numbers right, and a draft with a
misnumbered heading or caption is refused. [The exact format](#the-format-of-a-draft) is further down.

`drafts push NAME FILE` sends a new draft. To revise one, add `--revises` and the revision that you
started from. If someone else has revised it since, your push is refused. If a push is cut off, run it
again, and it resumes.

`drafts check FILE` needs no server or token. It refuses what a push would refuse before connecting.
Otherwise it prints a line for each reference that has no target, such as
`line 9: Table 7 (no such table)`, and exits with 1 if there's any. Such a draft can still be pushed.

## Reading a draft and its changes
`drafts fetch NAME --out FILE` saves the latest revision, byte for byte as it was sent, and prints its
number. `drafts changes NAME` lists what that revision changed, and `drafts changes NAME REVISION` lists
what an earlier one did. A list has three groups:
- **Edits** has the sections that were `added`, `removed` or `reworded`. It also has those that were
  `retargeted`, because a reference in them now means another section, table or figure.
- **Moves** has the sections that went to another parent, or to another place among their siblings.
- **Renumbering** has the sections and captions whose numbers changed, and the references that followed
  them.

### Limits of the list
Sections have no ids, so the server has to guess which old section each new one is. A wrong guess
never changes the draft, but it can mislead the list. Twins are sections with the same wording.
- A real swap of two sections that have the same title, which no sibling of either shares, is listed
  as rewording both. If siblings do share it, or they have no title, two sections that are each edited
  to read as the other did are listed as moved.
- Where a title is nested inside the same title, a move can be listed as edits, even if the section's
  whole wording moved.
- If one twin is taken for the other, a changed reference can be listed as renumbering. NOTES.md says
  when.
- When many twins are added to or removed from a long run, a reference that followed one may be listed
  as retargeted.
- If `Notes to Table 1` is removed, and the notes to another table now have that very title, they're
  taken for the old ones with a title that was left behind.
- A reworded section's stale references aren't listed.
- Changing the line ends within a section, as from LF to CRLF, rewords it.
- A reference that's wrapped over two lines is text, and `RFC 9110 §2` refers to this draft.

## Deleting a draft
`drafts delete spec 2` deletes the draft `spec` and all of its lists, if 2 is its latest revision, and
prints `spec is deleted, at revision 2`. Anyone who has a token may delete any draft, even when the
server has no room for a push.

That frees the draft's memory, its name, and its place among the server's 1,000 drafts. A push that
revises 0 makes a new draft of that name, whose revisions go on from the deleted one's, so here its
first would be 3.

The deleted text can't be asked for, but it stays in the server's files [for a time](#deleted-text), and
in any backup. A sender who has an unfinished upload of it can still publish it again, and isn't
asked for what they had already sent.

## Running a server
```sh
TOKENS=ann:TOKEN,bo:TOKEN out/main --listen HOST:PORT --data FOLDER
```

`TOKENS` lists who may connect. Make each token from 16 random bytes, as the example above does. The
drafts are saved in `FOLDER`, which is `data` by default, and there can be 1,000 at a time. Nothing is
encrypted, so use a tunnel on a network that you don't trust.

**Upgrade `drafts` whenever you upgrade the server,** since both have to cut a draft into the same
pieces. For example, an older command's push of a draft with `Table A.1 of Annex A` is refused, with
"the pieces don't describe a draft".

### Memory
Drafts are held in memory as well as on disk. Allow up to 1.2 GB more for each push of the largest
draft, and four run at once. `STET_MEMORY`, as in `STET_MEMORY=8G`, sets the server's limit.

Pushes are refused once about three quarters of that is in use. A push that the server hasn't the memory
for gets `ERR full`, and the command says that the server has no room. The batches that it had sent keep
their memory until it finishes, or until they expire after a week.

Don't restart the server with a limit so low that its data fills 15/16 of it. It then answers nothing,
not even a deletion, until the limit is raised.

### Deleted text
Deleted text stays in the data folder until the store next compacts its files. On a server that has
memory to spare, that happens within a day.

Compacting takes memory, and a deletion on a full server can make the store give it up. The draft is
still deleted, but the log says that "the journal will keep growing", and you can't count on the text's
leaving the files within a day. If you see that message, make room by deleting more drafts or by raising
`STET_MEMORY`, and then restart the server.

## What's proved, and what's tested
NOTES.md lists the rules that must always hold. A proof covers every input, while a test covers only the
cases that it tries. The proofs take the store's word for what its tables do and for what reaches the
disk, and they're about calls that finish without a panic. Any change can still be refused for want of
memory or disk.

### Editors get what was sent
It's proved that every draft on the server matches its checksum, which is compared on every push. A
draft is replaced exactly when the new one matches the sender's checksum, revises the latest revision,
differs from it, and has room for its name. Otherwise nothing changes. The command saves no file but a
fetched text that has the checksum which the server gave with it.

It's only tested that an honest sender's draft is rebuilt correctly, and so passes that comparison, and
that the server sends the draft that it keeps.

### A section that only moved isn't uploaded again
A section's wording is its text with the numbers set aside. It's proved that the wording depends only on
the section's own text, up to the next heading, and stays the same when any of these change:
- Its heading's numbering, with any dot or colon.
- The numbers of its captions and references, as long as each is still a reference. `§2b` is one, but
  `§Ab` isn't.
- The line ends and the lines of spaces and tabs after it.

It's also proved that the server never asks for a wording that the old revision has, even if that
revision would now be refused, and that the command only sends what it's asked for.

It's only tested that the rest of an upload holds no text, and that the old revision, here and in the
list of changes, is the draft's latest.

### Sections that read the same stay separate
It's proved that each section has the number or letter that its heading shows, that no two have the same
one, and that looking a number up finds just that section. A section's captions are just the lines of
its wording that have a caption's form, outside code blocks and the front matter. Looking up a table or
a figure finds the one caption that shows its number, or nothing if none or several do. No two sections
or captions are ever matched to the same one of the other revision.

It's only tested that a misnumbered caption is refused.

### The list is right, if the matching is
**Which old section or caption each new one is matched to isn't proved.** It's only tested, even where
[a rule](#how-sections-and-captions-are-matched) decides it. A wrong match can enlarge the upload, list
an edit that nobody made, or keep a real one out of Edits. Taking the matching as right, these are
proved:
- Edits has exactly the sections that were added, removed or reworded, or have a reference that now
  means another section, table or figure. Each is there once, under the right kind.
- A wording hides nothing but the numbers of references and captions, and the CRs, LFs, spaces and tabs
  at the section's end. It keeps any spaces after the last line's text.
- Renumbering has exactly the sections and captions whose numbers changed, and the sections that kept
  their wording and have a reference that followed its target to a new number.
- No move is left out. The matched sections that aren't listed have the same parents as before, and are
  in the same order under them.
- Each change is printed under its group's heading and count. Its line begins with its kind, and with
  its section's or caption's number.
- The list compares the old draft with the very text that was rebuilt. It's saved with that text, in
  parts that aren't too long for the store.

It's only tested that no more moves are listed than necessary, that the lines are in order and end with
the right title or references, and that a list's parts are read back.

### An upload that's cut off resumes
It's proved that the server saves each batch before it asks for more or goes on. Reading an upload's
batches leaves none out, and a rebuild that's given them never asks for their pieces. The quota refuses
a batch exactly when it would take its upload past 256 MiB. A saved batch is never altered or dropped,
unless one of these is true of its upload:
- The one draft that it was sent for now has its checksum.
- It has had no batch for a week. No change backdates an upload.
- Its user has eight uploads and begins another, and it's their stalest.

It's only tested that a repeated push finds its upload, and that the quota is enough for two pushes of
the largest draft at once.

### A deletion removes one draft, and nothing else
It's proved that a draft is deleted exactly when the revision that's named is its latest, and that
otherwise nothing changes. The draft and all of its lists are then gone, and it no longer counts among
the 1,000. Every other draft and list is as it was, and so is every unfinished upload, even one that
holds the deleted text. The server doesn't confirm a deletion until it's saved. Once the name has a new
draft, no push or deletion that names a deleted revision can replace or remove that.

It's only tested that the right refusal is sent, that a deleted draft is reported as missing even after
a crash, that deleting frees memory, and that it works on a full server. When deleted text leaves the
files is up to the store, and is neither proved nor tested here.

### Some rules are also checked at each save
It's proved for every change to the store, and checked again as it's saved, that batches are only
dropped as described above, and that a name's revisions count up by one, even across a deletion. In the
same way, a draft is never removed without its lists, and no list is saved but a latest revision's.

### Everything else is only tested
That includes which texts are accepted as drafts, though it's proved that none has a code block left
open. It also includes revising any stored draft, writing a draft out, signing in, the protocol,
`drafts check`, the rest of the command, and the reply when memory runs out.

A model of an editor generates revisions, and every line of their lists is proofread against it. Other
generated revisions have a known true matching, and among twins with one parent, the number of moves is
checked against a slow model. Simulations cover resuming, crashes, power failures, a full disk, and
senders and deletions that race. The scripts in test/ run the built programs on 5,000 pages, 5,000
tables, the largest drafts and a list of over 64 MiB. They also fill the server's memory, and then
delete from it.

`stet prove` checks the proofs, and `stet test --scripts` runs the tests. `stet prove --list-claims`
prints exactly what's claimed, in terms that are defined in src/layout.stet, src/citing.stet,
src/numbering.stet and src/meaning.stet, or at the end of the file that uses them.

## The format of a draft
A draft is UTF-8 text. Its first line begins after any byte order mark, and each other after an LF.
A number is digits, with single dots between them. A **lettered** one has a capital from A to Z in
place of its first digits, with no ASCII letter or digit just after it, as in `A` or `A.1`.
- A **heading** is a line with a `#` for each level, a space and a number, as in `## 4.2 Title` or
  `## 4.2. Title`. Those, with any dot just after the number, are its **numbering**, and a space, tab,
  CR, LF or form feed, or the text's end, has to come next. Its number has to follow from its
  position. Any other line is text, and so is every line of a code block.
- An **annex** is a top-level section whose heading is like `# Annex A Title`. A dot or a colon just
  after the letter is numbering too. Annexes run from A to Z, after the last clause, and their
  subsections are `## A.1` and so on. A lettered subheading before the first annex is text, and so
  is a line such as `## A Title`, with just a letter.
- A **caption** is a line that begins with `Table` or `Figure`, a space or no-break space (U+00A0), a
  number like `3` or `A.3`, and then `:` or ` —`. The rest, trimmed, is its title. Code blocks and the
  front matter have none. Tables count from 1 through the clauses, and afresh in each annex, as in
  `A.1`, `A.2`, `B.1`. Figures count separately. A misnumbered heading or caption is refused by its
  line.
- A **code block** opens at a line that begins, after at most three spaces, with three or more
  backticks or tildes, unless they're backticks and the line has another later. It closes at the next
  line that has, after at most three spaces, at least as many of the same mark, and then only spaces
  or tabs before its LF or CRLF, or the text's end. A draft with a block that's never closed is
  refused. References in a block are still references.
- A **reference** is `§`, at most one space or no-break space, and the longest number that follows, as
  in `§4.2`, `§ 4.2` or `§A.1`. Write a range as `§4.2 to §4.5`. A list names it without its space.
- A **reference in words** is `Annex` with a lettered number, or `Table` or `Figure` with a number
  like `3` or `A.3`, outside a heading's numbering and a caption's start. One space or no-break
  space comes between, and a list names it with a plain one. It's text if an ASCII letter or digit
  comes just before the word, if the number goes on with an ASCII letter or with `.` or `-` and a
  digit, or if ` of ` and a capital from A to Z follow, as in `Table 9 of RFC 9110`. But a table or a
  figure is a reference if what follows ` of ` is a reference to an annex. So `Table A.1 of Annex A`
  has two, and `Table A.1 of Annex A of RFC 9110` has none.
- A draft may have 32 MiB, 16 levels, a million references and captions together, a million `§` signs,
  and 200,000 sections counting the front matter before the first heading.

## How sections and captions are matched
A section that keeps its parent, and a title that no sibling shares in either revision, is the same
section, whatever its body now says. The one exception is a move of its whole wording, title and all,
to a parent that had no section of that title, though that can be missed where a title is nested inside
the same title. Other sections are recognized by their wordings, titles, bodies and subsections, as
NOTES.md describes.

A reference to a table or a figure follows its caption. Captions of one kind are paired across
revisions in three steps:
1. In a section that kept its wording, they pair in order.
2. Of the rest, an old and a new one pair if they alone share a title. An old title is compared with
   its references following their targets, so `Notes to Table 1` goes with that table. Failing that,
   it's compared as it was written.
3. Then two pair if each is the only one left in the same section.

A pair whose number changed gets a line under Renumbering, after its section's own, such as
`renumbered Table 2 -> Table 1 Sizes`. Adding, removing or retitling a caption only rewords its
section.

## The protocol
Lines end with LF. A size counts the bytes that follow its line, and a hash is SHA-256 in lower-case
hex.

| The client sends | The server replies |
|-|-|
| `HELLO token`, first | `OK user` |
| `GET name` | `DRAFT revision checksum size`, and the text |
| `CHANGES name [revision]` | `CHANGES revision size`, and the list |
| `PUSH name base checksum outline links` | `NEED n` and a line for each of n hashes, or `DONE revision` |
| After `NEED`: `PIECES n`, and for each piece a line with its size, and its bytes | `NEED` or `DONE`, once the batch is on disk |
| `DELETE name revision` | `DELETED revision`, once that's on disk |

`base` is the revision that was revised, or 0 for a new draft, and `checksum` is the hash of the whole
text. A batch has one or more of the pieces that were asked for, and at most 48 MiB. To resume, send
the same `PUSH`. Any reply may be `ERR word` instead, which closes the connection. `ERR full` may come
before all of a batch has been sent. src/protocol.stet explains each word.

`DELETE` gets `ERR missing` if there's no such draft, even if there was one, and `ERR conflict` if
`revision` isn't its latest. Neither changes anything. After a deletion, `GET` and `CHANGES` get
`ERR missing` until the name has a new draft, and the deleted revisions' lists always do.

A piece is a text that's named by its hash. A section's text runs from just after its heading's
numbering to the next heading. The front matter is the root section, and its text begins at the
draft's first byte.

A section's **gap** is what comes off the end of its text by these two steps, repeated until neither
applies: take off a last CR or LF, and take off a last line that has only spaces and tabs. The rest of
a heading's line isn't such a line, but the front matter's first line can be. So spaces after the last
line's text aren't in the gap.

Each section has three pieces:
- Its **wording** is its text without the gap, and with each reference's and caption's number replaced
  by `0`, or by `A` after `Annex`. The word and the space stay, so `§ 4.2` becomes `§ 0`, `Table A.3`
  becomes `Table 0`, and `Annex B.1` becomes `Annex A`.
- Its **outline** node is a line with its wording's hash, and a line with the hash of each
  subsection's outline node. The hash of this is the section's fingerprint. If the draft has annexes,
  the root's first line ends with a space and the number of top-level sections before Annex A.
- Its **links** node is a line with `.` or `:` if its numbering ends in one, then its gap with each
  CR, LF, space and tab spelled `r`, `n`, `s` and `t`, and then a space and a number for each
  reference, as in `nn 4.2 A.1` or `.nssn`. Then comes a line with the hash of each subsection's
  links node. A caption's number is in no piece.

`outline` and `links` are the hashes of the root's nodes. The server descends the outline, asking for
the pieces that the old revision lacks. It guesses the links by having each old reference follow its
target, and descends the sender's links only where the guess was wrong. Then it regenerates the
headings' and the captions' numbers, and compares the checksum.
