# Notes

## Rules that must always hold
1. A draft is only ever replaced by one that matches the sender's checksum, byte for byte.
2. If I only move a section, I never have to upload its text again, whichever of README.md's
   spellings my draft uses. If only the numbers of my sections, tables and figures change, I upload no
   wording.
3. Two clauses with the same wording stay two, and so do two tables with the same title. A reference
   to one never turns into a reference to the other.
4. The list of changes never passes off a real edit as a move or as renumbering. A change to any
   word, in a code block or outside one, is listed as an edit.
5. If my upload is cut off, I don't have to send the batches that were confirmed again, within the
   limits on unfinished uploads below.
6. My revision isn't overwritten by someone who was revising an earlier one, or a deleted draft of the
   same name. Of two people who revise the same revision, the first to finish wins, and nothing is
   merged.
7. Editors get exactly the bytes that I sent, or an error.
8. Once I'm told that a draft is deleted, neither its text nor its lists can be asked for again, even
   after a crash. But a sender's own unfinished upload of that text can still publish it again.
9. Deleting one draft changes no other draft or list.
10. If a reference comes to mean another section, table or figure, even one with the same wording or
    title, its section is under Edits, within README.md's limits.
11. I can delete a draft however full the server's memory is, unless the server was restarted with a
    limit that its data fills to 15/16.

## Other rules

### Drafts and revisions
- A draft's name has up to 100 ASCII letters, digits, `-`, `_` and `.`.
- Anyone who has a token may send and read every draft. There's no quota for each user, so one sender
  can fill the server.
- Only a draft's latest revision is kept, with the lists of its last 20. The first revision's list has
  every section as added.
- Pushing the text that a draft already has succeeds, whatever it says that it revises, and makes no
  new revision.
- An annex's heading has a plain space before its letter. Any other line with `Annex A` in it is text
  with a reference. So is a caption's line with a no-break space before its dash.
- `Table 4.1: Sizes` and `Table 4-1: Sizes` are text, so a draft that numbers its tables by clause
  isn't refused. The end of `§§2-3` is text too.
- In `Table 3 of Annex A`, each reference goes by its own number, so the table needn't be in that annex.

### Uploads
- A section with any edit is uploaded whole, without its subsections. So is one that was removed in
  an earlier revision and comes back, or that comes from another draft.
- An unfinished upload belongs to one user and one exact text. It's kept for a week after its last
  batch, and may take 256 MiB, which is enough for two pushes of the largest draft at once. A user's
  ninth drops their stalest.
- An upload is dropped when its own push finishes. If the user sent batches of the same text for
  another draft too, it stays until its week is up, and counts among their eight.
- A push gets `ERR full` as soon as there's no memory for its next step, even if other pushes hold
  that memory just for now.
- At most two of one user's pushes run at once. A push that has to wait for its turn gets `ERR busy`
  if a wait passes 20 seconds. A connection is closed after a minute of silence, or if one batch takes
  ten minutes, and a push after an hour, when it can be resumed.

### Lists of changes
- A move is listed for the section that was moved, and not for its subsections or the sections that
  it passed. When two neighbors swap, either may be listed.
- A section counts as reworded if it kept its title, its body or its subsections' titles, and can be
  told from the others by that or by its place. Otherwise it's listed as removed and added. A
  reworded section's references aren't listed separately.
- Of sections that kept only their subsections' titles, and have the same ones, each is told by where
  its unchanged subsections came from. Failing that, its place tells it, unless one like it was added
  or removed next to it.
- Sections whose titles differ only in a reference's number, such as `Notes on §2` and `Notes on §3`,
  have the same title. A section whose title is blank has none to be known by.
- If a section and one inside it have the same title and trade their bodies, both are reworded.
- Twins, which are sections with the same wording, are taken to keep their order. References to them
  only choose between readings that move as many siblings. So if two twins trade places and only the
  references to them show it, those are listed as retargeted. Twins that cite different clauses or
  captions can be told apart, so they're listed as moved.
- Where the text allows both a twin's move and a changed reference, the list has the move. If
  `Void, A, Void` becomes `A, Void, Void` and §1 becomes §3, the first twin moved, with no edit. A
  subsection that goes from one twin to another that had none is listed as the twins' trading places.
- A caption whose old self can't be found by README.md's three steps is a new one, so the references
  to it are listed as retargeted.
- A list shows the first 80 bytes of a title, less any character that would be cut in two, with a
  space for each control character or mark that changes the direction of text.
- A change to a section's gap, or to the dot or colon after a heading's number, is kept and makes a
  revision, but isn't listed.

### Stored drafts that would now be refused
- Such a draft can always be fetched and revised. The command still refuses to push its text.
- It's compared as it was numbered, so that its references keep their meaning. If its headings are
  refused, its annexes are read as text, and if that isn't enough, the headings in its code blocks
  count. So its next list can have sections added, removed and reworded that nobody touched, though
  their text isn't uploaded again.
- Each of its captions has the number that it shows, so putting them right is only renumbering. A
  number that two of them show names neither, so a reference that gave it is listed as retargeted once
  it has a target.

### Deleting
- The server keeps each deleted name and its last revision for good. They don't count among the 1,000
  drafts.
- A push that's revising a draft when it's deleted gets `ERR conflict`. A reply that had begun before
  the deletion is still sent whole.
- A deletion that's stopped for want of memory is tried again by the server, for up to five seconds.
  It still gets `ERR full` if the disk takes no write at all.
