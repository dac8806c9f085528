# Notes

## Open questions
SPEC.md is a brief, so these were decided here.
- **Does rule 11 hold if the server is restarted with too little memory for its data?** No. Once the
  data fills 15/16 of `STET_MEMORY`, Stet's runtime stops every connection before it's read. Pushes are
  refused at about three quarters, so it takes a lower limit to get there, and raising it is the cure.
- **Are `Notes on §2` and `Notes on §3` the same title?** For sections, yes, since a wording has its
  references' numbers set aside. So two such siblings share a title, and are told apart by their bodies.

The owner has settled these.
- **What's the first revision of a new draft that has a deleted one's name?** The one after the
  deleted draft's last, so if `spec` is deleted at revision 2, a push that revises 0 makes revision 3.
  If it began at 1 again, someone who was still revising the deleted draft could overwrite the new one,
  against rule 6, and a `DELETE` that was sent again could delete it. So the server keeps each deleted
  name and its last revision for good. They don't count among the 1,000.
- **Does deleting a draft drop the unfinished uploads that were sent for it?** No, because of rule 5.
  They keep their memory until they finish or expire. A user who has one for the very text that was
  deleted, and pushes that text again, isn't asked for the pieces in its batches.
- **Is `Table 4.1: Sizes` a caption?** No. A table's or a figure's number is like `3` or `A.3`, as it
  is in a reference, so that line is text, as `Table 4-1: Sizes` is. The alternative is to refuse every
  draft that numbers its tables by clause.
- **How are the captions of a stored draft that's now refused numbered?** Each has the number that it
  shows, so putting them right is only renumbering. A number that two of them show names neither, so
  a reference that gave it is listed as retargeted once it has a target.
- **Does a caption keep its title if a reference in the title is renumbered?** Yes. An old title is
  first compared with its references following their targets, and then as it was written.
- **What is a draft's format?** UTF-8 text with headings such as `## 4.2 Title` and references such
  as `§4.2`. Sections have no ids, so the server has to recognize them by their wording.
- **What if two people revise the same revision?** The first to finish wins, and the second is
  refused. Nothing is merged.
- **Who may send and read?** Anyone who has a token may send and read every draft.
- **Are old revisions kept?** No. SPEC.md says that the new draft replaces the old one.
- **What's the next list of a stored draft that would now be refused?** The draft is compared as it
  was numbered, so that its references keep their meaning. If its headings are refused, its annexes
  are read as text, and if that isn't enough, the headings in its code blocks count. So that one list
  can have sections added, removed and reworded that nobody touched, though their text isn't uploaded
  again. A stored draft that isn't refused is read like a new one.
- **Did a twin move, or did a reference change?** Where the text allows both, the list says that it
  moved. If `Void, A, Void` becomes `A, Void, Void` and §1 becomes §3, the list says that the first
  twin moved, with no edit. And a subsection that goes from one twin to another that had none is
  listed as the twins' trading places. README.md gives this limit.
- **How is a range written?** As `§2 to §3`. The end of `§§2-3` is text.
- **Is there a quota for each user?** No, since those who hold tokens are trusted. One sender can
  fill the server.

## Rules that must always hold
1. A draft is only ever replaced by one that matches the sender's checksum, byte for byte.
2. If I only move a section, I never have to upload its text again, whichever of README.md's
   spellings my draft uses. If only the numbers of my sections, tables and figures change, I upload no
   wording.
3. Two clauses with the same wording stay two clauses, and a reference to one never turns into a
   reference to the other. Two tables with the same title stay two, and if a reference to one comes to
   mean the other, its section is listed under Edits.
4. The list of changes never passes off a real edit as a move or as renumbering. A change to any
   word, in a code block or outside one, is listed as an edit.
5. If my upload is cut off, I don't have to send the batches that were confirmed again.
6. My revision isn't overwritten by someone who was revising an earlier one.
7. Editors get exactly the bytes that I sent, or an error.
8. Once I'm told that a draft is deleted, neither its text nor its lists can be asked for again, even
   after a crash. But a sender's own unfinished upload of that text can still publish it again.
9. Deleting one draft changes no other draft or list.
10. If a reference comes to mean another section, table or figure, its section is under Edits, within
    README.md's limits.
11. I can delete a draft however full the server's memory is.

## Other rules
- A draft's name has up to 100 ASCII letters, digits, `-`, `_` and `.`. There can be 1,000 drafts
  at a time.
- A push that's revising a draft when it's deleted gets `ERR conflict`. A reply that had begun before
  the deletion is still sent whole.
- Pushing the text that a draft already has succeeds, whatever it says that it revises, and makes no
  new revision. The command still refuses a stored text that's no longer a valid draft.
- A draft that's stored can always be fetched and revised, even if its text would now be refused.
- A section with any edit is uploaded whole, without its subsections. So is one that was removed in
  an earlier revision and comes back, or that comes from another draft.
- A reference to a number that no section or caption has is allowed, and is kept as it is.
- In `Table 3 of Annex A`, each reference goes by its own number, so the table needn't be in that annex.
- An annex's heading has one `#`, and a plain space before its letter. Any other line with `Annex A`
  in it is text with a reference. So is a caption's line with a no-break space before its dash.
- A caption whose old self can't be found by README.md's three steps is a new one, so the references
  to it are listed as retargeted.
- The lists of a draft's last 20 revisions are kept. The first revision's lists every section as
  added.
- A move is listed for the section that was moved, and not for its subsections or the sections that
  it passed. When two neighbors swap, either may be listed.
- A section counts as reworded if it kept its title, its body or its subsections' titles, and can be
  told from the others by that or by its place. Otherwise it's listed as removed and added. A
  reworded section's references aren't listed separately.
- Of sections that kept only their subsections' titles, and have the same ones, each is told by where
  its unchanged subsections came from. Failing that, its place tells it, unless one like it was added
  or removed next to it.
- A section whose title is blank has none to be known by.
- If a section and one inside it have the same title and trade their bodies, both are reworded.
- Twins are taken to keep their order, and references to them only choose between readings that move
  as many siblings. So if two twins trade places and only the references to them show it, those are
  listed as retargeted, since that may be what happened. Twins that cite different clauses or
  captions can be told apart, so they're listed as moved.
- A list shows the first 80 bytes of a title, with a space for each control character or mark that
  changes the direction of text.
- A change to the empty lines at a section's end, which include lines of only spaces and tabs, or to
  the dot or colon after a heading's number, is kept and makes a revision, but isn't listed.
- An unfinished upload belongs to one user and one exact text. It's kept for a week after its last
  batch, and may take 256 MiB, which is enough for two pushes of the largest draft at once. A user's
  ninth drops their stalest. Rule 5 holds within those limits.
- An upload is dropped when its own push finishes. If the user sent batches of the same text for
  another draft too, it stays until its week is up, and counts among their eight.
- A deletion that's stopped for want of memory is tried again by the server, for up to five seconds.
  It still gets `ERR full` if the disk takes no write at all.
- A push gets `ERR full` as soon as there's no memory for its next step, even if other pushes hold
  that memory just for now. Its confirmed batches are kept like any others.
- Four pushes run at once, and at most two for one user. Another waits for its turn, and gets
  `ERR busy` if a wait passes 20 seconds. A connection is closed after a minute of silence, or if one
  batch takes ten minutes, and a push after an hour, when it can be resumed.
