# Reviews

## 2027-01-09, at 945b913
Two bugs were found, both on the programs that `stet release` builds. `\n` is LF.

### Bug 1: a reference that now means another table is left off the list
Push this, and then the second text, revising 1. Two tables are added at the front, and the titles'
numbers follow, but the editor forgets the reference in clause 2.

```text
# 1 Data                       # 1 Data
Table 1: Sizes                 Table 1: Weights
Table 2: Notes to Table 1      Table 2: Notes to Table 1
# 2 Use                        Table 3: Sizes
See Table 2.                   Table 4: Notes to Table 3
                               # 2 Use
                               See Table 2.
```

- **The right answer** has `retargeted in 2: Table 2 -> Table 2 (now another table)` and
  `renumbered Table 2 -> Table 4 Notes to Table 3`. NOTES.md says that an old title is first compared
  with its references following their targets, and Sizes became Table 3. Clause 2 meant the notes on
  sizes, and now means those on weights, which rule 3 says is listed under Edits.
- **The program** lists only `reworded 1 Data` and `renumbered Table 1 -> Table 3 Sizes`. Nothing is
  said of clause 2. With the titles `Notes to sizes` and `Notes to weights`, the list is right.

It also lists edits that nobody made. If the second text rightly says `See Table 4.`, the list has
`retargeted in 2: Table 2 -> Table 4`. One new table is enough for that: revise the first text to
`# 1 Data\nTable 1: Weights\nTable 2: Sizes\nTable 3: Notes to Table 2\n# 2 Use\nSee Table 3.\n`.
That should only be renumbering in clause 2, but gives `retargeted in 2: Table 2 -> Table 3`, and no
line for the renumbered notes. A figure with the title `Plot of Table 1` is mistaken in the same way.

### Bug 2: a full server can refuse a deletion for want of room
Start the server with `STET_MEMORY=512M`. Push `draft(i, 4_000_000, 300)` from test/full.py as `n0`,
`n1` and so on, until the command says that there's no room, which is at `n93`. Send `DELETE n0 1`.

- **The right answer** is `DELETED 1`. The ticket and README.md say that deleting works on a server
  that has no room for a push.
- **The program** replies `ERR full`, in 6 runs of 6, and the draft stays. `drafts delete` says "the
  server has no room". A second try worked every time, but nothing tells the user to try again.

It also happened in 11 of 18 runs of the ticket's case 6 with four more refused pushes before the
first deletion, and with 128M and 256M. Waiting ten seconds first doesn't help. Most ways of filling
the server don't show it: 4 of 112 random ones did.

### For the owner to decide
Each of these was seen, and follows from what README.md or NOTES.md says.
1. **Should `Table A.1 of Annex A` be a reference?** ` of ` and a capital make it text, though it cites
   this draft. Add a table before A.1 and leave those words behind, and the list says nothing of them.
   Move the annex and renumber them, and their section is listed as reworded.
2. **Should refused pushes keep their memory for a week?** No request drops an upload. In case 6, if
   four more drafts are refused first, deleting four drafts no longer lets the first one in (18 runs of
   18). With 128M, after eight refused pushes of 30 MB, a server with no drafts refuses one of 2 MB.
   A restart doesn't help.
3. **Should a deleted draft's text be recoverable from an unfinished upload?** Ann's push under a wrong
   name is cut off, she pushes that text under the right one, and it's deleted. Even after a restart, a
   `PUSH` from her with just its three hashes publishes it again, with no piece asked for. Rule 8 reads
   as if that can't happen.
4. **Should two sections that trade their text be edits?** If `## 1.1 Support\nRequired.` and
   `## 2.1 Support\nOptional.` each get the other's word, the list has `Edits: 0` and two moves. The
   text allows both readings, but an editor who reads only Edits misses two changed requirements.
5. **Should a reworded section's stale references be listed?** Mend a typo in a section that says `§2`,
   while clauses 2 and 3 swap. The list says that it's reworded, but not that `§2` is now another
   section, and `drafts check` only finds references that have no target.

### What else was tried, and held
- A client written from README.md alone, on 9,000 generated texts of odd spellings, line ends and
  fences. It agreed with the programs on every refusal, `check` line and piece. Each accepted text was
  fetched as sent, and no old wording was asked for.
- The limits: 200,000 sections of twins, shuffled or rotated, a million captions, a million references
  in one title, and 32 MB numbers and gaps. No revision took over 6 seconds, or 1 GB.
- Strangers, bad and unfinished requests, two pushes racing a deletion, a push across a deletion and a
  new draft of that name, and an upload resumed through repeated kills.
- Restarting, fetching and deleting on full servers, a data file cut short, and deleting from the data
  of an early build (290956b). `fetch` through a link, and `push` from a pipe.

Not tried: a full disk, and the waits of a day and a week.
