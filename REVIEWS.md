# Reviews
Bugs 1 to 4 have been fixed, and questions 1 and 4 led to changes. Bug 5 and the other questions are
settled as limits, which README.md gives.

## 2027-01-09, at 945b913
Two bugs were found, both on the programs that `stet release` builds. `\n` is LF.

### Bug 1: a reference that now means another table is left off the list
Push this, and then the second text, revising 1. Two tables are added at the front, and the titles'
numbers follow, but the editor forgets the reference in clause 2.

```text
# 1 Data                       # 1 Data
Table 1: Sizes                 Table 1: Weights
Table 2: Notes to Table 1      Table 2: Notes to Table 1
# 2 Use                        Table 3: Sizes
See Table 2.                   Table 4: Notes to Table 3
                               # 2 Use
                               See Table 2.
```

- **The right answer** has `retargeted in 2: Table 2 -> Table 2 (now another table)` and
  `renumbered Table 2 -> Table 4 Notes to Table 3`. NOTES.md says that an old title is first compared
  with its references following their targets, and Sizes became Table 3. Clause 2 meant the notes on
  sizes, and now means those on weights, which rule 3 says is listed under Edits.
- **The program** lists only `reworded 1 Data` and `renumbered Table 1 -> Table 3 Sizes`. Nothing is
  said of clause 2. With the titles `Notes to sizes` and `Notes to weights`, the list is right.

It also lists edits that nobody made. If the second text rightly says `See Table 4.`, the list has
`retargeted in 2: Table 2 -> Table 4`. One new table is enough for that: revise the first text to
`# 1 Data\nTable 1: Weights\nTable 2: Sizes\nTable 3: Notes to Table 2\n# 2 Use\nSee Table 3.\n`.
That should only be renumbering in clause 2, but gives `retargeted in 2: Table 2 -> Table 3`, and no
line for the renumbered notes. A figure with the title `Plot of Table 1` is mistaken in the same way.

### Bug 2: a full server can refuse a deletion for want of room
Start the server with `STET_MEMORY=512M`. Push `draft(i, 4_000_000, 300)` from test/full.py as `n0`,
`n1` and so on, until the command says that there's no room, which is at `n93`. Send `DELETE n0 1`.

- **The right answer** is `DELETED 1`. The ticket and README.md say that deleting works on a server
  that has no room for a push.
- **The program** replies `ERR full`, in 6 runs of 6, and the draft stays. `drafts delete` says "the
  server has no room". A second try worked every time, but nothing tells the user to try again.

It also happened in 11 of 18 runs of the ticket's case 6 with four more refused pushes before the
first deletion, and with 128M and 256M. Waiting ten seconds first doesn't help. Most ways of filling
the server don't show it: 4 of 112 random ones did.

### For the owner to decide
Each of these was seen, and follows from what README.md or NOTES.md says.
1. **Should `Table A.1 of Annex A` be a reference?** ` of ` and a capital make it text, though it cites
   this draft. Add a table before A.1 and leave those words behind, and the list says nothing of them.
   Move the annex and renumber them, and their section is listed as reworded.
2. **Should refused pushes keep their memory for a week?** No request drops an upload. In case 6, if
   four more drafts are refused first, deleting four drafts no longer lets the first one in (18 runs of
   18). With 128M, after eight refused pushes of 30 MB, a server with no drafts refuses one of 2 MB.
   A restart doesn't help.
3. **Should a deleted draft's text be recoverable from an unfinished upload?** Ann's push under a wrong
   name is cut off, she pushes that text under the right one, and it's deleted. Even after a restart, a
   `PUSH` from her with just its three hashes publishes it again, with no piece asked for. Rule 8 reads
   as if that can't happen.
4. **Should two sections that trade their text be edits?** If `## 1.1 Support\nRequired.` and
   `## 2.1 Support\nOptional.` each get the other's word, the list has `Edits: 0` and two moves. The
   text allows both readings, but an editor who reads only Edits misses two changed requirements.
5. **Should a reworded section's stale references be listed?** Mend a typo in a section that says `§2`,
   while clauses 2 and 3 swap. The list says that it's reworded, but not that `§2` is now another
   section, and `drafts check` only finds references that have no target.

### What else was tried, and held
- A client written from README.md alone, on 9,000 generated texts of odd spellings, line ends and
  fences. It agreed with the programs on every refusal, `check` line and piece. Each accepted text was
  fetched as sent, and no old wording was asked for.
- The limits: 200,000 sections of twins, shuffled or rotated, a million captions, a million references
  in one title, and 32 MB numbers and gaps. No revision took over 6 seconds, or 1 GB.
- Strangers, bad and unfinished requests, two pushes racing a deletion, a push across a deletion and a
  new draft of that name, and an upload resumed through repeated kills.
- Restarting, fetching and deleting on full servers, a data file cut short, and deleting from the data
  of an early build (290956b). `fetch` through a link, and `push` from a pipe.

Not tried: a full disk, and the waits of a day and a week.

## 2027-01-09, a second review, at c138105
The code is the same, so bugs 1 and 2 stand, and the numbers go on from them. Three more were found
on the programs that `stet release` builds, all in the list of changes. No text was lost or damaged.
README.md warns that matching is a guess, but each of these goes against a rule in NOTES.md.

### Bug 3: a stock body such as `None.` can pass off a changed reference as renumbering
Push this, and then the second text, revising 1. No heading changes. Two bodies are rewritten, and
clause 1 is made to cite Privacy in place of Security.

```text
# 1 Scope                      # 1 Scope
See §2.1.                      See §2.2.
# 2 Mail                       # 2 Mail
## 2.1 Security                ## 2.1 Security
None.                          Use TLS.
## 2.2 Privacy                 ## 2.2 Privacy
TBD.                           None.
# 3 News                       # 3 News
## 3.1 Security                ## 3.1 Security
x                              x
## 3.2 Privacy                 ## 3.2 Privacy
y                              y
```

- **The right answer** is `retargeted in 1: §2.1 -> §2.2`, `reworded 2.1 Security` and
  `reworded 2.2 Privacy`, with no renumbering. Both sections kept their titles and their places, so
  NOTES.md counts them as reworded, and rule 4 says that an edit is never passed off as renumbering.
  That's the list if Privacy's new body is `Nothing.`
- **The program** leaves clause 1 out of Edits, and puts `references in 1: §2.1 -> §2.2` under
  Renumbering. It also lists `added 2.1 Security`, `reworded 2.1 -> 2.2 Privacy`, `removed 2.2 Privacy`
  and `renumbered 2.1 -> 2.2 Privacy`.

If clause 1 is left alone, it's listed as `retargeted in 1: §2.1 -> §2.1 (now another section)`. The
two sections needn't be near: if it's 3.2 that comes to say `None.`, there's `moved 2.1 -> 3.2 Privacy`.

### Bug 4: retitling a clause lists it as removed and added, and all its subsections as moved
Push this, and then the same text with `Transmitting` for `Sending`, revising 1.

```text
# 1 Scope
See §2.
# 2 Sending
## 2.1 Syntax
a
## 2.2 Errors
b
# 3 Receiving
## 3.1 Syntax
c
## 3.2 Errors
d
```

- **The right answer** is `reworded 2 Transmitting` alone. NOTES.md says that a section is reworded if
  it kept its subsections' titles, "and can be told from the others by that or by its place". Clause 2
  kept both. That's the list if 3.2 is called `Faults` in both texts.
- **The program** lists three edits and two moves for that one word: `removed 2 Sending`,
  `added 2 Transmitting`, `retargeted in 1: §2 -> §2 (now another section)`, `moved 2.1 Syntax` and
  `moved 2.2 Errors`.

A clause with no text of its own, and the same subheadings as another, is usual in a standard.

### Bug 5, a small one: in a long run of twins, a reference that followed its target is an edit
Push `# 1 Scope\nSee §19.\n` and then `# 2 Reserved\n` to `# 38 Reserved\n`. Remove the first 17 of
those, so that the next revision has `See §2.` and `# 2 Reserved\n` to `# 21 Reserved\n`.

- **The right answer** has the 17 removals as its only edits, and `references in 1: §19 -> §2` under
  Renumbering. Nothing moves whichever twins are removed, and NOTES.md says that references choose
  between such readings. With 16 removed in the same way, nothing is retargeted.
- **The program** lists `retargeted in 1: §19 -> §2`. Adding 18 twins before a run of 20 does the like.

### For the owner to decide
Each of these was seen, and follows from what README.md says.
6. **Should a change of line ends be an edit?** If an editor's program saves a draft with CRLF in place
   of LF, every section that has a body is listed as reworded, and so is uploaded again. A real edit
   in that revision can't be found among them, and the old text is gone, so it can't be compared.
7. **Should a reference that's wrapped over two lines be followed?** `See Table\n1.` is text. Swap
   tables 1 and 2 by moving their clauses, and the list has `Edits: 0`, though those words now mean
   the other table. A program that wraps lines can do this to a reference without anyone's noticing.
8. **Should `RFC 9110 §2` be a reference to this draft's clause 2?** It is one. If clause 2 becomes 4,
   and a script changes that to `RFC 9110 §4`, the list has `Edits: 0` and calls it renumbering,
   though the draft now cites another part of the RFC.

Question 4 doesn't need a trade. If `2.1 Status` goes from `Optional.` to `Required.`, and `3.1 Status`
from `Required.` to `Forbidden.`, the list has 2.1 removed, 3.1 moved there and a new 3.1 added.

### What else was tried, and held
- 5,300 single changes with a known answer, to drafts with stock titles, bodies and tables. Each
  list had the right number of edits and no extra move, except for some sections that were both moved
  and reworded. The few of those that were read were rightly listed as removed and added.
- Blocks moved, added and removed among twins, which found bug 5. Up to 5,000 moves among 50,000
  distinct siblings, where the list always had the fewest.
- A disk that refuses to grow, by a limit on a file's size. Pushes got `ERR full`, fetching and deleting
  worked, and a refused push resumed once there was room. A restart lost nothing.
- Slow links, from 7 to 100 KB a second, with pushes and fetches that took up to six minutes.
- 150 revisions of 16 MB with `STET_MEMORY=512M` and 30 kills. Memory and disk stayed level, every
  fetch was right, and just the last 20 lists were kept.
- 60 fetches of 30 MB at once, and stalled readers across revisions and a deletion.
- SIGTERM during a push, a second server on the same data, and odd names, files and arguments.
- In a simulation, a deleted draft's text was gone from the data files after a day, even with a restart
  every hour.

Not tried: a disk that's really full, and a week's wait on a real clock.
