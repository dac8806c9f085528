# Notes

## Open questions
SPEC.md is a brief, so these were decided here.
- **What is a draft's format?** UTF-8 text with headings such as `## 4.2 Title` and references such
  as `§4.2`. Sections have no ids, so the server has to recognize them by their wording. Lettered
  annexes, and numbered figures and tables, are ordinary text and aren't renumbered.
- **What if two people revise the same revision?** The first to finish wins, and the second is
  refused. Nothing is merged.
- **Who may send and read?** Anyone who has a token may send and read every draft.
- **Are old revisions kept?** No. SPEC.md says that the new draft replaces the old one.

## Rules that must always hold
1. A draft is only ever replaced by one that matches the sender's checksum, byte for byte.
2. If I only move a section, I never have to upload its text again.
3. Two clauses with the same wording stay two clauses, and a reference to one never turns into a
   reference to the other.
4. The list of changes never passes off a real edit as a move or as renumbering.
5. If my upload is cut off, I don't have to send the batches that were confirmed again.
6. My revision isn't overwritten by someone who was revising an earlier one.
