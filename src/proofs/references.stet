part of references

// A lead keeps what's before it from being read with what's after it.
proof fn reads_each_side(
  before: [u8],
  is_joined: Bool,
  offset: Int,
  kind: Kind,
  lead: [u8],
  number: [u8],
  after: [u8],
) {
  require is_reference(before, kind, lead, number, after)
  require not (before.is_empty() and is_joined and kind != :sign)
  decreases before.size

  spec text = before + lead + number + after
  spec wording = blanked_rest(before + lead, is_joined)
  spec at = offset + wording.size
  claim blanked_rest(text, is_joined) == wording + kind.blank + blanked_rest(after, true)
  claim cited_rest(text, is_joined, offset)
    == cited_rest(before + lead, is_joined, offset)
      + [Citation { kind, number, at }]
      + cited_rest(after, true, at + 1)
}

proof fn reads_alike(first: [u8], second: [u8], is_joined: Bool, offset: Int) {
  require blanked_rest(first, is_joined) == blanked_rest(second, is_joined)
  decreases first.size
  claim are_alike(cited_rest(first, is_joined, offset), cited_rest(second, is_joined, offset))
  claim if cited_rest(first, is_joined, offset) == cited_rest(second, is_joined, offset) {
    first == second
  }
}
