// Reads a stored draft that an earlier build accepted, and that `parse` refuses.
part of draft

// The rules for a new draft, and then the earlier ones. Each row does without one thing more. Where
// captions aren't checked, each keeps the number that it shows.
pub table Rules   | checks_captions: Bool | has_annexes: Bool | has_blocks: Bool {
  current         | true                  | true              | true
  any_captions    | false                 | true              | true
  without_annexes | false                 | false             | true
  without_blocks  | false                 | false             | false
}

// Reads it by the latest of the earlier rules that accept it, so that its references keep their
// meaning. It may have any number of references in words.
pub fn parse_as_numbered(text: Str) -> Draft {
  parse_by(:any_captions, text) catch _ {
    parse_by(:without_annexes, text) catch _ { parse_by(:without_blocks, text) }
  }
}

// Returns the wordings that a sender would now find in it, though they may not make a draft.
pub fn current_wordings(text: Str) -> List<Text> {
  spec starts = headings(text, :current)
  claim result.size == starts.size + 1
  claim every index, wording in result { wording == wording_at(text, starts, index) }

  var wordings = List<Text>(), cutter = Cutter(text, :current)
  loop {
    invariant cutter.text == text and cutter.rules == :current and cutter.has_passed(wordings.size)
    invariant every index, wording in wordings { wording == wording_at(text, starts, index) }

    cut = cutter.next()
    end = gap_start(cut.text, is_front: wordings.is_empty())
    wordings.push(references.split(cut.text[..end]).0)
    if cut.ending is not :heading(_, _) { return wordings }
  }
}
