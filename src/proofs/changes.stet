part of changes

spec fn new_section_of(change: Change) -> Index? {
  match change {
    :removed(_) => none
    :added(after)
      | :reworded(_, after)
      | :retargeted(_, after)
      | :moved(_, after)
      | :renumbered(_, after)
      | :references_renumbered(_, after) => after
  }
}

proof fn looks_up(found: contents.Contents, whole: Draft, number: Str) {
  require found.is_of(whole)
  claim (section_numbered(whole, number) is none) == (found.by_number.get(number) is none)
  claim if section_numbered(whole, number) is some(index) { found.by_number.get(number) == index }

  if found.by_number.get(number) is some(index) {
    prove range_list(0, whole.sections.size)[index] == index
  }
}
