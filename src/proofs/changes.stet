part of changes

spec fn new_section_of(change: Change) -> Index? {
  match change {
    :removed(_) | :caption_renumbered(_, _) => none
    :added(after)
      | :reworded(_, after)
      | :retargeted(_, after)
      | :moved(_, after)
      | :renumbered(_, after)
      | :references_renumbered(_, after) => after
  }
}

proof fn looks_up(found: contents.Contents, whole: Draft, reference: Reference) {
  require found.is_of(whole)
  claim found.resolve(reference) == target_in(whole, reference)

  if found.by_number.get(reference.number) is some(index) {
    prove range_list(0, whole.sections.size)[index] == index
  }
}
