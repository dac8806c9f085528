fn roots(text: Str) -> Roots {
  var held = Pieces()
  add_draft(edit held, draft.parse(text))
}

test "a fingerprint ignores the section's number, depth, targets and gap" {
  before = of_sections(draft.parse("# 1 Terms\nSee §2.\n## 1.1 Units\n\n# 2 Scope\n"))
  after = of_sections(draft.parse("# 1 Scope\n\n## 1.1 Terms\nSee §1.\n### 1.1.1 Units"))
  expect after[2] == before[1] and after[3] == before[2]
  expect after[1] != before[3] and after[0] != before[0]
}

test "the outline changes with wording, order or nesting, and the links with targets or gaps" {
  original = roots("# 1 A §1\n# 2 B\n")
  reworded = roots(each("# 1 A §1\n# 2 b\n", "# 1 B\n# 2 A §1\n", "# 1 A §1\n## 1.1 B\n"))
  expect reworded.outline != original.outline

  relinked = roots(each("# 1 A §2\n# 2 B\n", "# 1 A §1\n\n# 2 B\n"))
  expect relinked.outline == original.outline and relinked.links != original.links
}

test "the pieces are as README.md describes them" {
  var held = Pieces()
  found = add_draft(edit held, draft.parse("# 1 A §1 §7\r\n"))
  leaf = "{codec.hex(hash_of(" A §0 §0"))}\n"
  expect found.outline == hash_of("{codec.hex(hash_of(""))}\n{codec.hex(hash_of(leaf))}\n")
  expect found.links == hash_of("\n{codec.hex(hash_of("rn 1 7\n"))}\n")
  expect held.by_hash.size == 6
}

test "a heading's dot and the lines of spaces after a section are spelled in its links" {
  found = roots("# 1. A §1\n \t\r\n")
  expect found.outline == roots("# 1 A §1").outline
  expect found.links == hash_of("\n{codec.hex(hash_of(".nstrn 1\n"))}\n")
}

test "where the annexes begin is in the outline's root, and an annex's colon is in its links" {
  found = roots("# 1 A\n# Annex A: B")
  leaves = [" A", " B"].map(wording => codec.hex(hash_of("{codec.hex(hash_of(wording))}\n")))
  expect found.outline == hash_of("{codec.hex(hash_of(""))} 1\n{leaves.join("\n")}\n")
  expect found.links == hash_of("\n{codec.hex(hash_of("n\n"))}\n{codec.hex(hash_of(":\n"))}\n")
}

test "a caption's number is in no piece" {
  found = roots("# 1\nTable 1: See Figure 2")
  expect found.links == hash_of("\n{codec.hex(hash_of(" 2\n"))}\n")
  expect draft.parse("# 1\nTable 1: See Figure 2").sections[1].wording == "\nTable 0: See Figure 0"
}
