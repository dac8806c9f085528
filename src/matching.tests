// Returns the old number of each new section, or "new" for one that has none.
fn origins(before: Str, after: Str) -> Text {
  found = Matching(draft.parse(before), draft.parse(after))
  found.pairs.predecessors[1..]
    .map(predecessor => match predecessor {
      some(index) => found.before.numbers[index]
      none => "new"
    })
    .join(" ")
}

test "a section is found by its wording, wherever it went" {
  expect origins("# 1 A\n## 1.1 B §2\n# 2 C\n", "# 1 C\n# 2 D\n# 3 B §1\n## 3.1 A") == "2 new 1.1 1"
}

test "an edited section is found by its title, its body or its subsections" {
  expect origins("# 1 A\nold\n# 2 B\nsame\n", "# 1 Bee\nsame\n# 2 A\nnew\n") == "2 1"
  expect origins("# 1 A\nold\n## 1.1 C\n", "# 1 B\nnew\n## 1.1 C\n") == "1 1.1"
  expect origins("# 1 A\nold\n", "# 1 B\nnew\n") == "new"
}

test "twins go with their parents" {
  before = "# 1 A\n## 1.1 Void\n# 2 B\n## 2.1 Void\n"
  expect origins(before, "# 1 B\n## 1.1 Void\n# 2 A\n## 2.1 Void\n") == "2 2.1 1 1.1"
  expect origins(before, "# 1 A\n# 2 B\n## 2.1 Void\n") == "1 2 2.1"
  expect origins(before, "# 1 A\n## 1.1 Void\nNot now.\n# 2 B\n## 2.1 Void\n") == "1 1.1 2 2.1"
  expect origins(before, "# 1 A\n# 2 B\n## 2.1 Void\n# 3 Void\n") == "1 2 2.1 1.1"
}

test "twins with one parent are told apart by their neighbors, subsections or references" {
  expect origins("# 1 Void\n# 2 A\n# 3 Void\n", "# 1 A\n# 2 Void\n") == "2 3"
  expect origins("# 1 G\n## 1.1 A\n# 2 G\n## 2.1 B\n", "# 1 G\n## 1.1 B\n# 2 G\n## 2.1 A\n")
    == "2 2.1 1 1.1"
  expect origins("# 1 A §3\n# 2 Void\n# 3 Void\n", "# 1 A §2\n# 2 Void\n") == "1 3"
  expect origins("# 1 A\n# 2 B\n# 3 See §1\n# 4 See §2\n", "# 1 A\n# 2 B\n# 3 See §2\n") == "1 2 4"
}

test "a twin that moved isn't taken for the section that has its title in its old place" {
  before = "# 1 A\n## 1.1 G\nx\n# 2 B\n## 2.1 G\nx\n"
  expect origins(before, "# 1 A\n## 1.1 G\ny\n# 2 B\n## 2.1 G\nx\n# 3 G\nx\n") == "1 new 2 2.1 1.1"
}

test "twins that one section refers to are told apart by which reference is whose" {
  before = "§1 §3\n# 1 Void\n# 2 A\n# 3 Void\n"
  expect origins(before, "§3 §2\n# 1 A\n# 2 Void\n# 3 Void\n") == "2 3 1"
}

test "rewording a section doesn't disguise one that refers to it" {
  before = "# 1 G\ny §2\n# 2 G\nx §3\n# 3 G\nx §3\n"
  expect origins(before, "# 1 G\ny §2\n# 2 G\ny §3\n# 3 G\nx §3\n") == "1 2 3"
}
