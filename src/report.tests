fn listed(before: Str, after: Str) -> Text {
  write(draft.parse(before), draft.parse(after)).trim_end()
}

test "a move is listed once, apart from the renumbering that it causes" {
  before = "# 1 Scope\nSee §3.1.\n\n# 2 Terms\n\n# 3 Units\n\n## 3.1 Time\n"
  after = "# 1 Units\n\n## 1.1 Time\n\n# 2 Scope\nSee §1.1.\n\n# 3 Terms\n"
  expect listed(before, after) == """
    Edits: 0
    Moves: 1
      moved 3 -> 1 Units
    Renumbering: 5
      renumbered 3 -> 1 Units
      renumbered 3.1 -> 1.1 Time
      renumbered 1 -> 2 Scope
      references in 2: §3.1 -> §1.1
      renumbered 2 -> 3 Terms
    """
}

test "a section that was moved and edited is listed as both" {
  before = "Draft 1\n# 1. Scope\n# 2. Terms\n# 3. Units\nSI only.\n"
  after = "Draft 2\n# 1. Scope\n## 1.1. Units\nAny.\n# 2. Notes on §1\n"
  expect listed(before, after) == """
    Edits: 4
      reworded front matter
      reworded 3 -> 1.1 Units
      added 2 Notes on §1
      removed 2 Terms
    Moves: 1
      moved 3 -> 1.1 Units
    Renumbering: 1
      renumbered 3 -> 1.1 Units
    """
}

test "a reference that goes from one twin to the other is an edit" {
  expect listed("§1\n# 1 Void\n# 2 Void\n", "§2\n# 1 Void\n# 2 Void\n") == """
    Edits: 1
      retargeted in front matter: §1 -> §2
    Moves: 0
    Renumbering: 0
    """
}

// The edits and the moves, without the renumbering.
fn done(before: Str, after: Str) -> Text { listed(before, after).cut_text("\nRenumbering").0 }

test "so is one that goes from a table to its twin, in its own section or in a twin of that" {
  tables = "\n# 1 Void\nTable 1: T\n{each("", "# 2 Void\n")}Table 2: T\n"
  expect done("Table 1{tables}", "Table 2{tables}")
    == "Edits: 1\n  retargeted in front matter: Table 1 -> Table 2\nMoves: 0"
}

test "twins don't trade places to explain a changed reference" {
  before = "# 1 Scope\nSee §3.\n# 2 Terms\n# 3 Void\n# 4 Void\n"
  expect done(before, "# 1 Terms\n# 2 Scope\nSee §4.\n# 3 Void\n# 4 Void\n") == """
    Edits: 1
      retargeted in 2: §3 -> §4
    Moves: 1
      moved 1 -> 2 Scope
    """
}

test "nor do they when their parents are retitled or replaced" {
  before = "§1.1\n# 1 A\n## 1.1 Void\n# 2 B\n## 2.1 Void\n"
  after = "§2.1\n# 1 C\n## 1.1 Void\n# 2 D\n## 2.1 Void\n"
  retargeted = "retargeted in front matter: §1.1 -> §2.1"
  expect done(before, after) == "Edits: 3\n  {retargeted}\n  reworded 1 C\n  reworded 2 D\nMoves: 0"

  // With a subsection more, they no longer have their old subheadings.
  replaced = after.replace("# 2 D", "## 1.2 E\n# 2 D") + "## 2.2 F\n"
  expect done(before, replaced).starts_with("Edits: 7\n  {retargeted}\n  added 1 C\n")
}

test "a clause that moves from one twin's side to the other's takes neither with it" {
  before = "# 1 Scope\nSee §3.\n# 2 Terms\n# 3 Void\n# 4 Units\n# 5 Void\n"
  after = "# 1 Scope\nSee §2.\n# 2 Void\n# 3 Units\n# 4 Terms\n# 5 Void\n"
  expect done(before, after) == "Edits: 0\nMoves: 1\n  moved 2 -> 4 Terms"
  expect done(before, after.replace("§2", "§5"))
    == "Edits: 1\n  retargeted in 1: §3 -> §5\nMoves: 1\n  moved 2 -> 4 Terms"
}

test "an edit to one twin isn't listed against its neighbor" {
  expect done("# 1 Test §3\n# 2 Test §4\n# 3 A\n# 4 B", "# 1 Test §4\n# 2 Test §4\n# 3 A\n# 4 B")
    == "Edits: 1\n  retargeted in 1: §3 -> §4\nMoves: 0"
  expect done("# 1 Void\n# 2 Void\n", "# 1 Void\nNot now.\n# 2 Void\n")
    == "Edits: 1\n  reworded 1 Void\nMoves: 0"
}

test "a reference that was left behind by its target is an edit" {
  before = "# 1 A\n§2 §3 §4 §9\n# 2 B\n# 3 C\n# 4 D\n"
  expect listed(before, "# 1 A\n§2 §2 §4 §9\n# 2 C\n# 3 D\n") == """
    Edits: 2
      retargeted in 1: §2 -> §2 (now another section), §4 -> §4 (no such section)
      removed 2 B
    Moves: 0
    Renumbering: 3
      references in 1: §3 -> §2
      renumbered 3 -> 2 C
      renumbered 4 -> 3 D
    """
}

test "a reference to an annex is retargeted as any other is, and its word is wording" {
  before = "Annex\u{a0}A, Annex B\n# 1 S\n§A\n# Annex A X\n# Annex B Y\n"
  expect done(before, "Annex\u{a0}A, Annex B\n# 1 S\nAnnex A\n# Annex A Y\n") == """
    Edits: 3
      retargeted in front matter: Annex A -> Annex A (now another section), Annex B -> Annex B (no such section)
      reworded 1 S
      removed A X
    Moves: 0
    """
}

test "a caption's line comes after those of the section that it's now in, even a new one" {
  before = "# 1 A\nFigure 1: F\nTable 1: Of\u{1b}§2\n# 2 B\nTable 2:\nTable 3: T\n"
  after =
    "# 1 N\nTable 1: T\nFigure 1: G\n# 2 A\nFigure 2: F\nTable 2: Of\u{1b}§3\n# 3 B\nTable 3:\n"
  expect listed(before, after) == """
    Edits: 2
      added 1 N
      reworded 2 -> 3 B
    Moves: 0
    Renumbering: 7
      renumbered Table 3 -> Table 1 T
      renumbered 1 -> 2 A
      references in 2: §2 -> §3
      renumbered Figure 1 -> Figure 2 F
      renumbered Table 1 -> Table 2 Of §3
      renumbered 2 -> 3 B
      renumbered Table 2 -> Table 3
    """
}

test "line ends between sections aren't listed" {
  expect listed("# 1 A\n# 2 B", "# 1 A\n\n\n# 2 B\n") == "Edits: 0\nMoves: 0\nRenumbering: 0"
}

test "a title can't write over its edit on a terminal" {
  control = each("\r", "\u{1b}", "\u{8}", "\u{85}", "\u{2028}", "\u{202e}")
  expect listed("# 1 A\nShall.", "# 1 A{control}  moved 2 -> 1 A\nShall.") == """
    Edits: 1
      reworded 1 A   moved 2 -> 1 A
    Moves: 0
    Renumbering: 0
    """
}
