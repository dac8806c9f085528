// Which table or figure is which, as the list of changes shows it (rules 3 and 10).
import server/scenarios
import /src/listing { Listing }
import ./helpers { Revised, revise, revise_from, with_server, with_stored_draft }

with scenarios

test "the last clause's becoming the first annex renumbers its tables too" {
  with_server(() => {
    _ = revise(0, "# 1 Scope\nSee §2.1 and Table 1.\n\n# 2 Codes\n\n## 2.1 Short\nTable 1: Sizes\n")
    text =
      "# 1 Scope\nSee §A.1 and Table A.1.\n\n# Annex A Codes\n\n## A.1 Short\nTable A.1: Sizes\n"
    list = Listing {
      renumbering: [
        "references in 1: §2.1 -> §A.1, Table 1 -> Table A.1",
        "renumbered 2 -> A Codes",
        "renumbered 2.1 -> A.1 Short",
        "renumbered Table 1 -> Table A.1 Sizes",
      ],
    }

    expect revise(1, text) == Revised { wordings: [], list }
  })
}

test "a new table rewords its own section, and only renumbers the later tables" {
  space = each(" ", "\u{a0}")
  before = "# 1 Scope\nSee Table 1 and Figure 1.\n\n# 2 Terms\nt\n\n# 3 Limits\nTable 1 — Sizes\nFigure 1 — Flow\n"
  after = before.replace("Table 1", "Table 2").replace("\nt\n", "\nt\nTable 1 — Words\n")
  texts = [before, after].map(
    it => it.replace("Table ", "Table{space}").replace("Figure ", "Figure{space}")
  )
  list = Listing {
    edits: ["reworded 2 Terms"],
    renumbering: ["references in 1: Table 1 -> Table 2", "renumbered Table 1 -> Table 2 Sizes"],
  }

  with_server(() => {
    _ = revise(0, texts[0])
    expect revise(1, texts[1]) == Revised { wordings: [" Terms\nt\nTable{space}0 — Words"], list }
  })
}

test "a reference follows a figure that's moved or retitled, and is retargeted if it's removed" {
  with_server(() => {
    _ = revise(0, "# 1 Scope\nSee Figure 1.\n\n# 2 Up\nu\nFigure 1: Flow\n\n# 3 Down\nd\n")
    text = "# 1 Scope\nSee Figure 1.\n\n# 2 Up\nu\n\n# 3 Down\nd\n"
    expect revise(1, text + "Figure 1: Flow\n").list
      == Listing { edits: ["reworded 2 Up", "reworded 3 Down"] }
    expect revise(2, text + "Figure 1: States\n").list == Listing { edits: ["reworded 3 Down"] }
    expect revise(3, text).list == Listing {
      edits: ["retargeted in 1: Figure 1 -> Figure 1 (no such figure)", "reworded 3 Down"],
    }
  })
}

test "two tables with the same title stay two" {
  with_server(() => {
    _ = revise(
      0,
      "# 1 Scope\nSee Table 1.\n\n# 2 Up\nTable 1: Limits\n\n# 3 Down\nTable 2: Limits\n",
    )
    number = each(1, 2)
    left_behind = "retargeted in 1: Table 1 -> Table 1 (now another table)"
    swapped = revise(
      1,
      "# 1 Scope\nSee Table {number}.\n\n# 2 Down\nTable 1: Limits\n\n# 3 Up\nTable 2: Limits\n",
    )
    expect swapped.wordings.is_empty() and swapped.list.moves.size == 1
    expect swapped.list.edits == if number == 1 { [left_behind] } else { [] }
  })
}

// ## Captions that cite captions

const sizes_and_notes =
  "# 1 Data\nTable 1: Sizes\nTable 2: Notes to Table 1\n# 2 Use\nSee Table 2.\n"

test "a reference that now means the notes to another table is retargeted" {
  after = "# 1 Data\nTable 1: Weights\nTable 2: Notes to Table 1\n"
    + "Table 3: Sizes\nTable 4: Notes to Table 3\n# 2 Use\nSee Table 2.\n"
  with_server(() => {
    expect revise_from(sizes_and_notes, after).list == Listing {
      edits: ["reworded 1 Data", "retargeted in 2: Table 2 -> Table 2 (now another table)"],
      renumbering: [
        "renumbered Table 1 -> Table 3 Sizes",
        "renumbered Table 2 -> Table 4 Notes to Table 3",
      ],
    }
  })
}

test "a reference that follows the notes to a table is only renumbered" {
  after =
    "# 1 Data\nTable 1: Weights\nTable 2: Sizes\nTable 3: Notes to Table 2\n# 2 Use\nSee Table 3.\n"
  with_server(() => {
    expect revise_from(sizes_and_notes, after).list == Listing {
      edits: ["reworded 1 Data"],
      renumbering: [
        "renumbered Table 1 -> Table 2 Sizes",
        "renumbered Table 2 -> Table 3 Notes to Table 2",
        "references in 2: Table 2 -> Table 3",
      ],
    }
  })
}

test "a reference that now means the plot of another table is retargeted" {
  before = "# 1 Data\nTable 1: Sizes\nFigure 1: Plot of Table 1\n# 2 Use\nSee Figure 1.\n"
  after = "# 1 Data\nTable 1: Weights\nFigure 1: Plot of Table 1\n"
    + "Table 2: Sizes\nFigure 2: Plot of Table 2\n# 2 Use\nSee Figure 1.\n"
  with_server(() => {
    expect revise_from(before, after).list == Listing {
      edits: ["reworded 1 Data", "retargeted in 2: Figure 1 -> Figure 1 (now another figure)"],
      renumbering: [
        "renumbered Table 1 -> Table 2 Sizes",
        "renumbered Figure 1 -> Figure 2 Plot of Table 2",
      ],
    }
  })
}

// ## A table of an annex

const table_of_annex = "# 1 S\nSee Table A.1 of Annex A.\n# Annex A X\nTable A.1: x\n# Annex B Y\n"

test "a table of an annex follows its caption, even in a draft that was already stored" {
  after = "# 1 S\nSee Table B.1 of Annex B.\n# Annex A Y\n# Annex B X\nTable B.1: x\n"
  renumbering: List<Text> = [
    "references in 1: Table A.1 -> Table B.1, Annex A -> Annex B",
    "renumbered B -> A Y",
    "renumbered A -> B X",
    "renumbered Table A.1 -> Table B.1 x",
  ]
  expected = Revised { wordings: [], list: Listing { moves: ["moved A -> B X"], renumbering } }
  if each(false, true) {
    with_stored_draft(table_of_annex, () => { expect revise(1, after) == expected })
  } else {
    with_server(() => { expect revise_from(table_of_annex, after) == expected })
  }
}

test "a table of an annex is retargeted if it's left behind" {
  after = table_of_annex.replace("Table A.1: x", "Table A.1: w\nTable A.2: x")
  with_server(() => {
    expect revise_from(table_of_annex, after).list == Listing {
      edits: ["retargeted in 1: Table A.1 -> Table A.1 (now another table)", "reworded A X"],
      renumbering: ["renumbered Table A.1 -> Table A.2 x"],
    }
  })
}

test "a table goes by its own number, even if it isn't in the annex that it's said to be of" {
  before = "# 1 S\nSee Table 1 of Annex A.\n# 2 D\nTable 1: x\n# Annex A X\n"
  after = "# 1 S\nSee Table 2 of Annex A.\n# 2 D\nTable 1: w\nTable 2: x\n# Annex A X\n"
  with_server(() => {
    expect revise_from(before, after).list == Listing {
      edits: ["reworded 2 D"],
      renumbering: ["references in 1: Table 1 -> Table 2", "renumbered Table 1 -> Table 2 x"],
    }
  })
}
