// What each of README.md's spellings uploads and lists when it's moved or edited (rules 2 and 4).
import server/scenarios
import /src/listing { Listing }
import ./helpers { Revised, revise, revise_from, with_server }

with scenarios

test "a dot after a heading's number belongs to the numbering" {
  with_server(() => {
    _ = revise(0, "# 1. Scope\nText a.\n\n# 2. Terms\nText b.\n")
    expect revise(1, "# 1. Scope\nText a.\n\n## 1.1 Terms\nText b.\n") == Revised {
      wordings: [],
      list: Listing { moves: ["moved 2 -> 1.1 Terms"], renumbering: ["renumbered 2 -> 1.1 Terms"] },
    }

    expect revise(2, "# 1 Scope\nText a.\n\n## 1.1 Terms\nText b.\n")
      == Revised { wordings: [], list: Listing {} }
  })
}

test "a line of spaces after a section is an empty line, but spaces after its text are wording" {
  with_server(() => {
    _ = revise(0, "# 1 A\nText a.\n  \n# 2 B\nText b.\n")
    swapped = revise(1, "# 1 B\nText b.\n  \n# 2 A\nText a.\n")
    expect swapped.wordings.is_empty() and swapped.list.has_only_moves(1)
    expect swapped.list.renumbering.size == 2

    expect revise(2, "# 1 B\nText b.\n  \n# 2 A\nText a.  \n").list
      == Listing { edits: ["reworded 2 A"] }
    expect revise(3, " \t\n# 1 B\nText b.\n\t\r\n\n# 2 A\nText a.  \n ")
      == Revised { wordings: [], list: Listing {} }
  })
}

test "changing the line ends within a section rewords it, but changing those after it doesn't" {
  with_server(() => {
    expect revise_from("# 1 A\na\n# 2 B\n", "# 1 A\r\na\r\n# 2 B\r\n").list
      == Listing { edits: ["reworded 1 A"] }
  })
}

test "a reference with a space after its sign follows its target, and the space is wording" {
  with_server(() => {
    space = each(" ", "\u{a0}")
    _ = revise(0, "# 1 A\nSee §{space}2.\n\n# 2 B\nb\n")
    swapped = revise(1, "# 1 B\nb\n\n# 2 A\nSee §{space}1.\n")
    expect swapped.wordings.is_empty() and swapped.list.has_only_moves(1)
    expect swapped.list.renumbering.size == 3
    expect swapped.list.renumbering.has("references in 2: §2 -> §1")

    expect revise(2, "# 1 B\nb\n\n# 2 A\nSee §1.\n").list == Listing { edits: ["reworded 2 A"] }
  })
}

test "a reference with a space after its sign is an edit if it's left behind" {
  with_server(() => {
    _ = revise(0, "# 1 A\nSee § 2.\n\n# 2 B\nb\n\n# 3 C\nc\n")
    list = revise(1, "# 1 A\nSee § 2.\n\n# 2 C\nc\n\n# 3 B\nb\n").list
    expect list.edits == ["retargeted in 1: §2 -> §2 (now another section)"]
  })
}

test "no line in a code block is a heading, and a change to one is an edit" {
  text = """
    # 1 A
    ````sh
    # 3 retries
    ```
    ~~~~
    # 2 retries
    ````
    ```x``` is not a block.
    # 2 B

    """
  with_server(() => {
    expect revise(0, text).list == Listing { edits: ["added 1 A", "added 2 B"] }
    expect revise(1, text.replace("# 3 retries", "# 4 retries")).list
      == Listing { edits: ["reworded 1 A"] }
  })
}

test "annexes that trade places are one move, and references in words follow them" {
  with_server(() => {
    text = "# 1 Scope\nSee Annex A and §B.1.\n\n# Annex A Codes\nc\n\n# Annex B Tests\nt\n\n## B.1 Setup\ns\n"
    expect revise(0, text).list
      == Listing { edits: ["added 1 Scope", "added A Codes", "added B Tests", "added B.1 Setup"] }

    swapped = "# 1 Scope\nSee Annex B and §A.1.\n\n# Annex A Tests\nt\n\n## A.1 Setup\ns\n\n# Annex B: Codes\nc\n"
    revised = revise(1, swapped)
    expect revised.wordings.is_empty() and revised.list.has_only_moves(1)
    expect revised.list.renumbering == [
      "references in 1: Annex A -> Annex B, §B.1 -> §A.1",
      "renumbered B -> A Tests",
      "renumbered B.1 -> A.1 Setup",
      "renumbered A -> B Codes",
    ]

    expect revise(2, swapped.replace("\ns\n", "\ns2\n")).list
      == Listing { edits: ["reworded A.1 Setup"] }
  })
}
