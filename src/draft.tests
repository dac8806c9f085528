fn sign(number: Str, at: Size) -> Reference { Reference { kind: :sign, number, at } }

test "numbers and references are set aside" {
  parsed = parse("Draft\n\n# 1 Scope\nSee §2.\n\n## 1.1. Aims\r\n# 2\nNot §9.9 but §1.1")
  expect parsed.numbers() == ["", "1", "1.1", "2"]
  expect parsed.sections == [
    Section { depth: 0, punctuation: :bare, wording: "Draft", mentions: [], gap: "\n\n" },
    Section {
      depth: 1,
      punctuation: :bare,
      wording: " Scope\nSee §0.",
      mentions: [sign("2", 13)],
      gap: "\n\n",
    },
    Section { depth: 2, punctuation: :dot, wording: " Aims", mentions: [], gap: "\r\n" },
    Section {
      depth: 1,
      punctuation: :bare,
      wording: "\nNot §0 but §0",
      mentions: [sign("9.9", 7), sign("1.1", 15)],
      gap: "",
    },
  ]
}

test "a gap has the lines of only spaces and tabs at a section's end, and no other spaces" {
  (kept, gap) = each(
    ("# 1 A ", "\n \t\r\n\n  "),
    ("# 1. ", "\n \n"),
    ("# 1\n \nA\r ", "\n"),
    ("# 1 A\n\u{a0}", "\n"),
    ("", " \n\t"),
    ("\u{feff}", " \n"),
  )
  expect parse(kept + gap).sections.last()?.gap == gap
}

test "a line that only looks like a heading is text" {
  line =
    each("#include <a>", "# 3D models", "# A note", "# Annex AB", " # 1 Indented", "#1 Scope", "# ")
  expect parse("{line}\n").sections.size == 1
}

test "a heading may follow a byte order mark" {
  expect parse("\u{feff}# 1 Scope\n").numbers() == ["", "1"]
}

test "numbering that couldn't be regenerated is refused" {
  expect parse("# 1 A\n\n# 3 B\n") fails Invalid.misnumbered(3, "2")
  expect parse("# 1 A\n## 2 B\n") fails Invalid.misnumbered(2, "1.1")
  expect parse("# 01 A\n") fails Invalid.misnumbered(1, "1")
  expect parse("# 1 A\n### 1.1.1 B\n") fails Invalid.misplaced(2)
}

test "annexes are lettered after the last clause, with any dot or colon set aside" {
  text = "# 1 S\n# Annex A\n## A.1. T\n### A.1.1 U\n# Annex B: V\n# Annex C. W\n## C.1 X"
  parsed = parse(text)
  expect parsed.numbers() == ["", "1", "A", "A.1", "A.1.1", "B", "C", "C.1"]
  expect parsed.sections.map(section => section.wording).join("") == " S T U V W X"
  expect parsed.render() == text
}

test "a lettered subheading before the first annex is text" {
  expect parse("## A.1 T\n# 1 S\n## A.1 T\n# Annex A X\n## A.1 T").numbers()
    == ["", "1", "A", "A.1"]
}

test "a line that only looks like an annex's heading is text, even among the annexes" {
  line =
    each("# B X", "## A X", "## Annex B", "# Annex 2", "# Annex B.1", "# Annex B:X", "## A.1: X")
  expect parse("# Annex A\n{line}\n~~~\n# Annex B\n~~~").sections.size == 2
}

test "a misnumbered annex, or a clause after one, is refused" {
  expect parse("# 1 S\n# Annex B X\n") fails Invalid.misnumbered(2, "A")
  expect parse(
    "# Annex A X\n{each("# 1", "# 2", "# Annex A", "# A.1")} S\n"
  ) fails Invalid.misnumbered(2, "B")
  expect parse("# Annex A X\n## {each("B.1", "1.1", "A.2")} S\n") fails Invalid.misnumbered(
    2,
    "A.1",
  )
}

test "the annexes end at Z" {
  text = annex_letters.char_list().map(letter => "# Annex {letter}\n").join("")
  expect parse(text + "## Z.1").numbers().last() == "Z.1"
  expect parse(text + each("# Annex A", "# Annex Z", "# 27")) fails Invalid.past_last_annex(27)
}

fn captions_of(text: Str) -> List<Text> {
  parse(text).sections.flat_map(it => it.mentions).filter(it => it.is_caption).map(it => it.name())
}

test "tables and figures count separately, through the clauses and afresh in each annex" {
  text = "# 1\nTable 1: a\nFigure 1 — b\n# 2\nTable\u{a0}2:\r\n# Annex A\nTable A.1 —\n## A.1\n"
    + "Table A.2: c\nFigure A.1: d\n# Annex B\nFigure B.1: e"
  expect captions_of(text).join(", ")
    == "Table 1, Figure 1, Table 2, Table A.1, Table A.2, Figure A.1, Figure B.1"
  expect parse(text).render() == text
}

test "a caption begins a line, outside the front matter and code blocks" {
  text = each(
    "Table 7: a",
    "\nTable 7: a\n# 1",
    "# 1 Table 7: a",
    "# 1\n Table 7: a",
    "# 1\nTable 7 a",
    "# 1\nTable 7— a",
    "# 1\nTable 7 - a",
    "# 1\nTable 7.1: a",
    "# 1\nAnnex A: a",
    "# 1\n~~~\n```\nTable 7: a\n~~~",
  )
  expect captions_of(text).is_empty()
  expect captions_of("# 1 ```\nTable 1: a\n~~~\n~~~\r\nTable 2: Table 7: b")
    == ["Table 1", "Table 2"]
}

test "a misnumbered caption is refused by its line" {
  number = each("2", "0", "01", "A.1")
  expect parse(
    "§1\n\n# 1\nFigure 1:\n§1\nTable {number}: T\n{each("", "# 3")}"
  ) fails Invalid.misnumbered_caption(6, "1")
  expect parse(
    "# Annex A X\nTable {each("1", "B.1", "A.2")}: T\n"
  ) fails Invalid.misnumbered_caption(2, "A.1")
}

test "a block opens at three or more backticks or tildes, after at most three spaces" {
  opening = each("```", "   ~~~", "````sh", "~~~ `x` ~", "``` ~\r")
  expect parse("# 1 A\n{opening}\n# 2 B\n") fails Invalid.unclosed(2)
  expect parse("\u{feff}{opening}") fails Invalid.unclosed(1)

  text = each("``", "~~", "    ```", "\t~~~", "``` `", "`~~~", "x```")
  expect parse("{text}\n# 1 A\n").sections.size == 2
}

test "a block closes at as many of its own marks, with only spaces and tabs after them" {
  closing = each("~~~~", "   ~~~~~", "~~~~ \t")
  expect parse("~~~~\n# 7\n{closing}{each("\n", "\r\n")}# 1 A").sections.size == 2
  expect parse("~~~~\n# 7\n{closing}").sections.size == 1

  other = each("~~~\n", "````\n", "    ~~~~\n", "~~~~ x\n", "~~~~ ~\n", "~~~~\r\r\n", "~~~~\r")
  expect parse("```\n```\n~~~~\n{other}") fails Invalid.unclosed(3)
}

test "a reference in a block is a reference" {
  expect parse("```\n# 2 See § 4.2\n```").sections[0].mentions == [sign("4.2", 15)]
}

fn nested(depth: Size) -> Text {
  List.filled_by(depth, i => "{"#".repeat(i + 1)} 1{".1".repeat(i)}\n").join("")
}

test "sections nest as deep as the limit, and no deeper" {
  expect parse(nested(max_depth)).render() == nested(max_depth)
  expect parse(nested(max_depth + 1)) fails Invalid.misplaced(17)
}

const fragments: [Str] = [
  "\n# 1",
  "\n## 1.1",
  "\n# 2",
  "\n# Annex A",
  "\n## A.1",
  "# 1",
  "\n",
  "\r\n",
  "§",
  "Annex ",
  "Table ",
  "\nFigure 1",
  " of ",
  "-",
  "0",
  "1",
  "A",
  ".",
  ":",
  " ",
  "\t",
  "\u{a0}",
  "é",
  "#",
  "\n```",
  "\n~~~\n# 1\n~~~\n",
  "\u{feff}",
]

test "whatever is read is written back byte for byte" (choices: List<u8>) {
  text = choices.map(choice => fragments[Int(choice) % fragments.size]).join("")
  parsed = parse(text) catch :misplaced(_)
      | :misnumbered(_, _)
      | :misnumbered_caption(_, _)
      | :unclosed(_) {
    return
  }

  expect parsed.render() == text
}
