// The text's wording, and its references' numbers.
fn read(text: Str) -> (Text, List<Text>) {
  (wording, references) = split(text)
  expect fill(wording, references, 0, wording.size) == text
  (wording, references.map(reference => reference.number))
}

expect read("See §4.2, §10. Or § 3 and §§7.")
  == ("See §0, §0. Or § 0 and §§0.", ["4.2", "10", "3", "7"])

expect read("§\u{a0}1 §  2 §\t3 § \u{a0}4 §\n5 §§ 6-7 § ")
  == ("§\u{a0}0 §  2 §\t3 § \u{a0}4 §\n5 §§ 0-7 § ", ["1", "6"])

expect read("§0 §1..2 §.5") == ("§0 §0..2 §.5", ["0", "1"])

expect read("§A, § B.1.2x, §C.D and §Z..1")
  == ("§0, § 0x, §0.D and §0..1", ["A", "B.1.2", "C", "Z"])

expect read("§ABNF §A1 §Ab §a §É") == ("§ABNF §A1 §Ab §a §É", [])
expect read("§3 of RFC 9110, x§4-1") == ("§0 of RFC 9110, x§0-1", ["3", "4"])

test "a word, one space and a number are a reference" {
  (before, space) = (each("", "(", "é", "_", "§", "§1 ", "Annex "), each(" ", "\u{a0}"))
  after = each("", ".", ".x", "-", "-x", "é", " of ", " of it", " of\u{a0}RFC", " of 9", "  of X")
  (word, number, blank) = each(
    ("Annex", "B", "A"),
    ("Annex", "Z.1.20", "A"),
    ("Table", "34", "0"),
    ("Figure", "A.3", "0"),
  )
  (wording, numbers) = read("{before}{word}{space}{number}{after}")
  expect wording.ends_with("{word}{space}{blank}{after}") and numbers.last() == number
}

test "a word that's joined to another, or whose number goes on or is another document's, is text" {
  reference = each("Annex B", "Annex B.1", "Table 9", "Figure A.9")
  text = each("x{reference}", "9{reference}", reference + each("a", "Z", "-1", ".1x", " of RFC 1"))
  expect read(text) == (text, [])
}

test "a table or a figure is a reference just when what it's of is a reference to an annex" {
  (first, number) = each(("Table 9", "9"), ("Figure\u{a0}A.9", "A.9"))
  owner = each("Annex B", "Annex\u{a0}B.1", "Annex 2", "Annexes", "Annex", "Table 2", "RFC 9110")
    + each("", ".", "x", "-1", " of it", " of RFC 9110", " of Annex C", " of Table 3")
  is_annex =
    split(owner).1.first() is some(it) and it.kind == :annex and it.at <= "Annex\u{a0}".size
  expect read("{first} of {owner}").1 == (if is_annex { [number] } else { [] }) + read(owner).1
}

expect read("Table A.1 of Annex B of Annex C") == ("Table A.1 of Annex B of Annex A", ["C"])

test "a word without its one space and its kind of number is text" {
  text =
    each("annex B", "Annexes B", "AnnexB", "Annex  B", "Annex\nB", "Annex 0", "Annex B1", "Annex")
  expect read(text) == (text, [])
}

expect read(each("Table 9.1", "Table A", "Figure A.1.2", "Table 4-1", "Tables 9", "Fig 1")).1
  .is_empty()

test "a line of a wording is filled with its own references" {
  (wording, references) = split("§11 a\nAnnex B.2 b\n§33")
  expect fill_line(wording, references, 6, it => it) == "Annex B.2 b"
  expect fill(wording, split("§2.1 a\nAnnex C b\n§3").1, 0, wording.size) == "§2.1 a\nAnnex C b\n§3"
}
