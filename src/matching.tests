// Returns the old number of each new section, or "new" for one that has none.
fn origins(before: Str, after: Str) -> Text {
  found = Matching(draft.parse(before), draft.parse(after))
  found.pairs.predecessors[1..]
    .map(predecessor => match predecessor {
      some(index) => found.before.numbers[index]
      none => "new"
    })
    .join(" ")
}

test "a section is found by its wording, wherever it went" {
  expect origins("# 1 A\n## 1.1 B §2\n# 2 C\n", "# 1 C\n# 2 D\n# 3 B §1\n## 3.1 A") == "2 new 1.1 1"
}

test "an edited section is found by its title, its body or its subsections" {
  expect origins("# 1 A\nold\n# 2 B\nsame\n", "# 1 Bee\nsame\n# 2 A\nnew\n") == "2 1"
  expect origins("# 1 A\nold\n## 1.1 C\n", "# 1 B\nnew\n## 1.1 C\n") == "1 1.1"
  expect origins("# 1 A\nold\n", "# 1 B\nnew\n") == "new"
}

test "twins go with their parents" {
  before = "# 1 A\n## 1.1 Void\n# 2 B\n## 2.1 Void\n"
  expect origins(before, "# 1 B\n## 1.1 Void\n# 2 A\n## 2.1 Void\n") == "2 2.1 1 1.1"
  expect origins(before, "# 1 A\n# 2 B\n## 2.1 Void\n") == "1 2 2.1"
  expect origins(before, "# 1 A\n## 1.1 Void\nNot now.\n# 2 B\n## 2.1 Void\n") == "1 1.1 2 2.1"
  expect origins(before, "# 1 A\n# 2 B\n## 2.1 Void\n# 3 Void\n") == "1 2 2.1 1.1"
}

test "twins with one parent are told apart by their neighbors, subsections or references" {
  expect origins("# 1 Void\n# 2 A\n# 3 Void\n", "# 1 A\n# 2 Void\n") == "2 3"
  expect origins("# 1 G\n## 1.1 A\n# 2 G\n## 2.1 B\n", "# 1 G\n## 1.1 B\n# 2 G\n## 2.1 A\n")
    == "2 2.1 1 1.1"
  expect origins("# 1 A §3\n# 2 Void\n# 3 Void\n", "# 1 A §2\n# 2 Void\n") == "1 3"
  expect origins("# 1 A\n# 2 B\n# 3 See §1\n# 4 See §2\n", "# 1 A\n# 2 B\n# 3 See §2\n") == "1 2 4"
}

test "a twin that moved isn't taken for the section that has its title in its old place" {
  before = "# 1 A\n## 1.1 G\nx\n# 2 B\n## 2.1 G\nx\n"
  expect origins(before, "# 1 A\n## 1.1 G\ny\n# 2 B\n## 2.1 G\nx\n# 3 G\nx\n") == "1 new 2 2.1 1.1"
}

test "twins that one section refers to are told apart by which reference is whose" {
  before = "§1 §3\n# 1 Void\n# 2 A\n# 3 Void\n"
  expect origins(before, "§3 §2\n# 1 A\n# 2 Void\n# 3 Void\n") == "2 3 1"
}

test "rewording a section doesn't disguise one that refers to it" {
  before = "# 1 G\ny §2\n# 2 G\nx §3\n# 3 G\nx §3\n"
  expect origins(before, "# 1 G\ny §2\n# 2 G\ny §3\n# 3 G\nx §3\n") == "1 2 3"
}

// ## Sections that keep their parents and their titles

test "sections that trade their bodies are themselves, even if their parents are retitled" {
  before =
    "# 1 A\na\n## 1.1 S\nx\n### 1.1.1 Void\n### 1.1.2 Void\n# 2 B\nb\n## 2.1 S\ny\n### 2.1.1 Void\n"
  after =
    "# 1 C\na\n## 1.1 S\ny\n### 1.1.1 Void\n### 1.1.2 Void\n# 2 D\nb\n## 2.1 S\nx\n### 2.1.1 Void\n"
  expect origins(before, after) == "1 1.1 1.1.1 1.1.2 2 2.1 2.1.1"
  expect origins("# 1 S\nx\n## 1.1 S\ny\n", "# 1 S\ny\n## 1.1 S\nx\n") == "1 1.1"
}

test "a title that a sibling shares, or a blank one, doesn't say which section it is" {
  before = "# 1 A\n## 1.1 S\nx\n## 1.2 T\nv\n# 2 B\n## 2.1 S\ny\n## 2.2 T\nw\n"
  after = "# 1 A\n## 1.1 S\ny\n## 1.2 T\nv\n# 2 B\n## 2.1 S\nx\n## 2.2 T\nw\n"
  title = each(" T", "")
  expect origins(before.replace(" S", title), after.replace(" S", title)) == "1 2.1 1.2 2 1.1 2.2"
}

test "a section that moved out leaves its place to one that moved in" {
  before = "# 1 A\n## 1.1 S\nx\n# 2 B\n## 2.1 S\ny\n# 3 C\n"
  after = "# 1 A\n# 2 B\n## 2.1 S\nx\n# 3 C\n"
  expect origins(before, after) == "1 2 2.1 3"
  expect origins(before, after + "## 3.1 S\ny\n") == "1 2 1.1 3 2.1"
}

test "a wording has moved to a parent that had no such title, even if that parent has a twin" {
  before = "# 1 S\na\n# 2 B\n## 2.1 G\n# 3 G\n## 3.1 S\nb\n"
  expect origins(before, "# 1 S\nb\n# 2 G\n# 3 B\n## 3.1 G\n### 3.1.1 S\na\n") == "3.1 3 2 2.1 1"
}

test "the rule holds under a parent that it takes the rule itself to find" {
  before = "# 1 S\n# 2 S\n## 2.1 S\n### 2.1.1 S\n"
  after = "# 1 S\n## 1.1 S\n### 1.1.1 T\nx\n#### 1.1.1.1 S\nx §1\n### 1.1.2 S\n"
  expect origins(before, after) == "1 2 new new 2.1"
}

// ## Clauses that have no text of their own, and all have the same subheadings

data Chapter { is_retitled: Bool, is_amended: Bool, is_removed: Bool, has_new_one_before: Bool }

// Its subsections tell it from the others, unless `id` is none.
fn chapter(number: Int, title: Str, id: Int?, syntax: Str = "") -> Text {
  words = if id is some(it) { "{it}" } else { "None." }
  "# {number} {title}\n## {number}.1 Syntax\n{words}{syntax}\n## {number}.2 Errors\n### {number}.2.1 Codes\n{words}\n"
}

test "a retitled clause that keeps its place is itself" (
  retitled: List<Bool>,
  has_own_words: Bool,
) {
  var before = "", after = "", expected = List<Text>()
  for at, is_retitled in retitled.first_items(8) {
    (number, id) = (at + 1, if has_own_words { some(at) } else { none })
    before.add(chapter(number, "Old {at}", id))
    after.add(chapter(number, if is_retitled { "New {at}" } else { "Old {at}" }, id))
    expected.push("{number} {number}.1 {number}.2 {number}.2.1")
  }

  expect origins(before, after) == expected.join(" ")
}

test "a retitled clause that keeps a subsection is itself, whatever comes and goes around it" (
  chapters: List<Chapter>,
  is_reversed: Bool,
) {
  var before = "", kept = List<(Int, Chapter)>()
  for at, it in chapters.first_items(8) {
    before.add(chapter(at + 1, "Old {at}", at))
    if not it.is_removed { kept.push((at, it)) }
  }

  if is_reversed { kept.reverse() }
  var after = "", number = 0, expected = List<(Int, Int)>()
  for (at, it) in kept {
    if it.has_new_one_before {
      number += 1
      after.add(chapter(number, "Added {at}", 100 + at))
    }

    number += 1
    title = if it.is_retitled { "New {at}" } else { "Old {at}" }
    after.add(chapter(number, title, at, if it.is_amended { " Amended." } else { "" }))
    expected.push((number, at + 1))
  }

  found = origins(before, after).words().list().map(word => copy word)
  for (now, was) in expected {
    expect found[4 * (now - 1)..4 * now].join(" ") == "{was} {was}.1 {was}.2 {was}.2.1"
  }
}

test "beside a new clause, a retitled one is known by its stock subsections, or else isn't guessed" {
  before = chapter(1, "A", none) + chapter(2, "B", none)
  rest = chapter(2, "New A", none) + chapter(3, "B", none)
  expect origins(before, chapter(1, "C", 7) + rest)
    .starts_with("new new new new 1 1.1 1.2 1.2.1 2 ")

  found = origins(before, chapter(1, "C", none) + rest).words().list().map(word => copy word)
  expect found[0] == "new" and found[4] == "new"
}

// ## Captions

// Returns the old number of each new caption, or "new" for one that has none.
fn caption_origins(before: Str, after: Str) -> Text {
  found = Matching(draft.parse(before), draft.parse(after))
  found.caption_pairs.predecessors
    .map(predecessor => match predecessor {
      some(index) => found.before.captions.all[index].label.number
      none => "new"
    })
    .join(" ")
}

test "captions pair in order in a section that kept its wording" {
  before = "# 1 A\nTable 1: T\n# 2 B\nTable 2: T\nFigure 1: T\nTable 3: T"
  expect caption_origins(before, "# 1 B\nTable 1: T\nFigure 1: T\nTable 2: T\n# 2 A\nTable 3: T")
    == "2 1 3 1"
}

test "the rest pair by a title that they alone share, even if a paired caption has it too" {
  before = "# 1 A\nTable 1: T\n# 2 B\nTable 2: T\nTable 3: U"
  expect caption_origins(before, "# 1 A\nTable 1: T\n# 2 B\nTable 2 — U \r\nTable 3:T") == "1 3 2"
  expect caption_origins(before, "# 1 A\nTable 1: T\n# 2 B\nTable 2: T\nTable 3: T\nTable 4: U")
    == "1 new new 3"
  expect caption_origins(before, "# 1 A\nTable 1: T\n# 2 B\nFigure 1: T\nFigure 2: U")
    == "1 new new"
}

test "then a caption pairs with the only one of its kind that's left in its section" {
  before = "# 1 A\nTable 1: T\nTable 2: U\nFigure 1: V\n# 2 B\nTable 3: W"
  expect caption_origins(before, "# 1 B\n# 2 A\nFigure 1: X\nTable 1: Y\nTable 2: T") == "1 2 1"
  expect caption_origins(before, "# 1 A\nTable 1: X\n# 2 B\nTable 2: Y\nTable 3: Z")
    == "new new new"
}

test "a reference in a title doesn't disguise it, whether it's renumbered or left behind" {
  before = "# 1 A\nTable 1: For §2\nTable 2: For §3\n# 2 B\n# 3 C"
  expect caption_origins(before, "# 1 A\nx\nTable 1: For §4\nTable 2: For §3\n# 2 N\n# 3 B\n# 4 C")
    == "2 1"
  expect caption_origins(
    before,
    "# 1 A\nx\nTable 1: For §3\nTable 2: For §2\n# 2 N\n# 3 O\n# 4 B\n# 5 C",
  ) == "2 1"
}

test "twins are told apart by the captions that they cite, or by references to their own" {
  tables = "# 1 A\nTable 1: T\nTable 2: T\n"
  expect origins(tables + "# 2 See Table 1\n# 3 See Table 2\n", tables + "# 2 See Table 2\n")
    == "1 3"

  twin = "# 1 Void\nTable 1: T\n"
  expect origins("Table 2\n{twin}# 2 Void\nTable 2: T\n", "Table 1\n{twin}") == "2"
}

// ## Captions that cite captions

test "captions that cite each other or themselves are found when they're renumbered" {
  before =
    "# 1 A\nFigure 1: Plot of Table 1\nTable 1: Sizes, as in Figure 1\nTable 2: Key to Table 2"
  after = "# 1 A\nFigure 1: Plot of Table 1\nTable 1: Weights, as in Figure 1\n"
    + "Figure 2: Plot of Table 2\nTable 2: Sizes, as in Figure 2\nTable 3: Key to Table 3"
  expect caption_origins(before, after) == "new new 1 1 2"
}

test "a title that was left behind is found as it was written, and then those that cite it" {
  before = "# 1 A\nTable 1: Sizes\nTable 2: Notes to Table 1\nTable 3: Key to Table 2"
  after = "# 1 A\nTable 1: New\nTable 2: Sizes\nTable 3: Notes to Table 1\nTable 4: Key to Table 3"
  expect caption_origins(before, after) == "new 1 2 3"
}

test "a title that cites what was removed isn't taken for one that now cites its number" {
  before = "# 1 A\nTable 1: For §2\nTable 2: For §3\n# 2 B\n# 3 C"
  expect caption_origins(before, "# 1 A\nTable 1: For §2\n# 2 C") == "2"
}

test "the notes to a table that was removed aren't those to a new one elsewhere" {
  before =
    "# 1 A\nTable 1: Sizes\nTable 2: Notes to Table 1\nTable 3: Key to Table 2\n# 2 B\nTable 4: X"
  after =
    "# 1 A\n# 2 B\nTable 1: X\nTable 2: Weights\nTable 3: Notes to Table 2\nTable 4: Key to Table 3"
  expect caption_origins(before, after) == "4 new new new"
}

// A caption in clause 2, 3 or 4. `about` picks an earlier one for its title to cite.
data Exhibit { is_figure: Bool, about: u8?, fate: Fate, clauses: (u8, u8), order: (u8, u8) }

type Fate = kept | added | removed

// A caption's kind and number, by its id.
type Names = Map<Int, Text>

// Writes one revision. The first caption is alone in clause 1, and `first_title` is its title.
fn with_exhibits(exhibits: [Exhibit], first_title: Str, is_new: Bool) -> (Text, Names) {
  // One that cites a missing caption is missing too, and so is one that would be another's twin.
  var subjects = Map<Int, Int?>(), titles = Set<(Bool, Int)>()
  subjects[0] = none
  for id in 1..exhibits.size {
    exhibit = exhibits[id]
    subject = exhibit.about.map(it => Int(it) % id)
    if subject is some(it) and not (titles.add((exhibit.is_figure, it)) and subjects.has(it)) {
      continue
    }

    if exhibit.fate != (if is_new { :removed } else { :added }) { subjects[id] = subject }
  }

  places = subjects.keys()
    .map(id => {
      (clauses, order) = (exhibits[id].clauses, exhibits[id].order)
      (clause, rank) = if is_new { (clauses.1, order.1) } else { (clauses.0, order.0) }
      (if id == 0 { 1 } else { 2 + Int(clause) % 3 }, rank, id)
    })
    .sorted()

  var names = Names(), counts = Map<Bool, Int>()
  for (_, _, id) in places {
    is_figure = exhibits[id].is_figure
    counts.increment(is_figure)
    names[id] = "{if is_figure { "Figure" } else { "Table" }} {counts[is_figure]}"
  }

  var text = ""
  for clause in 1..=4 {
    text.add("# {clause} Clause {clause}\n{if is_new { "New" } else { "Old" }} words.\n")
    for (_, _, id) in places.filter(place => place.0 == clause) {
      title = if subjects[id] is some(it) { "Notes to {names[it]}" } else { "Data {id}" }
      text.add("{names[id]}: {if id == 0 { first_title } else { title }}\n")
    }
  }

  (text, names)
}

test "a caption is itself if its title cites the one that it did, however they're renumbered" (
  first: Exhibit,
  others: List<Exhibit>,
  is_retitled: Bool,
) {
  exhibits = [first] + others.first_items(12)
  (before, old_names) = with_exhibits(exhibits, "Sizes", is_new: false)
  (after, new_names) = with_exhibits(exhibits, if is_retitled { "Extents" } else { "Sizes" }, true)
  found = Matching(draft.parse(before), draft.parse(after))
  for id, name in old_names {
    now = new_names.get(id) else continue
    target = references.split(name).1[0]
    expect found.successor(target) is not none and found.follow(target).name() == now
  }
}
