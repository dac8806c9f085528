// Which old caption each new one is. The sections have their tests in section_matching.tests.

// Returns the old number of each new caption, or "new" for one that has none.
fn caption_origins(before: Str, after: Str) -> Text {
  found = Matching(draft.parse(before), draft.parse(after))
  found.caption_pairs.predecessors
    .map(predecessor => match predecessor {
      some(index) => found.before.captions.all[index].label.number
      none => "new"
    })
    .join(" ")
}

test "captions pair in order in a section that kept its wording" {
  before = "# 1 A\nTable 1: T\n# 2 B\nTable 2: T\nFigure 1: T\nTable 3: T"
  expect caption_origins(before, "# 1 B\nTable 1: T\nFigure 1: T\nTable 2: T\n# 2 A\nTable 3: T")
    == "2 1 3 1"
}

test "the rest pair by a title that they alone share, even if a paired caption has it too" {
  before = "# 1 A\nTable 1: T\n# 2 B\nTable 2: T\nTable 3: U"
  expect caption_origins(before, "# 1 A\nTable 1: T\n# 2 B\nTable 2 — U \r\nTable 3:T") == "1 3 2"
  expect caption_origins(before, "# 1 A\nTable 1: T\n# 2 B\nTable 2: T\nTable 3: T\nTable 4: U")
    == "1 new new 3"
  expect caption_origins(before, "# 1 A\nTable 1: T\n# 2 B\nFigure 1: T\nFigure 2: U")
    == "1 new new"
}

test "then a caption pairs with the only one of its kind that's left in its section" {
  before = "# 1 A\nTable 1: T\nTable 2: U\nFigure 1: V\n# 2 B\nTable 3: W"
  expect caption_origins(before, "# 1 B\n# 2 A\nFigure 1: X\nTable 1: Y\nTable 2: T") == "1 2 1"
  expect caption_origins(before, "# 1 A\nTable 1: X\n# 2 B\nTable 2: Y\nTable 3: Z")
    == "new new new"
}

test "a reference in a title doesn't disguise it, whether it's renumbered or left behind" {
  before = "# 1 A\nTable 1: For §2\nTable 2: For §3\n# 2 B\n# 3 C"
  expect caption_origins(before, "# 1 A\nx\nTable 1: For §4\nTable 2: For §3\n# 2 N\n# 3 B\n# 4 C")
    == "2 1"
  expect caption_origins(
    before,
    "# 1 A\nx\nTable 1: For §3\nTable 2: For §2\n# 2 N\n# 3 O\n# 4 B\n# 5 C",
  ) == "2 1"
}

// ## Captions that cite captions

test "captions that cite each other or themselves are found when they're renumbered" {
  before =
    "# 1 A\nFigure 1: Plot of Table 1\nTable 1: Sizes, as in Figure 1\nTable 2: Key to Table 2"
  after = "# 1 A\nFigure 1: Plot of Table 1\nTable 1: Weights, as in Figure 1\n"
    + "Figure 2: Plot of Table 2\nTable 2: Sizes, as in Figure 2\nTable 3: Key to Table 3"
  expect caption_origins(before, after) == "new new 1 1 2"
}

test "a title that was left behind is found as it was written, and then those that cite it" {
  before = "# 1 A\nTable 1: Sizes\nTable 2: Notes to Table 1\nTable 3: Key to Table 2"
  after = "# 1 A\nTable 1: New\nTable 2: Sizes\nTable 3: Notes to Table 1\nTable 4: Key to Table 3"
  expect caption_origins(before, after) == "new 1 2 3"
}

test "a title that cites what was removed isn't taken for one that now cites its number" {
  before = "# 1 A\nTable 1: For §2\nTable 2: For §3\n# 2 B\n# 3 C"
  expect caption_origins(before, "# 1 A\nTable 1: For §2\n# 2 C") == "2"
}

test "the notes to a table that was removed aren't those to a new one elsewhere" {
  before =
    "# 1 A\nTable 1: Sizes\nTable 2: Notes to Table 1\nTable 3: Key to Table 2\n# 2 B\nTable 4: X"
  after =
    "# 1 A\n# 2 B\nTable 1: X\nTable 2: Weights\nTable 3: Notes to Table 2\nTable 4: Key to Table 3"
  expect caption_origins(before, after) == "4 new new new"
}

// A caption in clause 2, 3 or 4. `about` picks an earlier one for its title to cite.
data Exhibit { is_figure: Bool, about: u8?, fate: Fate, clauses: (u8, u8), order: (u8, u8) }

type Fate = kept | added | removed

// A caption's kind and number, by its id.
type Names = Map<Int, Text>

// Writes one revision. The first caption is alone in clause 1, and `first_title` is its title.
fn with_exhibits(exhibits: [Exhibit], first_title: Str, is_new: Bool) -> (Text, Names) {
  // One that cites a missing caption is missing too, and so is one that would be another's twin.
  var subjects = Map<Int, Int?>(), titles = Set<(Bool, Int)>()
  subjects[0] = none
  for id in 1..exhibits.size {
    exhibit = exhibits[id]
    subject = exhibit.about.map(it => Int(it) % id)
    if subject is some(it) and not (titles.add((exhibit.is_figure, it)) and subjects.has(it)) {
      continue
    }

    if exhibit.fate != (if is_new { :removed } else { :added }) { subjects[id] = subject }
  }

  places = subjects.keys()
    .map(id => {
      (clauses, order) = (exhibits[id].clauses, exhibits[id].order)
      (clause, rank) = if is_new { (clauses.1, order.1) } else { (clauses.0, order.0) }
      (if id == 0 { 1 } else { 2 + Int(clause) % 3 }, rank, id)
    })
    .sorted()

  var names = Names(), counts = Map<Bool, Int>()
  for (_, _, id) in places {
    is_figure = exhibits[id].is_figure
    counts.increment(is_figure)
    names[id] = "{if is_figure { "Figure" } else { "Table" }} {counts[is_figure]}"
  }

  var text = ""
  for clause in 1..=4 {
    text.add("# {clause} Clause {clause}\n{if is_new { "New" } else { "Old" }} words.\n")
    for (_, _, id) in places.filter(place => place.0 == clause) {
      title = if subjects[id] is some(it) { "Notes to {names[it]}" } else { "Data {id}" }
      text.add("{names[id]}: {if id == 0 { first_title } else { title }}\n")
    }
  }

  (text, names)
}

test "a caption is itself if its title cites the one that it did, however they're renumbered" (
  first: Exhibit,
  others: List<Exhibit>,
  is_retitled: Bool,
) {
  exhibits = [first] + others.first_items(12)
  (before, old_names) = with_exhibits(exhibits, "Sizes", is_new: false)
  (after, new_names) = with_exhibits(exhibits, if is_retitled { "Extents" } else { "Sizes" }, true)
  found = Matching(draft.parse(before), draft.parse(after))
  for id, name in old_names {
    now = new_names.get(id) else continue
    target = references.split(name).1[0]
    expect found.successor(target) is not none and found.follow(target).name() == now
  }
}
