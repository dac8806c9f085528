// Which old section each new one is: by the clues, by the rule on namesakes, and among twins.
import ./editor { Action, Clause, Document, Move, Seed, Style }
import ./matching { Matching }
import ./proofreader { proofread }
import ./rebuild { sync }

// Returns the old number of each new section, or "new" for one that has none.
fn origins(before: Str, after: Str) -> Text {
  found = Matching(draft.parse(before), draft.parse(after))
  found.pairs.predecessors[1..]
    .map(predecessor => match predecessor {
      some(index) => found.before.numbers[index]
      none => "new"
    })
    .join(" ")
}

test "a section is found by its wording, wherever it went" {
  expect origins("# 1 A\n## 1.1 B §2\n# 2 C\n", "# 1 C\n# 2 D\n# 3 B §1\n## 3.1 A") == "2 new 1.1 1"
}

test "an edited section is found by its title, its body or its subsections" {
  expect origins("# 1 A\nold\n# 2 B\nsame\n", "# 1 Bee\nsame\n# 2 A\nnew\n") == "2 1"
  expect origins("# 1 A\nold\n## 1.1 C\n", "# 1 B\nnew\n## 1.1 C\n") == "1 1.1"
  expect origins("# 1 A\nold\n", "# 1 B\nnew\n") == "new"
}

test "twins go with their parents" {
  before = "# 1 A\n## 1.1 Void\n# 2 B\n## 2.1 Void\n"
  expect origins(before, "# 1 B\n## 1.1 Void\n# 2 A\n## 2.1 Void\n") == "2 2.1 1 1.1"
  expect origins(before, "# 1 A\n# 2 B\n## 2.1 Void\n") == "1 2 2.1"
  expect origins(before, "# 1 A\n## 1.1 Void\nNot now.\n# 2 B\n## 2.1 Void\n") == "1 1.1 2 2.1"
  expect origins(before, "# 1 A\n# 2 B\n## 2.1 Void\n# 3 Void\n") == "1 2 2.1 1.1"
}

test "twins with one parent are told apart by their neighbors, subsections or references" {
  expect origins("# 1 Void\n# 2 A\n# 3 Void\n", "# 1 A\n# 2 Void\n") == "2 3"
  expect origins("# 1 G\n## 1.1 A\n# 2 G\n## 2.1 B\n", "# 1 G\n## 1.1 B\n# 2 G\n## 2.1 A\n")
    == "2 2.1 1 1.1"
  expect origins("# 1 A §3\n# 2 Void\n# 3 Void\n", "# 1 A §2\n# 2 Void\n") == "1 3"
  expect origins("# 1 A\n# 2 B\n# 3 See §1\n# 4 See §2\n", "# 1 A\n# 2 B\n# 3 See §2\n") == "1 2 4"
}

test "a twin that moved isn't taken for the section that has its title in its old place" {
  before = "# 1 A\n## 1.1 G\nx\n# 2 B\n## 2.1 G\nx\n"
  expect origins(before, "# 1 A\n## 1.1 G\ny\n# 2 B\n## 2.1 G\nx\n# 3 G\nx\n") == "1 new 2 2.1 1.1"
}

test "twins that one section refers to are told apart by which reference is whose" {
  before = "§1 §3\n# 1 Void\n# 2 A\n# 3 Void\n"
  expect origins(before, "§3 §2\n# 1 A\n# 2 Void\n# 3 Void\n") == "2 3 1"
}

test "rewording a section doesn't disguise one that refers to it" {
  before = "# 1 G\ny §2\n# 2 G\nx §3\n# 3 G\nx §3\n"
  expect origins(before, "# 1 G\ny §2\n# 2 G\ny §3\n# 3 G\nx §3\n") == "1 2 3"
}

test "twins are told apart by the captions that they cite, or by references to their own" {
  tables = "# 1 A\nTable 1: T\nTable 2: T\n"
  expect origins(tables + "# 2 See Table 1\n# 3 See Table 2\n", tables + "# 2 See Table 2\n")
    == "1 3"

  twin = "# 1 Void\nTable 1: T\n"
  expect origins("Table 2\n{twin}# 2 Void\nTable 2: T\n", "Table 1\n{twin}") == "2"
}

// ## Sections that keep their parents and their titles

test "sections that trade their bodies are themselves, even if their parents are retitled" {
  before =
    "# 1 A\na\n## 1.1 S\nx\n### 1.1.1 Void\n### 1.1.2 Void\n# 2 B\nb\n## 2.1 S\ny\n### 2.1.1 Void\n"
  after =
    "# 1 C\na\n## 1.1 S\ny\n### 1.1.1 Void\n### 1.1.2 Void\n# 2 D\nb\n## 2.1 S\nx\n### 2.1.1 Void\n"
  expect origins(before, after) == "1 1.1 1.1.1 1.1.2 2 2.1 2.1.1"
  expect origins("# 1 S\nx\n## 1.1 S\ny\n", "# 1 S\ny\n## 1.1 S\nx\n") == "1 1.1"
}

test "a title that a sibling shares, or a blank one, doesn't say which section it is" {
  before = "# 1 A\n## 1.1 S\nx\n## 1.2 T\nv\n# 2 B\n## 2.1 S\ny\n## 2.2 T\nw\n"
  after = "# 1 A\n## 1.1 S\ny\n## 1.2 T\nv\n# 2 B\n## 2.1 S\nx\n## 2.2 T\nw\n"
  title = each(" T", "")
  expect origins(before.replace(" S", title), after.replace(" S", title)) == "1 2.1 1.2 2 1.1 2.2"
}

test "a section that moved out leaves its place to one that moved in" {
  before = "# 1 A\n## 1.1 S\nx\n# 2 B\n## 2.1 S\ny\n# 3 C\n"
  after = "# 1 A\n# 2 B\n## 2.1 S\nx\n# 3 C\n"
  expect origins(before, after) == "1 2 2.1 3"
  expect origins(before, after + "## 3.1 S\ny\n") == "1 2 1.1 3 2.1"
}

test "a wording has moved to a parent that had no such title, even if that parent has a twin" {
  before = "# 1 S\na\n# 2 B\n## 2.1 G\n# 3 G\n## 3.1 S\nb\n"
  expect origins(before, "# 1 S\nb\n# 2 G\n# 3 B\n## 3.1 G\n### 3.1.1 S\na\n") == "3.1 3 2 2.1 1"
}

test "the rule holds under a parent that it takes the rule itself to find" {
  before = "# 1 S\n# 2 S\n## 2.1 S\n### 2.1.1 S\n"
  after = "# 1 S\n## 1.1 S\n### 1.1.1 T\nx\n#### 1.1.1.1 S\nx §1\n### 1.1.2 S\n"
  expect origins(before, after) == "1 2 new new 2.1"
}

// ## Stock titles and bodies

fn Document.with_bodies(self, bodies: [u8]) -> Document {
  var document = copy self
  for at, edit clause in document.clauses { clause.words = (bodies.get(at) else break) % 3 }

  document
}

test "if no heading changes, each clause is itself, whatever the bodies now say" (
  seeds: List<Seed>,
  bodies: List<u8>,
  retargets: List<(u8, u8)>,
  style: Style,
) {
  before = Document { ..Document.stock(seeds), style }
  var after = before.with_bodies(bodies)
  for (at, to) in retargets { after.apply(:retarget(at, to), new_id: 0) }

  reader = proofread(before, after, sync(before.text(), after.text()).list)
  for clause in after.clauses { expect reader.origins.get(clause.id)?.id == clause.id }
}

test "whatever else changes, a clause that keeps its parent and a title of its own is itself" (
  seeds: List<Seed>,
  bodies: List<u8>,
  actions: List<Action>,
  style: Style,
) {
  before = Document { ..Document.stock(seeds), style }
  var after = before.with_bodies(bodies)
  for index, action in actions.first_items(6) { after.apply(action, new_id: 100 + index) }

  _ = proofread(before, after, sync(before.text(), after.text()).list)
}

test "a wording that goes to a clause that had no subclauses has moved, whoever else takes it" (
  seeds: List<Seed>,
  at: u8,
  to: u8,
  is_shared: Bool,
) {
  var before = Document.stock(seeds)
  position = Int(at) % before.clauses.size
  before.clauses[position].words = 50
  mover = before.clauses[position]
  leaves = before.clauses.filter(it => before.children(it.id).is_empty())
  leaf = leaves[Int(to) % leaves.size]

  // Another clause takes its place, and its cousins of that title may come to read as it does.
  var after = copy before
  for edit clause in after.clauses {
    if is_shared and clause.title == mover.title { clause.words = mover.words }
  }

  after.clauses[position].words = 51
  end = 1 + (before.clauses.find(leaf) else panic("it's one of them"))
  after.clauses.insert(end, Clause { ..mover, id: 100, depth: leaf.depth + 1 })

  reader = proofread(before, after, sync(before.text(), after.text()).list)
  expect reader.origins.get(100) == mover
}

// ## Clauses that have no text of their own, and all have the same subheadings

data Chapter { is_retitled: Bool, is_amended: Bool, is_removed: Bool, has_new_one_before: Bool }

// Its subsections tell it from the others, unless `id` is none.
fn chapter(number: Int, title: Str, id: Int?, syntax: Str = "") -> Text {
  words = if id is some(it) { "{it}" } else { "None." }
  "# {number} {title}\n## {number}.1 Syntax\n{words}{syntax}\n## {number}.2 Errors\n### {number}.2.1 Codes\n{words}\n"
}

test "a retitled clause that keeps its place is itself" (
  retitled: List<Bool>,
  has_own_words: Bool,
) {
  var before = "", after = "", expected = List<Text>()
  for at, is_retitled in retitled.first_items(8) {
    (number, id) = (at + 1, if has_own_words { some(at) } else { none })
    before.add(chapter(number, "Old {at}", id))
    after.add(chapter(number, if is_retitled { "New {at}" } else { "Old {at}" }, id))
    expected.push("{number} {number}.1 {number}.2 {number}.2.1")
  }

  expect origins(before, after) == expected.join(" ")
}

test "a retitled clause that keeps a subsection is itself, whatever comes and goes around it" (
  chapters: List<Chapter>,
  is_reversed: Bool,
) {
  var before = "", kept = List<(Int, Chapter)>()
  for at, it in chapters.first_items(8) {
    before.add(chapter(at + 1, "Old {at}", at))
    if not it.is_removed { kept.push((at, it)) }
  }

  if is_reversed { kept.reverse() }
  var after = "", number = 0, expected = List<(Int, Int)>()
  for (at, it) in kept {
    if it.has_new_one_before {
      number += 1
      after.add(chapter(number, "Added {at}", 100 + at))
    }

    number += 1
    title = if it.is_retitled { "New {at}" } else { "Old {at}" }
    after.add(chapter(number, title, at, if it.is_amended { " Amended." } else { "" }))
    expected.push((number, at + 1))
  }

  found = origins(before, after).words().list().map(word => copy word)
  for (now, was) in expected {
    expect found[4 * (now - 1)..4 * now].join(" ") == "{was} {was}.1 {was}.2 {was}.2.1"
  }
}

test "beside a new clause, a retitled one is known by its stock subsections, or else isn't guessed" {
  before = chapter(1, "A", none) + chapter(2, "B", none)
  rest = chapter(2, "New A", none) + chapter(3, "B", none)
  expect origins(before, chapter(1, "C", 7) + rest)
    .starts_with("new new new new 1 1.1 1.2 1.2.1 2 ")

  found = origins(before, chapter(1, "C", none) + rest).words().list().map(word => copy word)
  expect found[0] == "new" and found[4] == "new"
}

// ## Which twin is which
// The proofreader takes the list's word for that. These tests don't.

// The fewest moves that turn one row of items into another, besides adding and removing some.
fn fewest_moves(before: [Int], after: [Int]) -> Int {
  var staying = List.filled(before.size + 1, List.filled(after.size + 1, 0))
  for i, was in before {
    for j, now in after {
      staying[i + 1][j + 1] = if was == now {
        staying[i][j] + 1
      } else {
        max(staying[i][j + 1], staying[i + 1][j])
      }
    }
  }

  in_both = Set.of(before).keys().sum(item => {
    min(before.count(was => was == item), after.count(now => now == item))
  })

  in_both - staying[before.size][after.size]
}

fn words(document: Document) -> List<Int> { document.clauses.map(clause => clause.words) }

fn ids(document: Document) -> List<Int> { document.clauses.map(clause => clause.id) }

test "whatever the references say, no more siblings move than their wordings show" (
  seeds: List<Seed>,
  actions: List<Action>,
  style: Style,
) {
  original = Document { ..Document.flat(seeds), style }
  var revised = copy original
  for action in actions.first_items(6) {
    match action {
      :move(move) => revised.move(Move { ..move, depth: 0 })
      :retarget(_, _) | :delete(_) => revised.apply(action, new_id: 0)
      :reword(_, _) | :insert(_, _) => {}
    }
  }

  // Backwards, a deletion is an insertion.
  for (before, after) in [(original, revised), (revised, original)] {
    list = sync(before.text(), after.text()).list
    _ = proofread(before, after, list)
    expect list.moves.size == fewest_moves(words(before), words(after))
  }
}

test "moves among twins aren't listed as edits, unless fewer moves give the same wordings" (
  seeds: List<Seed>,
  moves: List<Move>,
  style: Style,
) {
  before = Document { ..Document.flat(seeds), style }
  var after = copy before
  for move in moves.first_items(3) {
    after.move(Move { ..move, depth: 0 })
    count = fewest_moves(ids(before), ids(after))
    if count == fewest_moves(words(before), words(after)) {
      expect sync(before.text(), after.text()).list.has_only_moves(count)
    }
  }
}

test "one edit among twins is listed where it was made, and nothing moves" (
  seeds: List<Seed>,
  at: u8,
  new_target: u8?,
  style: Style,
) {
  before = Document { ..Document(seeds, has_twins: true), style }
  var after = copy before
  after.apply(
    match new_target {
      some(to) => :retarget(at, to)
      // Same title.
      none => :reword(at, u8(before.clauses[Int(at) % before.clauses.size].words) ^ 1)
    },
    new_id: 0,
  )

  list = sync(before.text(), after.text()).list
  _ = proofread(before, after, list)
  expect list.edits.size == if after == before { 0 } else { 1 }
  expect list.moves.is_empty() and list.renumbering.is_empty()
}
