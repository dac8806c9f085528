import codec
import ./editor { Action, Clause, Document, Layout, Move, Seed, Style }
import ./listing { Listing }
import ./proofreader { Proofreader, is_reworded }
import ./uploaded { wordings }

pub data Synced { text: Text, list: Listing, uploaded: List<Text> }

// Plays a sender that has these pieces.
fn send_pieces(before: Str, sent: Pieces, roots: Roots) -> Synced {
  var rebuild = Rebuild(before, roots), uploaded = List<Text>()
  loop {
    match rebuild.next_step() {
      :needs(hashes) => for hash in hashes {
        uploaded.push(sent.by_hash[hash])
        rebuild.receive(sent.by_hash[hash])
      }
      :outlined(outline) => rebuild.accept(outline)
      :rebuilt(done) => return Synced {
        text: done.text.value,
        list: Listing.read(done.changes.value),
        uploaded,
      }
    }
  }
}

pub fn sync(before: Str, after: Str) -> Synced {
  var sent = Pieces()
  roots = fingerprints.add_draft(edit sent, draft.parse(after))
  send_pieces(before, sent, roots)
}

test "a first revision is rebuilt from nothing" {
  text = each("", "No headings, §1", "Draft\r\n# 1 A §2.1\r\n\r\n# 2 B\n## 2.1 B\n## 2.2 B")
  expect sync("", text).text == text
}

// Forty chapters, each of which refers to the one before it. The first is at position `first`.
fn chapters(first: Size) -> Text {
  var text = ""
  for position in 0..40 {
    chapter = (position + 40 - first) % 40
    text.add("# {position + 1} Chapter {chapter}\nSee §{(position + 39) % 40 + 1}.1.\n\n")
    text.add("## {position + 1}.1 General\nVoid.\n\n")
  }

  text
}

test "a move that changes every number and reference takes one piece" {
  synced = sync(chapters(0), chapters(1))
  expect synced.text == chapters(1) and synced.uploaded.size == 1
  expect synced.list.edits.is_empty() and synced.list.moves == ["moved 40 -> 1 Chapter 39"]
}

test "an edit takes its wording, and the nodes above it" {
  after = chapters(0).replace(" 7.1 General\nVoid.", " 7.1 General\nIn use.")
  synced = sync(chapters(0), after)
  expect synced.text == after
  expect wordings(synced.uploaded) == [" General\nIn use."]
  expect synced.uploaded.size == 4
}

test "a reference that goes to a twin takes only links" {
  after = chapters(0).replace("§7.1", "§8.1")
  synced = sync(chapters(0), after)
  expect synced.text == after
  expect synced.uploaded.size == 1  // Just the root, as chapter 9 had the same links already.
  expect synced.list.edits == ["retargeted in 8: §7.1 -> §8.1"]
}

test "an awkward section that moves to the end, or from it, isn't uploaded again" {
  // Each §# is a reference that the move renumbers.
  body = each("", ".", ". §#.", "\r\n§#\r\n\r\n §§#..#x", " A\n# Annex §#\n#1\n ", "\t§ §.#")
  (gap, last_gap) = each(("\n", ""), ("\r\n\r\n", "\r"))
  at_front = "\u{feff}# 1{body.replace("§#", "§2.1")}{gap}# 2 B\n## 2.1 C{last_gap}"
  at_end = "\u{feff}# 1 B\n## 1.1 C{gap}### 1.1.1{body.replace("§#", "§1.1")}{last_gap}"
  (before, after) = each((at_front, at_end), (at_end, at_front))

  synced = sync(before, after)
  expect synced.text == after and synced.list.has_only_moves(1)
  expect wordings(synced.uploaded).is_empty()
}

test "the last clause's becoming the first annex is only renumbering, and takes one piece" {
  synced = sync(
    "# 1 S\n§2.1 §A\n# 2 T\n## 2.1 U\n# Annex A V\n",
    "# 1 S\n§A.1 §B\n# Annex A T\n## A.1 U\n# Annex B V\n",
  )
  expect synced.uploaded.size == 1 and synced.list.has_only_moves(0)
}

// ## Drafts that were stored under earlier rules

test "a stored draft's captions keep the numbers that they show, and a repeated one names neither" {
  stored = "Table 5, Table 1\n# Annex A X\nTable 5: T\nTable 1: U\nTable 1: V\n"
  synced =
    sync(stored, "Table A.1, Table A.3\n# Annex A X\nTable A.1: T\nTable A.2: U\nTable A.3: V\n")
  expect wordings(synced.uploaded).is_empty()
  expect synced.list == Listing {
    edits: ["retargeted in front matter: Table 1 -> Table A.3"],
    renumbering: [
      "references in front matter: Table 5 -> Table A.1",
      "renumbered Table 5 -> Table A.1 T",
      "renumbered Table 1 -> Table A.2 U",
      "renumbered Table 1 -> Table A.3 V",
    ],
  }
}

test "a stored draft whose annexes would now be refused is compared with them as text" {
  stored = "§2\n# 1 S\n# Annex B X\nx\n# 2 T\n"
  synced = sync(stored, "§2\n# 1 S\n# 2 T\n# Annex A X\nx\n")
  expect synced.list == Listing { edits: ["reworded 1 S", "added A X"] }
  expect wordings(synced.uploaded).is_empty()
}

test "a stored draft that would now be refused is compared as it was numbered" {
  stored = "§3\n# 1 A\n~~~\n# 2 retries\n~~~\n# 3 B\n# 4 C\n"
  left_behind = "§3\n# 1 A\n~~~\n# 2 retries\n~~~\n# 2 B\n# 3 C\n"
  list = sync(stored, left_behind).list
  expect list.moves.is_empty()
    and list.edits == [
      "retargeted in front matter: §3 -> §3 (now another section)",
      "reworded 1 A",
      "removed 2 retries",
    ]
  expect sync(stored, left_behind.replace("§3", "§2")).list.edits.size == 2
}

test "closing a stored draft's open block uploads no other section" {
  synced = sync("# 1 A\n```\n# 2 B\n", "# 1 B\n# 2 A\n```\n```\n")
  expect wordings(synced.uploaded) == [" A\n```\n```"]
}

test "a stored draft with more references in words than are now allowed can be revised" {
  expect sync("Table 1 ".repeat(draft.max_references + 1), "Table 1").text == "Table 1"
}

type Line = clause | subclause | backticks | tildes | annex | lettered(u8) | caption

test "whatever was stored can be revised" (lines: List<Line>) {
  var stored = "# 1 A\n", clause = 1, subclause = 0
  for line in lines {
    match line {
      :clause => {
        clause += 1
        subclause = 0
        stored.add("# {clause} A\n")
      }
      :subclause => {
        subclause += 1
        stored.add("## {clause}.{subclause} B\n")
      }
      :backticks => stored.add("```\n")
      :tildes => stored.add("~~~\n")
      :caption => stored.add("Table 1: See Table 2\n")
      :annex => stored.add("# Annex A\n")
      :lettered(depth) => stored.add("{"#".repeat(depth % 20)} A.1\n")
    }
  }

  expect sync(stored, "# 1 New\n").text == "# 1 New\n"
}

// ## Against a model of an editor

// Whether a parent's only clause of some title now reads differently, which is listed as rewording
// even if it came of moves. A parent can be taken for its twin.
fn replaces_a_namesake(before: Document, after: Document) -> Bool {
  before.clauses.any(was => after.clauses.any(now => {
    was.title == now.title
      and is_reworded(was, now)
      and before.is_alone_in_title(was)
      and after.is_alone_in_title(now)
      and before.find(before.parent(was) else -1)?.words
        == after.find(after.parent(now) else -1)?.words
  }))
}

test "moves upload no text, and aren't listed as edits" (
  seeds: List<Seed>,
  moves: List<Move>,
  has_twins: Bool,
  shares_titles: Bool,
  layouts: (List<Layout>, List<Layout>),
  style: Style,
  new_annexes: u8,
) {
  var before = Document { ..Document(seeds, has_twins), style }
  if not shares_titles {
    for edit clause in before.clauses { clause.title = 10 * clause.words + clause.cites.size }
  }

  var after = Document { ..before, style: Style { ..style, annexes: new_annexes } }
  for move in moves { after.move(move) }

  synced = sync(before.text(layouts.0), after.text(layouts.1))
  expect synced.text == after.text(layouts.1)
  expect wordings(synced.uploaded).is_empty()

  _ = proofread(before, after, synced.list)
  if replaces_a_namesake(before, after) { return }

  expect synced.list.edits.all(line => line.starts_with("retargeted "))

  // Twins that trade places can't be told from references that trade targets.
  if not has_twins { expect synced.list.edits.is_empty() }
}

test "one move is listed as one move" (seeds: List<Seed>, move: Move, style: Style) {
  before = Document { ..Document(seeds, has_twins: false), style }
  var after = copy before
  after.move(move)
  count = if after == before { 0 } else { 1 }
  expect sync(before.text(), after.text()).list.has_only_moves(count)
}

test "any revision is rebuilt exactly, and a change of meaning is listed as an edit" (
  seeds: List<Seed>,
  actions: List<Action>,
  has_twins: Bool,
  style: Style,
) {
  var document = Document { ..Document(seeds, has_twins), style }
  for index, action in actions.first_items(6) {
    before = copy document
    document.apply(action, new_id: 100 + index)
    synced = sync(before.text(), document.text())
    expect synced.text == document.text()
    expect Set.of(synced.uploaded).size == synced.uploaded.size
    if document.meaning() != before.meaning() { expect not synced.list.edits.is_empty() }
    _ = proofread(before, document, synced.list)
  }
}

fn proofread(before: Document, after: Document, list: Listing) -> Proofreader {
  reader = Proofreader(before, after, list.text())
  expect list.text() == reader.corrected_list()
  expect reader.is_one_to_one() and reader.has_fewest_moves()
  expect reader.respects_namesakes()
  reader
}

test "a revision of many actions is listed exactly, and uploads only new wordings" (
  seeds: List<Seed>,
  actions: List<Action>,
  has_twins: Bool,
  layouts: (List<Layout>, List<Layout>),
  style: Style,
  new_annexes: u8,
) {
  before = Document { ..Document(seeds, has_twins), style }
  var after = Document { ..before, style: Style { ..style, annexes: new_annexes } }
  for index, action in actions.first_items(6) { after.apply(action, new_id: 100 + index) }

  synced = sync(before.text(layouts.0), after.text(layouts.1))
  expect synced.text == after.text(layouts.1)
  _ = proofread(before, after, synced.list)

  expect Set.of(wordings(synced.uploaded)) == after.wordings().difference(before.wordings())
}

test "without twins, the list says what the editor really did to each clause" (
  seeds: List<Seed>,
  actions: List<Action>,
  style: Style,
) {
  before = Document { ..Document.distinct(seeds), style }
  var after = copy before
  for index, action in actions.first_items(6) { after.apply_distinctly(action, 100 + index) }

  reader = proofread(before, after, sync(before.text(), after.text()).list)
  for clause in after.clauses {
    origin = reader.origins.get(clause.id)

    // A new clause that took over a deleted one's subclauses counts as its rewording.
    titles = after.subtitles(clause)
    is_heir = origin is some(was) and not titles.is_empty() and titles == before.subtitles(was)
    expect origin == before.find(clause.id) or (before.find(clause.id) is none and is_heir)
  }
}

// ## Stock titles and bodies

fn Document.with_bodies(self, bodies: [u8]) -> Document {
  var document = copy self
  for at, edit clause in document.clauses { clause.words = (bodies.get(at) else break) % 3 }

  document
}

test "if no heading changes, each clause is itself, whatever the bodies now say" (
  seeds: List<Seed>,
  bodies: List<u8>,
  retargets: List<(u8, u8)>,
  style: Style,
) {
  before = Document { ..Document.stock(seeds), style }
  var after = before.with_bodies(bodies)
  for (at, to) in retargets { after.apply(:retarget(at, to), new_id: 0) }

  reader = proofread(before, after, sync(before.text(), after.text()).list)
  for clause in after.clauses { expect reader.origins.get(clause.id)?.id == clause.id }
}

test "whatever else changes, a clause that keeps its parent and a title of its own is itself" (
  seeds: List<Seed>,
  bodies: List<u8>,
  actions: List<Action>,
  style: Style,
) {
  before = Document { ..Document.stock(seeds), style }
  var after = before.with_bodies(bodies)
  for index, action in actions.first_items(6) { after.apply(action, new_id: 100 + index) }

  _ = proofread(before, after, sync(before.text(), after.text()).list)
}

test "a wording that goes to a clause that had no subclauses has moved, whoever else takes it" (
  seeds: List<Seed>,
  at: u8,
  to: u8,
  is_shared: Bool,
) {
  var before = Document.stock(seeds)
  position = Int(at) % before.clauses.size
  before.clauses[position].words = 50
  mover = before.clauses[position]
  leaves = before.clauses.filter(it => before.children(it.id).is_empty())
  leaf = leaves[Int(to) % leaves.size]

  // Another clause takes its place, and its cousins of that title may come to read as it does.
  var after = copy before
  for edit clause in after.clauses {
    if is_shared and clause.title == mover.title { clause.words = mover.words }
  }

  after.clauses[position].words = 51
  end = 1 + (before.clauses.find(leaf) else panic("it's one of them"))
  after.clauses.insert(end, Clause { ..mover, id: 100, depth: leaf.depth + 1 })

  reader = proofread(before, after, sync(before.text(), after.text()).list)
  expect reader.origins.get(100) == mover
}

// ## Which twin is which
// The proofreader takes the list's word for that. These tests don't.

// The fewest moves that turn one row of items into another, besides adding and removing some.
fn fewest_moves(before: [Int], after: [Int]) -> Int {
  var staying = List.filled(before.size + 1, List.filled(after.size + 1, 0))
  for i, was in before {
    for j, now in after {
      staying[i + 1][j + 1] = if was == now {
        staying[i][j] + 1
      } else {
        max(staying[i][j + 1], staying[i + 1][j])
      }
    }
  }

  in_both = Set.of(before).keys().sum(item => {
    min(before.count(was => was == item), after.count(now => now == item))
  })

  in_both - staying[before.size][after.size]
}

fn words(document: Document) -> List<Int> { document.clauses.map(clause => clause.words) }

fn ids(document: Document) -> List<Int> { document.clauses.map(clause => clause.id) }

test "whatever the references say, no more siblings move than their wordings show" (
  seeds: List<Seed>,
  actions: List<Action>,
  style: Style,
) {
  original = Document { ..Document.flat(seeds), style }
  var revised = copy original
  for action in actions.first_items(6) {
    match action {
      :move(move) => revised.move(Move { ..move, depth: 0 })
      :retarget(_, _) | :delete(_) => revised.apply(action, new_id: 0)
      :reword(_, _) | :insert(_, _) => {}
    }
  }

  // Backwards, a deletion is an insertion.
  for (before, after) in [(original, revised), (revised, original)] {
    list = sync(before.text(), after.text()).list
    _ = proofread(before, after, list)
    expect list.moves.size == fewest_moves(words(before), words(after))
  }
}

test "moves among twins aren't listed as edits, unless fewer moves give the same wordings" (
  seeds: List<Seed>,
  moves: List<Move>,
  style: Style,
) {
  before = Document { ..Document.flat(seeds), style }
  var after = copy before
  for move in moves.first_items(3) {
    after.move(Move { ..move, depth: 0 })
    count = fewest_moves(ids(before), ids(after))
    if count == fewest_moves(words(before), words(after)) {
      expect sync(before.text(), after.text()).list.has_only_moves(count)
    }
  }
}

test "one edit among twins is listed where it was made, and nothing moves" (
  seeds: List<Seed>,
  at: u8,
  new_target: u8?,
  style: Style,
) {
  before = Document { ..Document(seeds, has_twins: true), style }
  var after = copy before
  after.apply(
    match new_target {
      some(to) => :retarget(at, to)
      // Same title.
      none => :reword(at, u8(before.clauses[Int(at) % before.clauses.size].words) ^ 1)
    },
    new_id: 0,
  )

  list = sync(before.text(), after.text()).list
  _ = proofread(before, after, list)
  expect list.edits.size == if after == before { 0 } else { 1 }
  expect list.moves.is_empty() and list.renumbering.is_empty()
}

// ## Senders that break the format

fn add_node(edit sent: Pieces, payload: Str, children: [Hash] = []) -> Hash {
  sent.add("{payload}\n" + children.map(child => "{codec.hex(child)}\n").join(""))
}

test "a few pieces that describe a huge tree are refused" {
  (width, depth) = each((1000, 3), (1, draft.max_depth + 1))
  var sent = Pieces()
  payload = codec.hex(sent.add(" A"))
  var outline = add_node(edit sent, payload)
  for _ in 0..depth {
    outline = add_node(edit sent, payload, List.filled(width, outline))
  }

  expect send_pieces("", sent, Roots { outline, links: outline }) fails draft.Invalid.too_large
}

test "a long wording that's named many times is refused" {
  var sent = Pieces()
  payload =
    codec.hex(sent.add(each("x".repeat(100_000), "§0".repeat(2000), "Table 0 ".repeat(2000))))
  leaf = add_node(edit sent, payload)
  outline = add_node(edit sent, payload, List.filled(1000, leaf))
  expect send_pieces("", sent, Roots { outline, links: outline }) fails draft.Invalid.too_large
}

test "links that don't fit the outline are refused" {
  var sent = Pieces()
  outline = fingerprints.add_draft(edit sent, draft.parse("See §1")).outline
  leaf = codec.hex(add_node(edit sent, "n"))
  links = sent.add(each("", "n 1", "n\n", "n 1 2\n", "n 1\nxyz\n", "n 1\n{leaf}\n"))
  expect send_pieces("", sent, Roots { outline, links }) fails Malformed {}
}

test "an outline's root has to give a count of clauses, if it gives anything" {
  var sent = Pieces()
  payload = codec.hex(sent.add("")) + each(" ", " x", " -1", " 1 1", " {"9".repeat(30)}")
  roots = Roots { outline: add_node(edit sent, payload), links: add_node(edit sent, "") }
  expect send_pieces("", sent, roots) fails Malformed {}
}

test "a heading that's hidden in a wording still has to be numbered right" {
  var sent = Pieces()
  payload = codec.hex(sent.add("# 2 Hidden"))
  roots = Roots { outline: add_node(edit sent, payload), links: add_node(edit sent, "n") }
  expect send_pieces("", sent, roots) fails draft.Invalid.misnumbered(1, "1")
}
