// What a model editor's revisions upload, and every line of their lists (rules 2, 4 and 10).
import ./editor { Action, Document, Layout, Move, Seed, Style }
import ./proofreader { is_reworded, proofread }
import ./rebuild { sync }
import ./uploaded { wordings }

// Whether a parent's only clause of some title now reads differently, which is listed as rewording
// even if it came of moves. A parent can be taken for its twin.
fn replaces_a_namesake(before: Document, after: Document) -> Bool {
  before.clauses.any(was => after.clauses.any(now => {
    was.title == now.title
      and is_reworded(was, now)
      and before.is_alone_in_title(was)
      and after.is_alone_in_title(now)
      and before.find(before.parent(was) else -1)?.words
        == after.find(after.parent(now) else -1)?.words
  }))
}

test "moves upload no text, and aren't listed as edits" (
  seeds: List<Seed>,
  moves: List<Move>,
  has_twins: Bool,
  shares_titles: Bool,
  layouts: (List<Layout>, List<Layout>),
  style: Style,
  new_annexes: u8,
) {
  var before = Document { ..Document(seeds, has_twins), style }
  if not shares_titles {
    for edit clause in before.clauses { clause.title = 10 * clause.words + clause.cites.size }
  }

  var after = Document { ..before, style: Style { ..style, annexes: new_annexes } }
  for move in moves { after.move(move) }

  synced = sync(before.text(layouts.0), after.text(layouts.1))
  expect synced.text == after.text(layouts.1)
  expect wordings(synced.uploaded).is_empty()

  _ = proofread(before, after, synced.list)
  if replaces_a_namesake(before, after) { return }

  expect synced.list.edits.all(line => line.starts_with("retargeted "))

  // Twins that trade places can't be told from references that trade targets.
  if not has_twins { expect synced.list.edits.is_empty() }
}

test "one move is listed as one move" (seeds: List<Seed>, move: Move, style: Style) {
  before = Document { ..Document(seeds, has_twins: false), style }
  var after = copy before
  after.move(move)
  count = if after == before { 0 } else { 1 }
  expect sync(before.text(), after.text()).list.has_only_moves(count)
}

test "any revision is rebuilt exactly, and a change of meaning is listed as an edit" (
  seeds: List<Seed>,
  actions: List<Action>,
  has_twins: Bool,
  style: Style,
) {
  var document = Document { ..Document(seeds, has_twins), style }
  for index, action in actions.first_items(6) {
    before = copy document
    document.apply(action, new_id: 100 + index)
    synced = sync(before.text(), document.text())
    expect synced.text == document.text()
    expect Set.of(synced.uploaded).size == synced.uploaded.size
    if document.meaning() != before.meaning() { expect not synced.list.edits.is_empty() }
    _ = proofread(before, document, synced.list)
  }
}

test "a revision of many actions is listed exactly, and uploads only new wordings" (
  seeds: List<Seed>,
  actions: List<Action>,
  has_twins: Bool,
  layouts: (List<Layout>, List<Layout>),
  style: Style,
  new_annexes: u8,
) {
  before = Document { ..Document(seeds, has_twins), style }
  var after = Document { ..before, style: Style { ..style, annexes: new_annexes } }
  for index, action in actions.first_items(6) { after.apply(action, new_id: 100 + index) }

  synced = sync(before.text(layouts.0), after.text(layouts.1))
  expect synced.text == after.text(layouts.1)
  _ = proofread(before, after, synced.list)

  expect Set.of(wordings(synced.uploaded)) == after.wordings().difference(before.wordings())
}

test "without twins, the list says what the editor really did to each clause" (
  seeds: List<Seed>,
  actions: List<Action>,
  style: Style,
) {
  before = Document { ..Document.distinct(seeds), style }
  var after = copy before
  for index, action in actions.first_items(6) { after.apply_distinctly(action, 100 + index) }

  reader = proofread(before, after, sync(before.text(), after.text()).list)
  for clause in after.clauses {
    origin = reader.origins.get(clause.id)

    // A new clause that took over a deleted one's subclauses counts as its rewording.
    titles = after.subtitles(clause)
    is_heir = origin is some(was) and not titles.is_empty() and titles == before.subtitles(was)
    expect origin == before.find(clause.id) or (before.find(clause.id) is none and is_heir)
  }
}
