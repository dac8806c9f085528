// A plain model of a word processor, which knows each clause by an id. It shares no code with the
// server, and says what really happened between two revisions.

// `title` and `words` pick a wording, and `cites` has the ids of the clauses that it refers to.
pub data Clause { id: Int, depth: Int, title: Int, words: Int, cites: List<Int> }

pub data Document {
  clauses: List<Clause>,
  style: Style = Style { annexes: 0, has_captions: false },
}

// Up to three of the last top-level clauses are annexes. With captions, each clause has a table,
// some have a figure too, and some cite their targets' tables.
pub data Style { annexes: u8, has_captions: Bool }

pub data Seed { depth: u8, words: u8, cites: (u8?, u8?) }
pub data Move { from: u8, to: u8, depth: u8 }

// How the clause at one position is set out. It stays there when the clause moves.
pub data Layout { has_dot: Bool, gap: u8 }

const gaps: [Str] = ["\n\n", "\n", "\r\n\r\n", "\n  \n", "\r\n\t\r\n", "\n\n \t\n \n"]

pub type Action =
  | move(Move)
  | reword(at: u8, words: u8)
  | retarget(at: u8, to: u8)
  | insert(at: u8, words: u8)
  | delete(at: u8)

// With twins, there are only three choices of words.
pub fn Document.new(seeds: [Seed], has_twins: Bool) -> Document {
  some_seeds = seeds.first_items(9)  // With six insertions, that is still too few to nest 17 deep.
  var clauses: List<Clause> = [Clause { id: 0, depth: 1, title: 0, words: 0, cites: [] }]
  for seed in some_seeds {
    id = clauses.size
    var cites = List<Int>()
    for cite in [seed.cites.0, seed.cites.1] {
      cites.push(Int(cite else continue) % (some_seeds.size + 1))
    }

    depth = 1 + Int(seed.depth) % (clauses[id - 1].depth + 1)
    words: Int = if has_twins { seed.words % 3 } else { id }
    clauses.push(Clause { id, depth, title: words / 2, words, cites })
  }

  Document { clauses }
}

// A document in which no two clauses have the same title or the same words.
pub fn Document.distinct(seeds: [Seed]) -> Document {
  var document = Document(seeds, has_twins: false)
  for edit clause in document.clauses { clause.title = clause.id }

  document
}

// A document with stock titles and bodies. Cousins share titles, but siblings never do.
pub fn Document.stock(seeds: [Seed]) -> Document {
  var document = Document(seeds, has_twins: true)
  for at in 0..document.clauses.size {
    clause = copy document.clauses[at]
    siblings = document.children(document.parent(clause))
    document.clauses[at].title = siblings.count(it => it.id < clause.id)
  }

  document
}

// A document with one level. About two thirds of its clauses are twins, and the others cite.
pub fn Document.flat(seeds: [Seed]) -> Document {
  var document = Document(seeds, has_twins: true)
  for edit clause in document.clauses {
    clause.depth = 1
    if clause.words == 0 { clause.words = 10 + clause.id } else { clause.cites = [] }
    clause.title = clause.words
  }

  document
}

fn Document.position(self, choice: u8) -> Int { Int(choice) % @clauses.size }

// Removes a clause with its subclauses.
fn Document.cut(edit self, at: Int) -> List<Clause> {
  var end = at + 1
  while end < @clauses.size and @clauses[end].depth > @clauses[at].depth { end += 1 }
  removed = copy @clauses[at..end]
  @clauses.remove_range(at, end)
  removed
}

pub fn Document.move(edit self, move: Move) {
  subtree = @cut(@position(move.from))
  to = Int(move.to) % (@clauses.size + 1)
  shallowest = @clauses.get(to)?.depth else 1
  deepest = (@clauses.get(to - 1)?.depth else 0) + 1
  shift = shallowest + Int(move.depth) % (deepest - shallowest + 1) - subtree[0].depth
  for offset, clause in subtree {
    @clauses.insert(to + offset, Clause { ..clause, depth: clause.depth + shift })
  }
}

// `new_id` is for the clause that the action may insert.
pub fn Document.apply(edit self, action: Action, new_id: Int) {
  match action {
    :move(move) => @move(move)
    :reword(at, words) => {
      edit clause = @clauses[@position(at)]
      clause.words = words % 5
      clause.title = clause.words / 2
    }
    :retarget(at, to) => {
      target = @clauses[@position(to)].id
      if edit @clauses[@position(at)].cites.get(0) is some(cite) { cite = target }
    }
    :insert(at, words) => {
      position = @position(at)
      depth = @clauses[position].depth
      clause = Clause { id: new_id, depth, title: words % 5 / 2, words: words % 5, cites: [] }
      @clauses.insert(position, clause)
    }
    :delete(at) => if @position(at) > 0 { _ = @cut(@position(at)) }
  }
}

// Does the same, but keeps the clauses distinct. Each keeps either its title or its words for good,
// so it can always be recognized.
pub fn Document.apply_distinctly(edit self, action: Action, new_id: Int) {
  match action {
    :reword(at, _) => {
      edit clause = @clauses[@position(at)]
      if clause.id % 2 == 0 { clause.words = 100 + new_id } else { clause.title = 100 + new_id }
    }
    :insert(at, _) => {
      position = @position(at)
      depth = @clauses[position].depth
      @clauses.insert(position, Clause {
        id: new_id,
        depth,
        title: new_id,
        words: new_id,
        cites: [],
      })
    }
    :move(_) | :retarget(_, _) | :delete(_) => @apply(action, new_id)
  }
}

pub fn Document.find(self, id: Int) -> Clause? { @clauses.first_where(clause => clause.id == id) }

// Returns the id of a clause's parent, or none at the top level.
pub fn Document.parent(self, clause: Clause) -> Int? {
  @clauses[..try @clauses.find(clause)].last_where(other => other.depth < clause.depth)?.id
}

pub fn Document.children(self, parent: Int?) -> List<Clause> {
  @clauses.filter(clause => @parent(clause) == parent)
}

pub fn Document.is_alone_in_title(self, clause: Clause) -> Bool {
  @children(@parent(clause)).count(sibling => sibling.title == clause.title) == 1
}

// Counts the earlier siblings of the clause and of each of its ancestors.
pub fn Document.number(self, id: Int) -> Text {
  at = @clauses.find_where(clause => clause.id == id) else return "99"
  var number = "", depth = @clauses[at].depth, count = 0
  for clause in reverse @clauses[..at + 1] {
    if clause.depth < depth {
      number = ".{count}{number}"
      depth = clause.depth
      count = 0
    }

    if clause.depth == depth { count += 1 }
  }

  top_level_count = @clauses.count(clause => clause.depth == 1)
  annex = count - max(top_level_count - @style.annexes % 4, 0)
  if annex > 0 { "{["A", "B", "C"][annex - 1]}{number}" } else { "{count}{number}" }
}

// The letter of the annex that a clause is in, or "".
fn Document.annex(self, id: Int) -> Text {
  top = @number(id).cut('.').0
  if top.to_int() is none { top } else { "" }
}

// The words that begin a clause's captions, in order.
pub fn Document.captions(self, clause: Clause) -> List<Text> {
  if not @style.has_captions { return [] }
  if clause.words / 2 % 2 == 0 { ["Figure", "Table"] } else { ["Table"] }
}

pub fn Clause.caption_title(self) -> Text { "Sizes {@words % 2}" }

// For example "Table A.2". It counts the earlier ones in the same annex, or outside any.
pub fn Document.caption_name(self, word: Str, id: Int) -> Text {
  at = @clauses.find_where(clause => clause.id == id) else return "{word} 99"
  annex = @annex(id)
  count = @clauses[..at + 1].count(it => @annex(it.id) == annex and @captions(it).has(word))
  if annex == "" { "{word} {count}" } else { "{word} {annex}.{count}" }
}

pub fn Document.cites_tables(self, clause: Clause) -> Bool {
  @style.has_captions and clause.words % 4 < 2
}

// How a list names a clause's reference to another.
pub fn Document.reference(self, clause: Clause, id: Int) -> Text {
  if @cites_tables(clause) { @caption_name("Table", id) } else { "§{@number(id)}" }
}

// What's written around a clause's words. The code blocks have lines that look like headings
// and captions.
const frames: [(Str, Str)] = [
  ("", ""),
  ("```sh\n# 2 retries\n", "\n## 1.1\n## A.1\nTable 0: Code\n```"),
  ("``` is no `block`.\n", ""),
  ("  ~~~~ `\r\n~~~\r\n````\n# 1\n    ~~~~\n~~~~ x\n# 3\n   ~~~~~\t\r\n", ""),
]

// All that follows a clause's numbering. Its words decide how it's spelled.
fn Document.clause_text(self, clause: Clause, is_blank: Bool) -> Text {
  space = ["", " ", "\u{a0}"][clause.words % 3]
  (opening, closing) = frames[clause.words % frames.size]
  cites = clause.cites.map(id => " {spell(@reference(clause, id), space, is_blank)}").join("")
  mark = if clause.words % 5 < 2 { ":" } else { " —" }
  captions = @captions(clause).map(word => {
    "\n{spell(@caption_name(word, clause.id), space, is_blank)}{mark} {clause.caption_title()}"
  })

  " Title {clause.title}\n{opening}Shall {clause.words}{cites}.{closing}{captions.join("")}"
}

fn spell(name: Str, space: Str, is_blank: Bool) -> Text {
  (lead, number) = if name.strip_prefix("§") is some(number) {
    ("§{space}", number)
  } else {
    (word, number) = name.cut(' ')
    ("{word}{if space == "" { " " } else { space }}", number else "")
  }

  lead + if is_blank { "0" } else { number }
}

pub fn Document.text(self, layouts: [Layout] = []) -> Text {
  var text = ""
  for at, clause in @clauses {
    layout = layouts.get(at) else Layout { has_dot: false, gap: 0 }
    is_annex = clause.depth == 1 and @annex(clause.id) != ""
    dot = if not layout.has_dot { "" } else if is_annex and at % 2 == 0 { ":" } else { "." }
    text.add(
      "{"#".repeat(clause.depth)} {if is_annex { "Annex " } else { "" }}{@number(clause.id)}{dot}"
    )
    text.add(@clause_text(clause, is_blank: false))
    if at < @clauses.size - 1 or at < layouts.size { text.add(gaps[Int(layout.gap) % gaps.size]) }
  }

  text
}

// What the clauses say, whatever their order: each one's words, and those of its targets.
pub fn Document.meaning(self) -> List<(Int, List<Int>)> {
  @clauses
    .map(clause => {
      targets = clause.cites.map(id => @clauses.first_where(other => other.id == id)?.words else -1)
      (clause.words, targets)
    })
    .sorted()
}

// The clauses' wordings, as README.md describes them.
pub fn Document.wordings(self) -> Set<Text> {
  Set.of(@clauses.map(clause => @clause_text(clause, is_blank: true)))
}

pub fn Document.subtitles(self, clause: Clause) -> List<Int> {
  @children(clause.id).map(child => child.title)
}
