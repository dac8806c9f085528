// Checks a printed list of changes against the editor's two documents. It shares no code with the
// server. The list itself says which clause became which, since with twins there may be several
// right answers. Given that, there's just one right list of edits and of renumbering.
import ./editor { Clause, Document }
import ./listing { Listing }

// Fails the test unless the list is right. Returns what the list says of each clause.
pub fn proofread(before: Document, after: Document, list: Listing) -> Proofreader {
  reader = Proofreader(before, after, list.text())
  expect list.text() == reader.corrected_list()
  expect reader.is_one_to_one() and reader.has_fewest_moves()
  expect reader.respects_namesakes()
  reader
}

pub data Proofreader {
  before: Document,
  after: Document,
  list: Text,
  origins: Map<Int, Clause>,  // For each new clause's id, the old clause that the list says it was.
}

fn Proofreader.new(before: Document, after: Document, list: Str) -> Proofreader {
  var origins = Map<Int, Clause>()
  for clause in after.clauses {
    now = after.number(clause.id)
    if list.contains("\n  added {now} ") { continue }
    renumbered = before.clauses.first_where(old_clause => {
      list.contains("\n  renumbered {before.number(old_clause.id)} -> {now} ")
    })

    in_place = before.clauses.first_where(old_clause => before.number(old_clause.id) == now)
    origins[clause.id] = renumbered else in_place else continue
  }

  Proofreader { before, after, list, origins }
}

fn Proofreader.heading(self, was: Clause, now: Clause) -> Text {
  (from, to) = (@before.number(was.id), @after.number(now.id))
  if from == to { "{to} Title {now.title}" } else { "{from} -> {to} Title {now.title}" }
}

pub fn is_reworded(was: Clause, now: Clause) -> Bool {
  (was.title, was.words, was.cites.size) != (now.title, now.words, now.cites.size)
}

// For each new clause that has this kind of caption, the id of the old clause whose caption it was.
fn Proofreader.caption_origins(self, word: Str) -> Map<Int, Int> {
  var found = Map<Int, Int>()
  for step in 1..=3 {
    olds =
      @before.clauses.filter(it => @before.captions(it).has(word) and not found.values().has(it.id))
    news = @after.clauses.filter(it => @after.captions(it).has(word) and not found.has(it.id))
    for was in olds {
      for now in news {
        is_same_section = @origins.get(now.id)?.id == was.id
        title = was.caption_title()
        is_pair = match step {
          1 => is_same_section and not is_reworded(was, now)
          2 => now.caption_title() == title
            and [olds, news].all(side => side.count(it => it.caption_title() == title) == 1)
          else => is_same_section  // A clause has at most one caption of each kind.
        }

        if is_pair { found[now.id] = was.id }
      }
    }
  }

  found
}

fn Proofreader.renumbered_captions(self, now: Clause) -> List<Text> {
  @after.captions(now).filter_map(word => {
    from = @before.caption_name(word, try @caption_origins(word).get(now.id))
    to = @after.caption_name(word, now.id)
    if from == to { none } else { "renumbered {from} -> {to} {now.caption_title()}" }
  })
}

// Describes a clause's references that now mean another clause or table, and those that were just
// renumbered.
fn Proofreader.references(self, was: Clause, now: Clause) -> (List<Text>, List<Text>) {
  var retargeted = List<Text>(), renumbered = List<Text>()
  if is_reworded(was, now) { return (retargeted, renumbered) }
  is_of_table = @after.cites_tables(now)
  noun = if is_of_table { "table" } else { "section" }
  for at, new_target in now.cites {
    old_target = was.cites[at]
    (from, to) = (@before.reference(was, old_target), @after.reference(now, new_target))
    origin = if is_of_table {
      @caption_origins("Table").get(new_target)
    } else {
      @origins.get(new_target)?.id
    }

    if @after.find(new_target) is none {
      if @before.find(old_target) is not none { retargeted.push("{from} -> {to} (no such {noun})") }
    } else if origin != old_target {
      retargeted.push("{from} -> {to}{if from == to { " (now another {noun})" } else { "" }}")
    } else if from != to {
      renumbered.push("{from} -> {to}")
    }
  }

  (retargeted, renumbered)
}

fn Proofreader.is_listed_as_moved(self, was: Clause, now: Clause) -> Bool {
  @list.contains("\n  moved {@heading(was, now)}\n")
}

// The list as it should be. Its moves are taken as they're listed, and checked below.
fn Proofreader.corrected_list(self) -> Text {
  var edits = List<Text>(), moves = List<Text>(), renumbering = List<Text>()
  for now in @after.clauses {
    number = @after.number(now.id)
    was = @origins.get(now.id) else {
      edits.push("added {number} Title {now.title}")
      renumbering.append(@renumbered_captions(now))
      continue
    }

    (retargeted, renumbered) = @references(was, now)
    if is_reworded(was, now) { edits.push("reworded {@heading(was, now)}") }
    if retargeted.size > 0 {
      edits.push("retargeted in {number}: {retargeted.join(", ")}")
    }

    if @is_listed_as_moved(was, now) { moves.push("moved {@heading(was, now)}") }
    if @before.number(was.id) != number { renumbering.push("renumbered {@heading(was, now)}") }
    if renumbered.size > 0 {
      renumbering.push("references in {number}: {renumbered.join(", ")}")
    }

    renumbering.append(@renumbered_captions(now))
  }

  for was in @before.clauses {
    if not @origins.values().has(was) {
      edits.push("removed {@before.number(was.id)} Title {was.title}")
    }
  }

  group("Edits", edits) + group("Moves", moves) + group("Renumbering", renumbering)
}

fn group(heading: Str, lines: [Text]) -> Text {
  "{heading}: {lines.size}\n" + lines.map(line => "  {line}\n").join("")
}

// Whether the clauses that aren't listed as moved have their old parents and their old order, and
// no shorter list of moves would do.
fn Proofreader.has_fewest_moves(self) -> Bool {
  parents: List<Int?> = [none]
  for parent in parents + @after.clauses.map(clause => some(clause.id)) {
    var kept = List<Int>(), unlisted = List<Int>()  // Its children's old positions.
    for now in @after.clauses.filter(clause => @after.parent(clause) == parent) {
      was = @origins.get(now.id) else continue
      position = @before.clauses.find(was) else return false
      if @is_same_parent(@before.parent(was), parent) { kept.push(position) }
      if not @is_listed_as_moved(was, now) { unlisted.push(position) }
    }

    if not unlisted.is_sorted() or not unlisted.all(position => kept.has(position)) { return false }
    if unlisted.size != longest_rise(kept) { return false }
  }

  true
}

fn Proofreader.is_same_parent(self, was: Int?, now: Int?) -> Bool {
  id = now else return was is none
  was is not none and @origins.get(id)?.id == was
}

// The most of these numbers that can be kept, if they have to rise.
fn longest_rise(numbers: [Int]) -> Int {
  var ending_at = List<Int>()
  for at, number in numbers {
    var longest = 1
    for earlier in 0..at {
      if numbers[earlier] < number { longest = max(longest, ending_at[earlier] + 1) }
    }

    ending_at.push(longest)
  }

  ending_at.max() else 0
}

// The old clauses that had a new one's parent and its title.
fn Proofreader.forerunners(self, now: Clause) -> List<Clause> {
  parent = @after.parent(now)
  @before.clauses.filter(was => {
    was.title == now.title and @is_same_parent(@before.parent(was), parent)
  })
}

// The old clause that had a new one's parent and its title, if no sibling shares that in either.
fn Proofreader.namesake(self, now: Clause) -> Clause? {
  [was] = @forerunners(now) else return none
  if @after.is_alone_in_title(now) { was } else { none }
}

// Whether each clause that has a namesake is taken for it, unless the namesake's whole wording went
// to a parent that had no clause of its title.
fn Proofreader.respects_namesakes(self) -> Bool {
  @after.clauses.all(now => {
    was = @namesake(now) else return true
    heir = @after.clauses.first_where(it => @origins.get(it.id) == was) else return false
    heir == now or (not is_reworded(was, heir) and @forerunners(heir).is_empty())
  })
}

fn Proofreader.is_one_to_one(self) -> Bool {
  Set.of(@origins.map((_, clause) => clause.id)).size == @origins.size
}

test "a list that names the wrong section, the wrong kind of change or an extra move is caught" {
  (a, b) = (
    Clause { id: 0, depth: 1, title: 0, words: 0, cites: [] },
    Clause { id: 1, depth: 1, title: 1, words: 1, cites: [] },
  )
  before = Document { clauses: [a, b] }
  after = Document { clauses: [a, Clause { ..b, words: 2 }] }
  right = "Edits: 1\n  reworded 2 Title 1\nMoves: 0\nRenumbering: 0\n"
  list = each(
    right,
    right.replace("2 Title 1", "1 Title 0"),
    right.replace("reworded", "added"),
    right.replace("Moves: 0", "Moves: 1\n  moved 2 Title 1"),
  )
  reader = Proofreader(before, after, list)
  expect (reader.corrected_list() == list and reader.has_fewest_moves()) == (list == right)
}
