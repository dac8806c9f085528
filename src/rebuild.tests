// What a rebuild asks for and gives back, and what it refuses.
import codec
import ./listing { Listing }
import ./uploaded { wordings }

pub data Synced { text: Text, list: Listing, uploaded: List<Text> }

// Plays a sender that has these pieces.
fn send_pieces(before: Str, sent: Pieces, roots: Roots) -> Synced {
  var rebuild = Rebuild(before, roots), uploaded = List<Text>()
  loop {
    match rebuild.next_step() {
      :needs(hashes) => for hash in hashes {
        uploaded.push(sent.by_hash[hash])
        rebuild.receive(sent.by_hash[hash])
      }
      :outlined(outline) => rebuild.accept(outline)
      :rebuilt(done) => return Synced {
        text: done.text.value,
        list: Listing.read(done.changes.value),
        uploaded,
      }
    }
  }
}

// Rebuilds one text from another, as a push would.
pub fn sync(before: Str, after: Str) -> Synced {
  var sent = Pieces()
  roots = fingerprints.add_draft(edit sent, draft.parse(after))
  send_pieces(before, sent, roots)
}

test "a first revision is rebuilt from nothing" {
  text = each("", "No headings, §1", "Draft\r\n# 1 A §2.1\r\n\r\n# 2 B\n## 2.1 B\n## 2.2 B")
  expect sync("", text).text == text
}

// Forty chapters, each of which refers to the one before it. The first is at position `first`.
fn chapters(first: Size) -> Text {
  var text = ""
  for position in 0..40 {
    chapter = (position + 40 - first) % 40
    text.add("# {position + 1} Chapter {chapter}\nSee §{(position + 39) % 40 + 1}.1.\n\n")
    text.add("## {position + 1}.1 General\nVoid.\n\n")
  }

  text
}

test "a move that changes every number and reference takes one piece" {
  synced = sync(chapters(0), chapters(1))
  expect synced.text == chapters(1) and synced.uploaded.size == 1
  expect synced.list.edits.is_empty() and synced.list.moves == ["moved 40 -> 1 Chapter 39"]
}

test "an edit takes its wording, and the nodes above it" {
  after = chapters(0).replace(" 7.1 General\nVoid.", " 7.1 General\nIn use.")
  synced = sync(chapters(0), after)
  expect synced.text == after
  expect wordings(synced.uploaded) == [" General\nIn use."]
  expect synced.uploaded.size == 4
}

test "a reference that goes to a twin takes only links" {
  after = chapters(0).replace("§7.1", "§8.1")
  synced = sync(chapters(0), after)
  expect synced.text == after
  expect synced.uploaded.size == 1  // Just the root, as chapter 9 had the same links already.
  expect synced.list.edits == ["retargeted in 8: §7.1 -> §8.1"]
}

test "an awkward section that moves to the end, or from it, isn't uploaded again" {
  // Each §# is a reference that the move renumbers.
  body = each("", ".", ". §#.", "\r\n§#\r\n\r\n §§#..#x", " A\n# Annex §#\n#1\n ", "\t§ §.#")
  (gap, last_gap) = each(("\n", ""), ("\r\n\r\n", "\r"))
  at_front = "\u{feff}# 1{body.replace("§#", "§2.1")}{gap}# 2 B\n## 2.1 C{last_gap}"
  at_end = "\u{feff}# 1 B\n## 1.1 C{gap}### 1.1.1{body.replace("§#", "§1.1")}{last_gap}"
  (before, after) = each((at_front, at_end), (at_end, at_front))

  synced = sync(before, after)
  expect synced.text == after and synced.list.has_only_moves(1)
  expect wordings(synced.uploaded).is_empty()
}

test "the last clause's becoming the first annex is only renumbering, and takes one piece" {
  synced = sync(
    "# 1 S\n§2.1 §A\n# 2 T\n## 2.1 U\n# Annex A V\n",
    "# 1 S\n§A.1 §B\n# Annex A T\n## A.1 U\n# Annex B V\n",
  )
  expect synced.uploaded.size == 1 and synced.list.has_only_moves(0)
}

// ## Drafts that were stored under earlier rules

test "a stored draft's captions keep the numbers that they show, and a repeated one names neither" {
  stored = "Table 5, Table 1\n# Annex A X\nTable 5: T\nTable 1: U\nTable 1: V\n"
  synced =
    sync(stored, "Table A.1, Table A.3\n# Annex A X\nTable A.1: T\nTable A.2: U\nTable A.3: V\n")
  expect wordings(synced.uploaded).is_empty()
  expect synced.list == Listing {
    edits: ["retargeted in front matter: Table 1 -> Table A.3"],
    renumbering: [
      "references in front matter: Table 5 -> Table A.1",
      "renumbered Table 5 -> Table A.1 T",
      "renumbered Table 1 -> Table A.2 U",
      "renumbered Table 1 -> Table A.3 V",
    ],
  }
}

test "a stored draft whose annexes would now be refused is compared with them as text" {
  stored = "§2\n# 1 S\n# Annex B X\nx\n# 2 T\n"
  synced = sync(stored, "§2\n# 1 S\n# 2 T\n# Annex A X\nx\n")
  expect synced.list == Listing { edits: ["reworded 1 S", "added A X"] }
  expect wordings(synced.uploaded).is_empty()
}

test "a stored draft that would now be refused is compared as it was numbered" {
  stored = "§3\n# 1 A\n~~~\n# 2 retries\n~~~\n# 3 B\n# 4 C\n"
  left_behind = "§3\n# 1 A\n~~~\n# 2 retries\n~~~\n# 2 B\n# 3 C\n"
  list = sync(stored, left_behind).list
  expect list.moves.is_empty()
    and list.edits == [
      "retargeted in front matter: §3 -> §3 (now another section)",
      "reworded 1 A",
      "removed 2 retries",
    ]
  expect sync(stored, left_behind.replace("§3", "§2")).list.edits.size == 2
}

test "closing a stored draft's open block uploads no other section" {
  synced = sync("# 1 A\n```\n# 2 B\n", "# 1 B\n# 2 A\n```\n```\n")
  expect wordings(synced.uploaded) == [" A\n```\n```"]
}

test "a stored draft with more references in words than are now allowed can be revised" {
  expect sync("Table 1 ".repeat(draft.max_references + 1), "Table 1").text == "Table 1"
}

type Line = clause | subclause | backticks | tildes | annex | lettered(u8) | caption

test "whatever was stored can be revised" (lines: List<Line>) {
  var stored = "# 1 A\n", clause = 1, subclause = 0
  for line in lines {
    match line {
      :clause => {
        clause += 1
        subclause = 0
        stored.add("# {clause} A\n")
      }
      :subclause => {
        subclause += 1
        stored.add("## {clause}.{subclause} B\n")
      }
      :backticks => stored.add("```\n")
      :tildes => stored.add("~~~\n")
      :caption => stored.add("Table 1: See Table 2\n")
      :annex => stored.add("# Annex A\n")
      :lettered(depth) => stored.add("{"#".repeat(depth % 20)} A.1\n")
    }
  }

  expect sync(stored, "# 1 New\n").text == "# 1 New\n"
}

// ## Senders that break the format

fn add_node(edit sent: Pieces, payload: Str, children: [Hash] = []) -> Hash {
  sent.add("{payload}\n" + children.map(child => "{codec.hex(child)}\n").join(""))
}

test "a few pieces that describe a huge tree are refused" {
  (width, depth) = each((1000, 3), (1, draft.max_depth + 1))
  var sent = Pieces()
  payload = codec.hex(sent.add(" A"))
  var outline = add_node(edit sent, payload)
  for _ in 0..depth {
    outline = add_node(edit sent, payload, List.filled(width, outline))
  }

  expect send_pieces("", sent, Roots { outline, links: outline }) fails draft.Invalid.too_large
}

test "a long wording that's named many times is refused" {
  var sent = Pieces()
  payload =
    codec.hex(sent.add(each("x".repeat(100_000), "§0".repeat(2000), "Table 0 ".repeat(2000))))
  leaf = add_node(edit sent, payload)
  outline = add_node(edit sent, payload, List.filled(1000, leaf))
  expect send_pieces("", sent, Roots { outline, links: outline }) fails draft.Invalid.too_large
}

test "links that don't fit the outline are refused" {
  var sent = Pieces()
  outline = fingerprints.add_draft(edit sent, draft.parse("See §1")).outline
  leaf = codec.hex(add_node(edit sent, "n"))
  links = sent.add(each("", "n 1", "n\n", "n 1 2\n", "n 1\nxyz\n", "n 1\n{leaf}\n"))
  expect send_pieces("", sent, Roots { outline, links }) fails Malformed {}
}

test "an outline's root has to give a count of clauses, if it gives anything" {
  var sent = Pieces()
  payload = codec.hex(sent.add("")) + each(" ", " x", " -1", " 1 1", " {"9".repeat(30)}")
  roots = Roots { outline: add_node(edit sent, payload), links: add_node(edit sent, "") }
  expect send_pieces("", sent, roots) fails Malformed {}
}

test "a heading that's hidden in a wording still has to be numbered right" {
  var sent = Pieces()
  payload = codec.hex(sent.add("# 2 Hidden"))
  roots = Roots { outline: add_node(edit sent, payload), links: add_node(edit sent, "n") }
  expect send_pieces("", sent, roots) fails draft.Invalid.misnumbered(1, "1")
}
