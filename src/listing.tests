// A list of changes, as tests read it and expect it. report.tests has the printed form.

// Each group's lines, without their indent.
pub data Listing { edits: List<Text> = [], moves: List<Text> = [], renumbering: List<Text> = [] }

// Fails the test unless the text is exactly a list, with the right headings and counts.
pub fn Listing.read(text: Str) -> Listing {
  var groups = List<List<Text>>()
  for line in text.lines() {
    match line.strip_prefix("  ") {
      some(change) => groups[groups.size - 1].push(change)
      none => groups.push([])
    }
  }

  [edits, moves, renumbering] = groups else panic("a list has three groups")
  listing = Listing { edits, moves, renumbering }
  expect listing.text() == text
  listing
}

pub fn Listing.text(self) -> Text {
  group("Edits", @edits) + group("Moves", @moves) + group("Renumbering", @renumbering)
}

fn group(heading: Str, lines: [Text]) -> Text {
  "{heading}: {lines.size}\n" + lines.map(line => "  {line}\n").join("")
}

// Whether it has no edits, and this many moves. Which of two neighbors moved is left open.
pub fn Listing.has_only_moves(self, count: Int) -> Bool {
  @edits.is_empty() and @moves.size == count
}

expect Listing.read(
  "Edits: 2\n  added 1 A\n  added 2\nMoves: 0\nRenumbering: 1\n  renumbered 1 -> 3\n"
) == Listing { edits: ["added 1 A", "added 2"], renumbering: ["renumbered 1 -> 3"] }
