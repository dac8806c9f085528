// Rebuilds a sender's draft from the revision that it replaces, asking only for what that lacks.
//
// First comes the outline, with any new wordings. From that the server guesses the links, by having
// each old reference follow its target. It holds the guess's pieces like any others, so the descent
// of the sender's links only goes where the guess was wrong.
import sha256
import ./captions
import ./draft { Draft, Section }
import ./fingerprints { Malformed, Node, Roots }
import ./matching { Matching }
import ./pieces { Hash, Pieces }
import ./references
import ./report

// A whole draft, whose checksum has yet to be checked, and its list of changes.
pub data Rebuilt { text: Frozen<Text>, changes: Frozen<Text> }

// The new sections without their links, and the nodes of the links that were guessed for them.
pub type Outline { sections: Frozen<Draft>, guessed_nodes: List<Text> }

// After `needs`, pass each of those pieces to `receive`. After `outlined`, call `accept`.
pub type Step = needs(List<Hash>) | outlined(Outline) | rebuilt(Rebuilt)

pub type Rebuild {
  base: Frozen<Draft>,
  roots: Roots,
  pub readonly held: Pieces,
  outline: Frozen<Draft>? = none,
}
  claim every section in @base.sections { @held.has(sha256.sha256(section.wording)) }
  claim every method { @base == old @base }
  claim every method {
    every hash: Hash {
      if (old @held).has(hash) { @held.has(hash) }
    }
  }

pub fn Rebuild.new(old_text: Str, roots: Roots) -> Rebuild {
  claim if draft.parse(old_text) returns base { succeeds and result.base.value == base }

  // It holds each section's wording, even if the old text would now be refused.
  spec starts = draft.headings(old_text, :current)
  claim if succeeds {
    every index in 0..=starts.size {
      result.held.has(sha256.sha256_of(draft.wording_at(old_text, starts, index)))
    }
  }

  var held = Pieces()
  base = draft.parse(old_text) catch _ {
    // It was stored under earlier rules, and its numbers and references go by those. So it's
    // compared as it was numbered. The wordings that a sender would now find in it are held as
    // well.
    for wording in take draft.current_wordings(old_text) { _ = held.add(wording) }

    draft.parse_as_numbered(old_text)
  }

  _ = fingerprints.add_draft(edit held, base)
  Rebuild { base: Frozen.of(base), roots, held }
}

pub fn Rebuild.receive(edit self, take piece: Text) {
  claim @held.has(sha256.sha256(piece))

  _ = @held.add(piece)
}

pub fn Rebuild.accept(edit self, take outline: Outline) {
  Outline { sections, guessed_nodes } = take outline
  for node in take guessed_nodes { @receive(node) }

  @outline = sections
}

// This takes time in proportion to the whole draft. It only reads, so it can run on another thread.
pub fn Rebuild.next_step(self) -> Step {
  // It never asks for a piece that it has, or for the wording of any section of the old draft.
  claim if succeeds and result is :needs(hashes) {
    every hash in hashes { not @held.has(hash) }
  }

  claim if succeeds and result is :needs(hashes) {
    every section in @base.sections { not hashes.has(sha256.sha256(section.wording)) }
  }

  // The list compares the old draft with the very text that editors will get.
  claim if succeeds and result is :rebuilt(done) {
    done.changes.value == report.write(@base, draft.parse(done.text.value))
  }

  if @outline is some(outline) { @descend_links(outline) } else { @descend_outline() }
}

// Rule 2, from the old revision's text. layout.stet shows that a move keeps `wording_of` the same.
pub proof fn old_text_is_never_asked_for(rebuild: Rebuild, old_text: Str, index: Size) {
  require index <= draft.headings(old_text, :current).size

  spec wording = draft.wording_at(old_text, draft.headings(old_text, :current), index)
  claim if draft.parse(old_text) returns base
      and rebuild.base.value == base
      and rebuild.next_step() returns :needs(hashes) {
    not hashes.has(sha256.sha256_of(wording))
  }
}

fn Rebuild.descend_outline(self) -> Step {
  claim if succeeds and result is :needs(hashes) {
    every hash in hashes { not @held.has(hash) }
  }

  var missing = Set<Hash>()
  nodes = fingerprints.descend(@held, @roots.outline, edit missing)
  for node in nodes {
    invariant every hash in missing { not @held.has(hash) }

    wording = node.wording()
    if not @held.has(wording) { missing.add(wording) }
  }

  if not missing.is_empty() { return :needs(missing.keys()) }
  outline = assemble(@held, nodes)
  guessed_nodes = fingerprints.link_nodes(guess_links(@base, outline))
  :outlined(Outline { sections: Frozen.of(outline), guessed_nodes })
}

fn Rebuild.descend_links(self, outline: Draft) -> Step {
  var missing = Set<Hash>()
  links = fingerprints.descend(@held, @roots.links, edit missing)
  if missing.is_empty() { :rebuilt(finish(@base, outline, links)) } else { :needs(missing.keys()) }
}

fn assemble(held: Pieces, nodes: [Node]) -> Draft {
  var sections = List<Section>(), size = 0, signs = 0, mention_count = 0
  for node in nodes {
    piece = held.by_hash[node.wording()]
    size += piece.size
    signs += piece.count(references.sign)
    if size > draft.max_size or signs > draft.max_references { fail draft.Invalid.too_large }
    (wording, mentions) = captions.split(piece, is_front: node.depth == 0)
    mention_count += mentions.size
    if mention_count > draft.max_references { fail draft.Invalid.too_large }
    sections.push(Section { depth: node.depth, punctuation: :bare, wording, mentions, gap: "\n\n" })
  }

  var outline = Draft { sections, annexes_after: nodes[0].annexes_after() }
  outline.number_captions()
  outline
}

// A wrong guess only costs a few more pieces.
fn guess_links(base: Draft, outline: Draft) -> Draft {
  // The outline has its captions' numbers, but not its references'.
  var guess = Draft {
    sections: outline.sections.map(section => Section {
      ..section,
      mentions: section.mentions.filter(mention => mention.is_caption),
    }),
    annexes_after: outline.annexes_after,
  }

  matching = Matching(base, guess)
  for after, edit section in guess.sections {
    was = base.sections[matching.pairs.predecessors[after] else continue]
    section.mentions = was.mentions.map(mention => matching.follow(mention))
    section.punctuation = was.punctuation
    section.gap = was.gap
  }

  guess
}

fn finish(base: Draft, take whole: Draft, links: [Node]) -> Rebuilt {
  if links.size != whole.sections.size { fail Malformed {} }
  for index, node in links { node.link(edit whole.sections[index]) }

  // A sender could hide a heading inside a wording. So the list is made from the text that editors
  // get, and not from the sections that the sender described.
  text = whole.render()
  changes = report.write(base, draft.parse(text))
  Rebuilt { text: Frozen.of(text), changes: Frozen.of(changes) }
}
