// Cuts a draft into pieces. Besides the sections' wordings, those are the nodes of two hash trees
// that both have the draft's shape. A node's lines are its payload and its children's hashes.
//
// - In the outline, the payload is the hash of the section's wording. So a node's hash, which is
//   the section's fingerprint, stays the same wherever the section or its references' targets move.
//   The root's payload also says where the annexes begin, so the outline gives every section's
//   number.
// - In the links, the payload has all that a move can change: the section's punctuation, gap and
//   references' numbers.
import codec
import sha256
import ./draft { Depth, Draft, Section }
import ./pieces { Hash, Pieces, hash_of }

pub data Roots { outline: Hash, links: Hash }

// ## Cutting a draft up

fn outline_payload(section: Section, annexes_after: Size?) -> Text {
  wording = codec.hex(hash_of(section.wording))
  if section.depth == 0 and annexes_after is some(count) { "{wording} {count}" } else { wording }
}

// For example ".nssn 4.2 7", where the gap's CRs, LFs, spaces and tabs are spelled r, n, s and t.
fn links_payload(section: Section) -> Text {
  gap = section.gap.replace("\r", "r").replace("\n", "n").replace(" ", "s").replace("\t", "t")
  numbers =
    section.mentions.map(mention => if mention.is_caption { "" } else { " {mention.number}" })
  section.punctuation.text + gap + numbers.join("")
}

// Returns each section's node.
fn tree(whole: Draft, payload: fn(Section) -> Text) -> List<Text> {
  var nodes = List<Text>()
  var orphans = List<(Int, Hash)>()  // The depths and hashes of nodes that await their parent.
  for section in reverse whole.sections {
    var node = "{payload(section)}\n"
    while orphans.last() is some((depth, hash)) and depth > section.depth {
      node.add("{codec.hex(hash)}\n")
      _ = orphans.pop()
    }

    orphans.push((section.depth, hash_of(node)))
    nodes.push(node)
  }

  nodes.reverse()
  nodes
}

fn outline_nodes(whole: Draft) -> List<Text> {
  tree(whole, section => outline_payload(section, whole.annexes_after))
}

// Returns each section's fingerprint, which covers its subsections.
pub fn of_sections(whole: Draft) -> List<Hash> { outline_nodes(whole).map(node => hash_of(node)) }

// Returns the root's hash.
fn add_tree(edit held: Pieces, take nodes: List<Text>) -> Hash {
  root = hash_of(nodes[0])
  for node in take nodes { _ = held.add(node) }
  root
}

pub fn link_nodes(whole: Draft) -> List<Text> { tree(whole, links_payload) }

// Adds every piece that it takes to rebuild the draft.
pub fn add_draft(edit held: Pieces, whole: Draft) -> Roots {
  claim every section in whole.sections { held.has(sha256.sha256(section.wording)) }
  claim every hash: Hash {
    if (old held).has(hash) { held.has(hash) }
  }

  for section in whole.sections { _ = held.add(section.wording) }

  outline = add_tree(edit held, outline_nodes(whole))
  Roots { outline, links: add_tree(edit held, link_nodes(whole)) }
}

// ## Putting one together

// Besides what its payload takes from the draft, a node has at most two hashes' lines: its
// wording's, and its own in its parent.
const max_tree_size = draft.max_size + 2 * 65 * draft.max_sections

// The pieces don't describe a draft.
pub data Malformed {}

pub data Node { depth: Depth, payload: Str }

// Descends a tree as far as the pieces go, and returns its nodes in reading order. Those that it
// couldn't get past are added to `missing`. A piece may be named any number of times, so a few
// small ones can describe a huge tree.
pub fn descend(held: Pieces, root: Hash, edit missing: Set<Hash>) -> List<Node> {
  claim every hash in missing { (old missing).has(hash) or not held.has(hash) }

  var nodes = List<Node>(), pending: List<(Hash, Depth)> = [(root, 0)]
  var tree_size = 0, node_count = 1
  while pending.pop() is some((hash, depth)) {
    node = held.by_hash.get(hash) else {
      missing.add(hash)
      continue
    }

    tree_size += node.size
    node_count += node.count("\n") - 1
    if tree_size > max_tree_size or node_count > draft.max_sections { fail draft.Invalid.too_large }

    lines = (node.strip_suffix("\n") else fail Malformed {}).split('\n').list()
    nodes.push(Node { depth, payload: lines[0] })
    for line in reverse lines[1..] {
      child = pieces.parse_hash(line) else fail Malformed {}
      pending.push((child, Depth.of(depth + 1) else fail draft.Invalid.too_large))
    }
  }

  nodes
}

// Returns the hash of the wording that an outline's node names.
pub fn Node.wording(self) -> Hash {
  hash = if @depth == 0 { @payload.cut(' ').0 } else { @payload }
  pieces.parse_hash(hash) else fail Malformed {}
}

// Returns how many clauses the outline's root puts before Annex A, if there is one.
pub fn Node.annexes_after(self) -> Size? {
  count = try @payload.cut(' ').1
  Size.of(count.parse_digits(10) else fail Malformed {}) else fail Malformed {}
}

// Gives a section the punctuation, the gap and the references' numbers that its node in the links
// has.
pub fn Node.link(self, edit section: Section) {
  if @depth != section.depth
      or @payload.count(" ") != section.mentions.count(it => not it.is_caption) {
    fail Malformed {}
  }

  fields = @payload.split(' ').list()
  section.punctuation = match fields[0].get(0) {
    some('.') => :dot
    some(':') => :colon
    else => :bare
  }

  gap = fields[0][section.punctuation.text.size..]
  section.gap = gap.replace("r", "\r").replace("n", "\n").replace("s", " ").replace("t", "\t")
  var used = 1
  for edit mention in section.mentions {
    if mention.is_caption { continue }
    mention.number = fields[used]
    used += 1
  }
}
