// Cuts a draft into pieces. Besides the sections' wordings, those are the nodes of two hash trees
// that both have the draft's shape. A node is a label's line, and a line for each child's hash.
//
// - In the outline, the label is the hash of the section's wording. So a node's hash, which is the
//   section's fingerprint, stays the same wherever the section or its references' targets move.
// - In the links, the label has all that a move can change: the section's gap and its targets.
import codec
import ./draft { Draft, Section }
import ./pieces { Hash, Pieces, hash_of }

pub data Roots { outline: Hash, links: Hash }

fn outline_label(section: Section) -> Text { codec.hex(hash_of(section.wording)) }

// For example "nn 4.2 7", where the gap's line ends are spelled r and n.
fn links_label(section: Section) -> Text {
  gap = section.gap.replace("\r", "r").replace("\n", "n")
  gap + section.targets.map(target => " {target}").join("")
}

// Returns each section's node.
fn tree(whole: Draft, label: fn(Section) -> Text) -> List<Text> {
  var nodes = List<Text>()
  var orphans = List<(Int, Hash)>()  // The depths and hashes of nodes that await their parent.
  for section in reverse whole.sections {
    var node = "{label(section)}\n"
    while orphans.last() is some((depth, hash)) and depth > section.depth {
      node.add("{codec.hex(hash)}\n")
      _ = orphans.pop()
    }

    orphans.push((section.depth, hash_of(node)))
    nodes.push(node)
  }

  nodes.reverse()
  nodes
}

// Returns each section's fingerprint, which covers its subsections.
pub fn of_sections(whole: Draft) -> List<Hash> {
  tree(whole, outline_label).map(node => hash_of(node))
}

// Returns the root's hash.
fn add_tree(edit held: Pieces, take nodes: List<Text>) -> Hash {
  root = hash_of(nodes[0])
  for node in take nodes { _ = held.add(node) }
  root
}

pub fn add_links(edit held: Pieces, whole: Draft) -> Hash {
  add_tree(edit held, tree(whole, links_label))
}

// Adds every piece that it takes to rebuild the draft.
pub fn add_draft(edit held: Pieces, whole: Draft) -> Roots {
  for section in whole.sections { _ = held.add(section.wording) }

  outline = add_tree(edit held, tree(whole, outline_label))
  Roots { outline, links: add_links(edit held, whole) }
}
