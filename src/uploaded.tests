// Tells the text that a sender uploaded from the trees' nodes, by README.md's description of them.

const node_bytes = ascii_set_where(
  byte => byte is '0'..='9' | 'a'..='f' | 'A'..='Z' | 'r' | 'n' | 's' | 't' | '.' | ':' | ' ' | '\n'
)

// A node is whole lines of hashes, numbers, punctuation and spelled-out gaps.
fn is_node(piece: Str) -> Bool {
  piece.ends_with("\n") and piece.skip(0, node_bytes) == piece.size
}

// Any other piece counts as a wording, so text that's hidden in a node does too.
pub fn wordings(pieces: [Text]) -> List<Text> { pieces.filter(piece => not is_node(piece)) }

expect wordings(["", " A", "\n", " 4.2\n", ".nsn A.1\n0f\n", "n Shall\n"])
  == ["", " A", "n Shall\n"]
