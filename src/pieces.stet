// Everything that a sender uploads is a piece: a text that's named by its SHA-256 hash. So a piece
// can be checked by itself, and is recognized wherever in a draft it turns up.
import codec
import sha256

pub type Hash = [u8; 32]

pub fn hash_of(text: Str) -> Hash { sha256.sha256(text) }

pub fn parse_hash(text: Str) -> Hash? {
  bytes = try codec.from_hex(text)
  if bytes.size != 32 { return none }
  var hash: Hash = [0; 32]
  for at, byte in bytes { hash[at] = byte }
  hash
}

pub type Pieces { pub readonly by_hash: Map<Hash, Text> = Map() }
  // No piece is ever taken for another one.
  claim every hash, piece in @by_hash { hash == sha256.sha256(piece) }

pub fn Pieces.new() -> Pieces { Pieces {} }

pub fn Pieces.has(self, hash: Hash) -> Bool { @by_hash.has(hash) }

pub fn Pieces.add(edit self, take piece: Text) -> Hash {
  claim result == sha256.sha256(piece)
  claim every hash: Hash { @has(hash) == (hash == result or (old self).has(hash)) }

  hash = hash_of(piece)
  @by_hash[hash] = piece
  hash
}

expect parse_hash(codec.hex(hash_of("a"))) == hash_of("a")
expect parse_hash(each("", "ab", "g".repeat(64), "a".repeat(66))) is none
