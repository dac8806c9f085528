// The messages that clients and the server exchange. README.md describes them.
import codec
import ./fingerprints { Roots }
import ./pieces { Hash, parse_hash }

pub const max_line_size = 512
pub const max_batch_pieces = 1024
pub const max_batch_size = 48 << 20  // The largest piece of the largest draft fits in this.
pub const max_list_size = 256 << 20  // So does its longest list of changes in this.
pub const max_pushes_per_user = 2    // At once.

const name_characters = ascii_set_where(c => c.is_letter() or c.is_digit() or c is '-' | '_' | '.')

// A draft's name.
pub type Name = Text where 1 <= it.size <= 100 and it.skip(0, name_characters) == it.size

// Revisions count from 1, so 0 stands for a draft that doesn't exist yet.
pub type Revision = Int where it >= 0

// A sender's new draft. `base` is the revision that it revises, and `checksum` covers all its text.
pub data Offer { name: Name, base: Revision, checksum: Hash, roots: Roots }

pub fn Offer.line(self) -> Text {
  hashes = [@checksum, @roots.outline, @roots.links].map(hash => codec.hex(hash))
  "PUSH {@name} {@base} {hashes.join(" ")}\n"
}

// Without a revision, `changes` asks for the latest one's.
pub type Request = get(Name) | changes(Name, Revision?) | push(Offer) | delete(Name, Revision)

// Why the server refused a request. It's sent as `ERR` and the case's name.
pub table Refusal | meaning: Literal {
  denied          | "the token isn't known"
  syntax          | "the server didn't understand the request"
  missing         | "the server has no such draft or list"
  conflict        | "that isn't the draft's latest revision"
  unasked         | "a piece wasn't one that the server asked for"
  malformed       | "the pieces don't describe a draft"
  too_large       | "the draft or its upload is too large"
  checksum        | "the rebuilt draft doesn't match the checksum"
  full            | "the server has no room"
  down            | "the server couldn't confirm that it saved this, so send it again"
  busy            | "the server is busy, so try again later"
}

pub fn Refusal.line(self) -> Text { "ERR {@name}\n" }

// Returns the token from a connection's first line.
pub fn parse_hello(line: [u8]) -> Str? { (try line.utf8()).strip_prefix("HELLO ") }

pub fn parse_request(line: [u8]) -> Request? {
  match (try line.utf8()).words().list() {
    ["GET", name] => :get(try Name.of(name))
    ["CHANGES", name] => :changes(try Name.of(name), none)
    ["CHANGES", name, revision] => :changes(try Name.of(name), try parse_number(revision))
    ["PUSH", name, base, checksum, outline, links] => :push(Offer {
      name: try Name.of(name),
      base: try parse_number(base),
      checksum: try parse_hash(checksum),
      roots: Roots { outline: try parse_hash(outline), links: try parse_hash(links) },
    })
    ["DELETE", name, revision] => :delete(try Name.of(name), try parse_number(revision))
    else => none
  }
}

pub fn parse_number(digits: [u8]) -> Revision? { Revision.of(try digits.parse_digits(10)) }

pub fn batch_message(batch: [Text]) -> Text {
  "PIECES {batch.size}\n" + batch.map(piece => "{piece.size}\n{piece}").join("")
}

// Returns how many pieces follow a batch's first line.
pub fn parse_batch_size(line: [u8]) -> Int? {
  count = try parse_number(try line.strip_prefix("PIECES "))
  if 1 <= count <= max_batch_pieces { count } else { none }
}

expect parse_request("GET iso-1.2") == :get("iso-1.2")
expect parse_request(each("", "GET", "GET a b", "GET a/b", "get a", "PUSH a 0 b c d")) is none
expect parse_batch_size(each("PIECES 0", "PIECES -1", "PIECES 1025", "PIECES", "1")) is none
