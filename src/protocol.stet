// The messages that clients and the server exchange. README.md describes them.

pub const max_line_size = 512

const name_characters = ascii_set_where(c => c.is_letter() or c.is_digit() or c is '-' | '_' | '.')

// A draft's name.
pub type Name = Text where 1 <= it.size <= 100 and it.skip(0, name_characters) == it.size

// A draft's first revision is 1, so 0 stands for a draft that doesn't exist yet.
pub type Revision = Int where it >= 0

pub type Request = get(Name)

// Why the server refused a request. It's sent as `ERR` and the case's name.
pub table Refusal | meaning: Str {
  denied          | "the token isn't known"
  syntax          | "the server didn't understand the request"
  missing         | "the server has no such draft"
  busy            | "the server is busy, so try again later"
}

pub fn Refusal.line(self) -> Text { "ERR {@name}\n" }

// Returns the token from a connection's first line.
pub fn parse_hello(line: [u8]) -> Str? { (try line.utf8()).strip_prefix("HELLO ") }

pub fn parse_request(line: [u8]) -> Request? {
  match (try line.utf8()).words().list() {
    ["GET", name] => :get(try Name.of(name))
    else => none
  }
}

expect parse_request("GET iso-1.2") == :get("iso-1.2")
expect parse_request(each("", "GET", "GET a b", "GET a/b", "get a")) is none
