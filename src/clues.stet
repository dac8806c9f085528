// What a section can be recognized by in another revision.
import splitmix
import xxh
import ./contents { Contents, Index }
import ./draft { Draft }
import ./fingerprints

pub type Clue =
  | cited    // Its subtree, what it refers to, and what refers to it.
  | citing   // Its subtree, and what it refers to.
  | subtree  // Its fingerprint.
  | branch   // Its fingerprint, if it has subsections.
  | wording
  | title
  | body
  | subsections  // The titles of its subsections.

// These digests only decide which sections are compared, so a collision can't hide an edit.
pub type Profile {
  pub readonly wording: u64,
  subtree: u64,
  title: u64?,
  body: u64?,
  subsections: u64? = none,
  targets: u64 = 0,
  referrers: u64 = 0,
}

// Sections share a clue if they have the same key for it.
pub fn Profile.key(self, clue: Clue) -> u64? {
  match clue {
    :cited => combine(combine(@subtree, @targets), @referrers)
    :citing => combine(@subtree, @targets)
    :subtree => @subtree
    :branch => if @subsections is none { none } else { @subtree }
    :wording => @wording
    :title => @title
    :body => @body
    :subsections => @subsections
  }
}

fn combine(first: u64, second: u64) -> u64 { splitmix.mix(first) +% second }

fn digest_unless_blank(text: Str) -> u64? {
  if text.is_blank() { none } else { xxh.xxh64(text.trim()) }
}

pub fn profiles(whole: Draft, table_of_contents: Contents) -> List<Profile> {
  subtrees = fingerprints.of_sections(whole)
  var found = List<Profile>()
  for index, section in whole.sections {
    (title, body) = section.wording.cut('\n')
    found.push(Profile {
      wording: xxh.xxh64(section.wording),
      subtree: xxh.xxh64(subtrees[index]),
      title: digest_unless_blank(title),
      body: digest_unless_blank(body else ""),
    })
  }

  for index, section in whole.sections {
    for child in table_of_contents.children[index] {
      found[index].subsections = combine(found[index].subsections else 0, found[child].title else 0)
    }

    for number in section.targets {
      target: Index = table_of_contents.resolve(number) else continue
      found[index].targets = combine(found[index].targets, found[target].wording)

      // A sum doesn't depend on the order of the referrers, which may have moved.
      found[target].referrers = found[target].referrers +% found[index].wording
    }
  }

  found
}
