// What a section can be recognized by in another revision.
import splitmix
import xxh
import ./contents { Contents, Index }
import ./draft { Draft }
import ./fingerprints

pub type Clue =
  | cited    // Its subtree, what it refers to, and what refers to it.
  | citing   // Its subtree, and what it refers to.
  | subtree  // Its fingerprint.
  | branch   // Its fingerprint, if it has subsections.
  | wording
  | title
  | body
  | offspring    // The fingerprints of its subsections.
  | subsections  // The titles of its subsections.
  | referrers

// These digests only decide which sections are compared, so a collision can't hide an edit.
pub type Profile {
  pub readonly wording: u64,
  subtree: u64,
  title: u64?,
  body: u64?,
  offspring: u64? = none,
  subsections: u64? = none,
  targets: u64 = 0,
  referrers: u64 = 0,
}

// Sections share a clue if they have the same key for it.
pub fn Profile.key(self, clue: Clue) -> u64? {
  match clue {
    :cited => combine(combine(@subtree, @targets), @referrers)
    :citing => combine(@subtree, @targets)
    :subtree => @subtree
    :branch => if @subsections is none { none } else { @subtree }
    :wording => @wording
    :title => @title
    :body => @body
    :offspring => @offspring
    :subsections => @subsections
    :referrers => @referrers
  }
}

pub fn Profile.shares(self, clue: Clue, other: Profile) -> Bool {
  @key(clue) is some(key) and other.key(clue) == key
}

// Whether one section could be the other, perhaps reworded.
pub fn Profile.resembles(self, other: Profile) -> Bool {
  @shares(:wording, other) or @shares(:title, other) or @shares(:body, other)
}

fn combine(first: u64, second: u64) -> u64 { splitmix.mix(first) +% second }

fn digest_unless_blank(text: Str) -> u64? {
  if text.is_blank() { none } else { xxh.xxh64(text.trim()) }
}

pub fn profiles(whole: Draft, table_of_contents: Contents) -> List<Profile> {
  subtrees = fingerprints.of_sections(whole)
  var found = List<Profile>()
  for index, section in whole.sections {
    (title, body) = section.wording.cut('\n')
    found.push(Profile {
      wording: xxh.xxh64(section.wording),
      subtree: xxh.xxh64(subtrees[index]),
      title: digest_unless_blank(title),
      body: digest_unless_blank(body else ""),
    })
  }

  for index, children in table_of_contents.children {
    for child in children {
      found[index].offspring = combine(found[index].offspring else 0, found[child].subtree)
      found[index].subsections = combine(found[index].subsections else 0, found[child].title else 0)
    }
  }

  found
}

const edited_name: u64 = 1

// Adds what each section refers to, and what refers to it or to its captions. The section at a
// reference's other end goes by its wording, unless that may have been edited, which mustn't
// disguise this one too. A caption goes by its section and its place there.
pub fn add_references(
  edit found: [Profile],
  whole: Draft,
  table_of_contents: Contents,
  may_be_edited: fn(u64) -> Bool,
) {
  names =
    found.map(profile => if may_be_edited(profile.wording) { edited_name } else { profile.wording })
  for index, section in whole.sections {
    for position, mention in section.mentions {
      if mention.is_caption { continue }
      var target: Index = table_of_contents.resolve(mention) else continue
      var place: u64 = 0
      if not mention.kind.is_of_section {
        caption = table_of_contents.captions.all[target]
        target = caption.section
        if names[target] != edited_name { place = u64(caption.label.at) }
      }

      found[index].targets = combine(found[index].targets, names[target] +% place)

      // The position tells apart twins that one section refers to. A sum doesn't depend on the
      // order of the referrers, which may have moved.
      referrer = splitmix.mix(combine(names[index], u64(position)))
      found[target].referrers = found[target].referrers +% referrer
    }
  }
}
