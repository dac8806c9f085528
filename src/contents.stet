// A draft's table of contents, and its list of tables and figures. A section's or a caption's
// `Index` is its position in its list.
import ./draft { Draft }
import ./references { Kind, Reference }

pub type Index = Size

pub data Contents {
  numbers: List<Text>,
  parents: List<Index>,  // The front matter is its own parent.
  children: List<List<Index>>,
  by_number: Map<Text, Index>,
  captions: Captions,
}

// `label` is the word and the number that it begins with, as in "Table 3".
pub data Caption { section: Index, label: Reference }

// Only in a stored draft that would now be refused can two captions show the same number. It then
// names neither.
pub data Captions { all: List<Caption>, by_number: Map<(Kind, Text), Index?> }

fn Captions.new(whole: Draft) -> Captions {
  claim result.is_of(whole)

  var all = List<Caption>(), by_number = Map<(Kind, Text), Index?>()
  for index, section in whole.sections {
    invariant all == captions_before(whole, index)

    all.append(section.mentions
      .filter(it => it.is_caption)
      .map(label => Caption { section: index, label }))
  }

  for index, caption in all {
    invariant every kind: Kind, number: Text {
      match by_number.get((kind, number)) {
        none => every at in 0..index { not all[at].shows(kind, number) }
        some(some(only)) => only < index
          and every at in 0..index { all[at].shows(kind, number) == (at == only) }
        some(none) => any first in 0..index, second in 0..first {
          all[first].shows(kind, number) and all[second].shows(kind, number)
        }
      }
    }

    key = (caption.label.kind, caption.label.number)
    prove caption.shows(key.0, key.1)
    prove if by_number.get(key) is some(some(only)) {
      only < index and all[only].shows(key.0, key.1)
    }

    by_number[key] = if by_number.has(key) { none } else { index }
  }

  Captions { all, by_number }
}

pub fn Contents.new(whole: Draft) -> Contents {
  require whole.sections.first()?.depth == 0
  claim result.is_of(whole)

  var parents: List<Index> = [0], children = List.filled(whole.sections.size, List<Index>())
  var ancestors: List<Index> = [0]
  for index in 1..whole.sections.size {
    invariant parents.size == index and parents[0] == 0
    invariant every at in 1..index {
      whole.sections[at].depth > 0 and is_parent(whole, parents[at], at)
    }

    invariant every level, ancestor in ancestors {
      ancestor < index
        and whole.sections[ancestor].depth == level
        and every at in ancestor + 1..index { whole.sections[at].depth > level }
    }

    depth = whole.sections[index].depth
    parent = ancestors[depth - 1]
    parents.push(parent)
    children[parent].push(index)
    ancestors.truncate(depth)
    ancestors.push(index)
  }

  numbers = whole.numbers()
  var by_number = Map<Text, Index>()
  for index, number in numbers {
    prove every at in 0..index { numbers[at] != number } by {
      draft.numbers_differ(whole, at, index)
    }

    by_number[number] = index
  }

  Contents { numbers, parents, children, by_number, captions: Captions(whole) }
}

// Returns the section or the caption that a reference points to, if the draft has that number.
pub fn Contents.resolve(self, reference: Reference) -> Index? {
  if reference.kind.is_of_section { return @by_number.get(reference.number) }
  try @captions.by_number.get((reference.kind, reference.number))
}

// ## What the claims mean

// Each section has the number and the parent that its position gives it, and looking a number up
// finds the one section that has it, so twins are separate targets.
pub spec fn Contents.is_of(self, whole: Draft) -> Bool {
  @numbers.size == whole.sections.size
    and (every index, number in @numbers { number == whole.number_at(index) })
    and (every index, number in @numbers { @by_number.get(number) == index })
    and (every number, index in @by_number { @numbers.get(index) == number })
    and @captions.is_of(whole)
    and @parents.size == whole.sections.size
    and every index in 1..@parents.size { is_parent(whole, @parents[index], index) }
}

// It has each caption, and looking a number up finds the one caption of that kind that shows it.
pub spec fn Captions.is_of(self, whole: Draft) -> Bool {
  @all == captions_in(whole) and every kind: Kind, number: Text {
    (@by_number.get((kind, number)) else none) == caption_numbered(@all, kind, number)
  }
}

pub spec fn captions_in(whole: Draft) -> [Caption] { captions_before(whole, whole.sections.size) }

pub spec fn captions_before(whole: Draft, end: Int) -> [Caption] {
  decreases end

  section = whole.sections.get(end - 1) else return []
  labels = section.mentions.filter(it => it.is_caption)
  captions_before(whole, end - 1) + labels.map(label => Caption { section: end - 1, label })
}

pub spec fn Caption.shows(self, kind: Kind, number: [u8]) -> Bool {
  @label.kind == kind and @label.number == number
}

// The position of the only caption that shows a number.
pub spec fn caption_numbered(all: [Caption], kind: Kind, number: [u8]) -> Int? {
  first = all.find_where(it => it.shows(kind, number))
  last = all.find_last_where(it => it.shows(kind, number))
  if first == last { first } else { none }
}

// A section's parent is the last one before it that's less deep.
pub spec fn is_parent(whole: Draft, parent: Int, child: Int) -> Bool {
  0 <= parent < child < whole.sections.size
    and whole.sections[parent].depth < whole.sections[child].depth
    and every at in parent + 1..child { whole.sections[at].depth >= whole.sections[child].depth }
}

test "each section has its own number, even among twins" {
  found = Contents(draft.parse("# 1 A\n## 1.1 Void\n## 1.2 Void\n# 2 B\n"))
  expect found.parents == [0, 0, 1, 1, 0] and found.children == [[1, 4], [2, 3], [], [], []]
  expect references.split("§1.1 §1.2 §3").1.map(it => found.resolve(it)) == [2, 3, none]
}

test "each caption has its own number, unless a stored draft gave it to two" {
  text = "# 1\nTable 1: A\nFigure 1: A\nTable 2: A\nTable 3: A\nTable 3: A"
  found = Contents(draft.parse_as_numbered(text))
  cited = references.split("Table 1, Figure 1, Table 2, Table 3, Figure 2").1
  expect cited.map(it => found.resolve(it)) == [0, 1, 2, none, none]
}
