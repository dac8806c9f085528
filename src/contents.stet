// A draft's table of contents. A section's `Index` is its position in the draft's list.
import ./draft { Draft }

pub type Index = Size

pub data Contents {
  numbers: List<Text>,
  parents: List<Index>,  // The front matter is its own parent.
  children: List<List<Index>>,
  by_number: Map<Text, Index>,
}

pub fn Contents.new(whole: Draft) -> Contents {
  var parents: List<Index> = [0], children = List.filled(whole.sections.size, List<Index>())
  var ancestors: List<Index> = [0]
  for index in 1..whole.sections.size {
    depth = whole.sections[index].depth
    parent = ancestors[depth - 1]
    parents.push(parent)
    children[parent].push(index)
    ancestors.truncate(depth)
    ancestors.push(index)
  }

  numbers = whole.numbers()
  var by_number = Map<Text, Index>()
  for index, number in numbers { by_number[number] = index }

  Contents { numbers, parents, children, by_number }
}

// Returns the section that a reference points to, or none if the draft has no such number.
pub fn Contents.resolve(self, target: Str) -> Index? { @by_number.get(target) }

test "each section has its own number, even among twins" {
  found = Contents(draft.parse("# 1 A\n## 1.1 Void\n## 1.2 Void\n# 2 B\n"))
  expect found.parents == [0, 0, 1, 1, 0] and found.children == [[1, 4], [2, 3], [], [], []]
  expect found.resolve("1.1") == 2 and found.resolve("1.2") == 3 and found.resolve("3") is none
}
