// A draft's table of contents. A section's `Index` is its position in the draft's list.
import ./draft { Draft }

pub type Index = Size

pub data Contents {
  numbers: List<Text>,
  parents: List<Index>,  // The front matter is its own parent.
  children: List<List<Index>>,
  by_number: Map<Text, Index>,
}

pub fn Contents.new(whole: Draft) -> Contents {
  require whole.sections.first()?.depth == 0
  claim result.is_of(whole)

  var parents: List<Index> = [0], children = List.filled(whole.sections.size, List<Index>())
  var ancestors: List<Index> = [0]
  for index in 1..whole.sections.size {
    invariant parents.size == index and parents[0] == 0
    invariant every at in 1..index {
      whole.sections[at].depth > 0 and is_parent(whole, parents[at], at)
    }

    invariant every level, ancestor in ancestors {
      ancestor < index
        and whole.sections[ancestor].depth == level
        and every at in ancestor + 1..index { whole.sections[at].depth > level }
    }

    depth = whole.sections[index].depth
    parent = ancestors[depth - 1]
    parents.push(parent)
    children[parent].push(index)
    ancestors.truncate(depth)
    ancestors.push(index)
  }

  numbers = whole.numbers()
  var by_number = Map<Text, Index>()
  for index, number in numbers {
    invariant every at in 0..index { by_number.get(numbers[at]) == at }

    prove every at in 0..index { numbers[at] != number } by {
      draft.numbers_differ(whole, at, index)
    }

    by_number[number] = index
  }

  Contents { numbers, parents, children, by_number }
}

// Returns the section that a reference points to, or none if the draft has no such number.
pub fn Contents.resolve(self, target: Str) -> Index? { @by_number.get(target) }

// ## What the claims mean

// Each section has the number and the parent that its position gives it, and looking a number up
// finds the one section that has it, so twins are separate targets.
pub spec fn Contents.is_of(self, whole: Draft) -> Bool {
  @numbers.size == whole.sections.size
    and (every index, number in @numbers { number == whole.number_at(index) })
    and (every index, number in @numbers { @by_number.get(number) == index })
    and (every number, index in @by_number { @numbers.get(index) == number })
    and @parents.size == whole.sections.size
    and every index in 1..@parents.size { is_parent(whole, @parents[index], index) }
}

// A section's parent is the last one before it that's less deep.
pub spec fn is_parent(whole: Draft, parent: Int, child: Int) -> Bool {
  0 <= parent < child < whole.sections.size
    and whole.sections[parent].depth < whole.sections[child].depth
    and every at in parent + 1..child { whole.sections[at].depth >= whole.sections[child].depth }
}

test "each section has its own number, even among twins" {
  found = Contents(draft.parse("# 1 A\n## 1.1 Void\n## 1.2 Void\n# 2 B\n"))
  expect found.parents == [0, 0, 1, 1, 0] and found.children == [[1, 4], [2, 3], [], [], []]
  expect found.resolve("1.1") == 2 and found.resolve("1.2") == 3 and found.resolve("3") is none
}
