// Which section or caption alone has each key, such as a title.
import ./contents { Index }

pub type Owners<K: Key + Copy> {
  by_key: Map<K, Index?> = Map(),  // This is none for a key that several have.
}

pub fn Owners.new() -> Owners<K> { Owners {} }

pub fn Owners.add(edit self, take key: K, index: Index) {
  @by_key[key] = if @by_key.has(key) { none } else { index }
}

pub fn Owners.is_empty(self) -> Bool { @by_key.is_empty() }

// Whether any has the key, alone or not.
pub fn Owners.has(self, key: K) -> Bool { @by_key.has(key) }

pub fn Owners.sole_owner(self, key: K) -> Index? { try @by_key.get(key) }

// Returns those that are alone in having their keys, in the order that they were added.
pub fn Owners.sole_owners(self) -> List<Index> { @by_key.filter_map((_, owner) => owner) }

// Returns each of those with the one that alone has its key among `others`, if there is one.
pub fn Owners.pairs_with(self, others: Owners<K>) -> List<(Index, Index)> {
  @by_key.filter_map((key, owner) => (try owner, try others.sole_owner(key)))
}

test "a key that several have has no sole owner" {
  var befores = Owners<Int>(), afters = Owners<Int>()
  for index, key in [7, 8, 8, 8, 9, 6] { befores.add(key, index) }
  for index, key in [9, 9, 8, 7] { afters.add(key, index) }

  expect befores.has(8) and befores.sole_owner(8) is none and befores.sole_owners() == [0, 4, 5]
  expect befores.pairs_with(afters) == [(0, 3)]
}
