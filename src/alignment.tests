// Equal items score most, and those that differ by 1 break ties.
fn likeness(was: u8, now: u8) -> Size {
  if was == now { 1000 } else if (Int(was) - Int(now)).abs() == 1 { 1 } else { 0 }
}

// Tries every pair.
fn slow_total(before: [u8], after: [u8]) -> Int {
  var totals = List.filled(before.size + 1, List.filled(after.size + 1, 0))
  for i, was in before {
    for j, now in after {
      skipped = max(totals[i][j + 1], totals[i + 1][j])
      totals[i + 1][j + 1] = max(skipped, totals[i][j] + likeness(was, now))
    }
  }

  totals[before.size][after.size]
}

fn total(before: [u8], after: [u8]) -> Int {
  pairs = best(before, after, (i, j) => likeness(before[i], after[j]))
  for at in 1..pairs.size {
    expect pairs[at].0 < pairs[at - 1].0 and pairs[at].1 < pairs[at - 1].1
  }

  expect pairs.all(((i, j)) => likeness(before[i], after[j]) > 0)
  pairs.sum(((i, j)) => likeness(before[i], after[j]))
}

test "short lists get the best total" (first: List<u8>, second: List<u8>) {
  before = first.first_items(reach).map(item => item % 5)
  after = second.first_items(reach).map(item => item % 5)
  expect total(before, after) == slow_total(before, after)
}

test "longer ones get the most equal pairs" (first: [u8; 60], second: [u8; 60], added: u8) {
  before = first.map(item => item % 5)
  after = List.filled(added % 60, u8(9)) + second.map(item => item % 5)
  expect total(before, after) / 1000 == slow_total(before, after) / 1000
  expect total(after, before) / 1000 == slow_total(after, before) / 1000
}
