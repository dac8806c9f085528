// Lines up two lists, by picking the pairs of items that keep their order and score most in all.
import diff

// Trying every pair would take quadratic time, so only those this near to a diff's path are tried.
const reach = 16

// Returns each pair's positions, last pair first. The keys only guide the search, so equal keys
// should be what scores most. Items that score 0 together aren't paired.
pub fn best<T: Key>(before: [T], after: [T], score: fn(Size, Size) -> Size) -> List<(Size, Size)> {
  path = rough_path(before, after)
  var rows = List<Row>()
  for i in 0..=before.size {
    var row = Row { first: max(path[i] - reach, 0), totals: [] }
    for j in row.first..=min(path[i + 1] + reach, after.size) {
      total = if i == 0 or j == 0 {
        0
      } else {
        paired = rows[i - 1].total(j - 1) + score(i - 1, j - 1)
        max(paired, max(rows[i - 1].total(j), row.total(j - 1)))
      }

      row.totals.push(total)
    }

    rows.push(row)
  }

  trace_back(rows, after.size)
}

// For each count of old items, how many new ones a diff has passed by then. It ends with them all.
fn rough_path<T: Key>(before: [T], after: [T]) -> List<Int> {
  var path: List<Int> = [0], passed = 0
  for step in diff.items(before, after) {
    if step is not :removed(_) { passed += 1 }
    if step is not :added(_) { path.push(passed) }
  }

  path + [after.size]
}

// The best totals for some count of old items, and each count of new ones from `first` on.
data Row { first: Int, totals: List<Int> }

// Outside the row, this is a total that can be had, though it may not be the best.
fn Row.total(self, count: Int) -> Int {
  if count < @first { 0 } else { @totals[min(count - @first, @totals.size - 1)] }
}

// Finds the pairs that gave the last total. In a tie, it takes the earlier items.
fn trace_back(rows: [Row], new_count: Size) -> List<(Size, Size)> {
  var pairs = List<(Size, Size)>(), i = rows.size - 1, j: Int = new_count
  while rows[i].total(j) > 0 {
    if rows[i].total(j - 1) == rows[i].total(j) {
      j -= 1
    } else if rows[i - 1].total(j) == rows[i].total(j) {
      i -= 1
    } else {
      i -= 1
      j -= 1
      pairs.push((i, j))
    }
  }

  pairs
}
