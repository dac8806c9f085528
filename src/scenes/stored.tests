// Drafts that an earlier build stored, and that would now be refused.
import server/scenarios
import /src/listing { Listing }
import ./helpers { Revised, revise, serves, with_stored_draft }

with scenarios

test "a stored draft that would now be refused can be fetched and revised, with no text uploaded" {
  stored = "# 1 A\n~~~\n# 2 retries\n~~~\n# 3 B\n"
  revised = each(stored.replace("# 3 B", "# 2 B"), "# 1 B\n# 2 A\n~~~\n# 2 retries\n~~~\n")
  with_stored_draft(stored, () => {
    expect serves(1, stored)
    expect revise(1, revised).wordings.is_empty()
  })
}

test "a stored draft with a misnumbered caption can be fetched and revised, with no text uploaded" {
  stored = "# 1 S\nTable 2: T\n"
  with_stored_draft(stored, () => {
    expect serves(1, stored)
    expect revise(1, "# 1 S\nTable 1: T\n") == Revised {
      wordings: [],
      list: Listing { renumbering: ["renumbered Table 2 -> Table 1 T"] },
    }
  })
}
