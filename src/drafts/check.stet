// Finds the references in a draft that have no target.
import /src/contents { Contents }
import /src/draft { Draft }

// Returns a line for each, in order, such as "line 9: Table 7 (no such table)".
pub fn missing_targets(whole: Draft) -> Text {
  table_of_contents = Contents(whole)
  var output = "", line_number = 1
  for section in whole.sections {
    var counted: Size = 0
    for mention in section.mentions {
      if table_of_contents.resolve(mention) is not none { continue }
      line_number += section.wording[counted..mention.at].count("\n")
      counted = mention.at
      output.add("line {line_number}: {mention.name()} (no such {mention.kind.noun})\n")
    }

    line_number += section.wording[counted..].count("\n") + section.gap.count("\n")
  }

  output
}

test "lines are counted across headings, gaps and references that have targets" {
  text =
    "\u{feff}§9\r\n \r\n# 1 Of Figure\u{a0}1\n§1\n\n\n# Annex A\nTable A.1: See Table 1, Annex A.1"
  expect missing_targets(draft.parse(text)) == """
    line 1: §9 (no such section)
    line 3: Figure 1 (no such figure)
    line 8: Table 1 (no such table)
    line 8: Annex A.1 (no such section)

    """
}
