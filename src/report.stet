// Writes the list of changes that editors read.
import ./changes { Change, Comparison }
import ./contents { Index }
import ./draft { Draft, Section }
import ./references

const max_title_size = 80

pub fn write(before: Draft, after: Draft) -> Text {
  comparison = Comparison(before, after)
  var output = ""
  add_group(edit output, comparison, "Edits", comparison.edits())
  add_group(edit output, comparison, "Moves", comparison.moves())
  add_group(edit output, comparison, "Renumbering", comparison.renumbering())
  output
}

fn add_group(edit output: Text, comparison: Comparison, heading: Str, group: [Change]) {
  output.add("{heading}: {group.size}\n")
  for change in group { output.add("  {describe(comparison, change).trim_end()}\n") }
}

fn describe(comparison: Comparison, change: Change) -> Text {
  match change {
    :added(after) => {
      "added {comparison.matching.after.numbers[after]} {title(comparison.after.sections[after])}"
    }
    :removed(before) => {
      number = comparison.matching.before.numbers[before]
      "removed {number} {title(comparison.before.sections[before])}"
    }
    :reworded(before, after) => "reworded {heading(comparison, before, after)}"
    :moved(before, after) => "moved {heading(comparison, before, after)}"
    :renumbered(before, after) => "renumbered {heading(comparison, before, after)}"
    :retargeted(before, after) => {
      changed = comparison.references(before, after)
        .filter(((was, now)) => { not comparison.keeps_target(was, now) })
      "retargeted {describe_references(comparison, after, changed)}"
    }
    :references_renumbered(before, after) => {
      changed = comparison.references(before, after)
        .filter(((was, now)) => { was != now and comparison.keeps_target(was, now) })
      "references {describe_references(comparison, after, changed)}"
    }
  }
}

// The list is read on a terminal, where a CR or an escape in a title could write over an edit.
fn title(section: Section) -> Text {
  line = references.fill(section.wording.cut('\n').0, section.targets)
  var shown = ""
  for char in line.trim_prefix(".").trim().first_bytes(max_title_size).chars {
    shown.push_char(if char.is_unsafe_to_print() { ' ' } else { char })
  }

  shown
}

// For example "4.2 -> 2.1 Units", or "4.2 Units" if its number is the same.
fn heading(comparison: Comparison, before: Index, after: Index) -> Text {
  if after == 0 { return "front matter" }
  was = comparison.matching.before.numbers[before]
  now = comparison.matching.after.numbers[after]
  numbers = if was == now { now } else { "{was} -> {now}" }
  "{numbers} {title(comparison.after.sections[after])}"
}

// For example "in 3.1: §5 -> §6, §7 -> §7 (no such section)".
fn describe_references(comparison: Comparison, after: Index, changed: [(Text, Text)]) -> Text {
  contents = comparison.matching.after
  described = changed.map(((was, now)) => {
    remark = if contents.resolve(now) is none {
      " (no such section)"
    } else if was == now {
      " (now another section)"
    } else {
      ""
    }

    "{references.sign}{was} -> {references.sign}{now}{remark}"
  })

  "in {if after == 0 { "front matter" } else { contents.numbers[after] }}: {described.join(", ")}"
}
