// Writes the list of changes that editors read.
import ./captions
import ./changes { Change, Comparison }
import ./contents { Index }
import ./draft { Draft, Section }
import ./references { Reference }

const max_title_size = 80

pub fn write(before: Draft, after: Draft) -> Text {
  // Each group has its own heading and count, and then a line for each of its changes.
  claim if Comparison(before, after) returns compared {
    result
      == group_text(compared, "Edits", compared.edits())
        + group_text(compared, "Moves", compared.moves())
        + group_text(compared, "Renumbering", compared.renumbering())
  }

  comparison = Comparison(before, after)
  var output = ""
  add_group(edit output, comparison, "Edits", comparison.edits())
  add_group(edit output, comparison, "Moves", comparison.moves())
  add_group(edit output, comparison, "Renumbering", comparison.renumbering())
  output
}

fn add_group(edit output: Text, comparison: Comparison, heading: Str, group: [Change]) {
  claim output == old output + group_text(comparison, heading, group)

  output.add("{heading}: {group.size}\n")
  spec start = output
  for at, change in group {
    invariant output == start + group[..at].flat_map(done => line_of(comparison, done))

    output.add("  {subject(comparison, change)}{details(comparison, change)}\n")
  }
}

// What happened, and to which section, as in "moved 4.2 -> 2.1".
fn subject(comparison: Comparison, change: Change) -> Text {
  claim result == subject_of(comparison, change)

  match change {
    :added(after) => "added {comparison.matching.after.numbers[after]}"
    :removed(before) => "removed {comparison.matching.before.numbers[before]}"
    :reworded(before, after) => "reworded {numbers(comparison, before, after)}"
    :moved(before, after) => "moved {numbers(comparison, before, after)}"
    :renumbered(before, after) => "renumbered {numbers(comparison, before, after)}"
    :retargeted(_, after) => "retargeted in {place(comparison, after)}"
    :references_renumbered(_, after) => "references in {place(comparison, after)}"
    :caption_renumbered(before, after) => {
      was = comparison.matching.before.captions.all[before].label
      now = comparison.matching.after.captions.all[after].label
      "renumbered {was.name()} -> {now.name()}"
    }
  }
}

fn place(comparison: Comparison, after: Index) -> Text {
  if after == 0 { "front matter" } else { comparison.matching.after.numbers[after] }
}

// For example "4.2 -> 2.1", or "4.2" if its number is the same.
fn numbers(comparison: Comparison, before: Index, after: Index) -> Text {
  was = comparison.matching.before.numbers[before]
  now = comparison.matching.after.numbers[after]
  if after == 0 or was == now { place(comparison, after) } else { "{was} -> {now}" }
}

// The rest of a change's line: the section's or the caption's title, or the references in question.
fn details(comparison: Comparison, change: Change) -> Text {
  match change {
    :removed(before) => title(comparison.before.sections[before])
    :added(after) | :reworded(_, after) | :moved(_, after) | :renumbered(_, after) => {
      if after == 0 { "" } else { title(comparison.after.sections[after]) }
    }
    :caption_renumbered(_, after) => {
      caption = comparison.matching.after.captions.all[after]
      shown(captions.title(comparison.after.sections[caption.section], caption.label, it => it))
    }
    :retargeted(before, after) => {
      changed = comparison.references(before, after)
        .filter(((was, now)) => { not comparison.keeps_target(was, now) })
      describe_references(comparison, changed)
    }
    :references_renumbered(before, after) => {
      changed = comparison.references(before, after).filter(((was, now)) => {
        was.number != now.number and comparison.keeps_target(was, now)
      })

      describe_references(comparison, changed)
    }
  }
}

fn title(section: Section) -> Text {
  shown(references.fill_line(section.wording, section.mentions, 0, it => it))
}

// Returns a space and the title, or "" if it's blank. The list is read on a terminal, where a CR or
// an escape in a title could write over an edit.
fn shown(line: Str) -> Text {
  var text = " "
  for char in line.trim().first_bytes(max_title_size).chars {
    text.push_char(if char.is_unsafe_to_print() { ' ' } else { char })
  }

  text.trim_end()
}

// For example ": §5 -> §6, §7 -> §7 (no such section)".
fn describe_references(comparison: Comparison, changed: [(Reference, Reference)]) -> Text {
  described = changed.map(((was, now)) => {
    remark = if comparison.matching.after.resolve(now) is none {
      " (no such {now.kind.noun})"
    } else if was.number == now.number {
      " (now another {now.kind.noun})"
    } else {
      ""
    }

    "{was.name()} -> {now.name()}{remark}"
  })

  ": {described.join(", ")}"
}

// ## What the claims mean

pub spec fn group_text(comparison: Comparison, heading: [u8], group: [Change]) -> [u8] {
  heading
    + ": "
    + signed_decimal(group.size)
    + "\n"
    + group.flat_map(change => line_of(comparison, change))
}

// What `details` says is only tested.
pub spec fn line_of(comparison: Comparison, change: Change) -> [u8] {
  "  " + subject_of(comparison, change) + details(comparison, change) + "\n"
}

pub spec fn subject_of(comparison: Comparison, change: Change) -> [u8] {
  match change {
    :added(after) => "added " + section_number(comparison.after, after)
    :removed(before) => "removed " + section_number(comparison.before, before)
    :reworded(before, after) => "reworded " + both_numbers(comparison, before, after)
    :moved(before, after) => "moved " + both_numbers(comparison, before, after)
    :renumbered(before, after) => "renumbered " + both_numbers(comparison, before, after)
    :retargeted(_, after) => "retargeted in " + section_name(comparison.after, after)
    :references_renumbered(_, after) => "references in " + section_name(comparison.after, after)
    :caption_renumbered(before, after) => {
      "renumbered "
        + caption_name(comparison.before, before)
        + " -> "
        + caption_name(comparison.after, after)
    }
  }
}

pub spec fn caption_name(whole: Draft, index: Index) -> [u8] {
  caption = contents.captions_in(whole).get(index) else return []
  references.name_of(caption.label)
}

pub spec fn section_number(whole: Draft, index: Index) -> [u8] { whole.number_at(index) }

pub spec fn section_name(whole: Draft, index: Index) -> [u8] {
  if index == 0 { "front matter" } else { section_number(whole, index) }
}

pub spec fn both_numbers(comparison: Comparison, before: Index, after: Index) -> [u8] {
  was = section_number(comparison.before, before)
  now = section_number(comparison.after, after)
  if after == 0 or was == now { section_name(comparison.after, after) } else { was + " -> " + now }
}
