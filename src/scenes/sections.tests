// Which section is which, as the list of changes shows it (rules 3, 4 and 10).
import server/scenarios
import /src/listing { Listing }
import ./helpers { revise_from, with_server }

with scenarios

const mail_and_news =
  "# 1 Scope\nSee §2.1.\n# 2 Mail\n## 2.1 Security\nNone.\n## 2.2 Privacy\nTBD.\n"
    + "# 3 News\n## 3.1 Security\nx\n## 3.2 Privacy\ny\n"

test "a stock body that goes to a sibling doesn't pass off a changed reference as renumbering" {
  after =
    mail_and_news.replace("§2.1", "§2.2").replace("None.", "Use TLS.").replace("TBD.", "None.")
  with_server(() => {
    expect revise_from(mail_and_news, after).list == Listing {
      edits: ["retargeted in 1: §2.1 -> §2.2", "reworded 2.1 Security", "reworded 2.2 Privacy"],
    }
  })
}

test "a stock body that goes to another clause isn't a move" {
  after = mail_and_news.replace("None.", "Use TLS.").replace("\ny\n", "\nNone.\n")
  with_server(() => {
    expect revise_from(mail_and_news, after).list
      == Listing { edits: ["reworded 2.1 Security", "reworded 3.2 Privacy"] }
  })
}

fn statuses(mail: Str, news: Str) -> Text {
  "# 1 Mail\n## 1.1 Status\n{mail}\n# 2 News\n## 2.1 Status\n{news}\n"
}

test "a section that takes the wording of another with its title is reworded" {
  (news, upload_count) = each(("Required.", 0), ("Forbidden.", 1))
  with_server(() => {
    revised = revise_from(statuses("Required.", "Optional."), statuses("Optional.", news))
    expect revised.list == Listing { edits: ["reworded 1.1 Status", "reworded 2.1 Status"] }
    expect revised.wordings.size == upload_count
  })
}

test "a whole wording that goes to a parent that had no section of its title is a move" {
  before = "# 1 Mail\n## 1.1 Status\nRequired.\n# 2 News\n"
  with_server(() => {
    expect revise_from(before, statuses("Optional.", "Required.")).list == Listing {
      edits: ["added 1.1 Status"],
      moves: ["moved 1.1 -> 2.1 Status"],
      renumbering: ["renumbered 1.1 -> 2.1 Status"],
    }
  })
}

test "a clause that's retitled is reworded, even if it has just the same subheadings as the next" {
  before = "# 1 Scope\nSee §2.\n# 2 Sending\n## 2.1 Syntax\na\n## 2.2 Errors\nb\n"
    + "# 3 Receiving\n## 3.1 Syntax\nc\n## 3.2 Errors\nd\n"
  with_server(() => {
    expect revise_from(before, before.replace("Sending", "Transmitting")).list
      == Listing { edits: ["reworded 2 Transmitting"] }
  })
}

test "siblings whose titles differ only in a reference's number share a title" {
  before = "# 1 A\n## 1.1 Notes on §2\nx\n## 1.2 Notes on §3\nv\n"
    + "# 2 B\n## 2.1 Notes on §2\ny\n## 2.2 Notes on §3\nw\n# 3 C\n"
  after = "# 1 A\n## 1.1 Notes on §2\ny\n## 1.2 Notes on §3\nv\n"
    + "# 2 B\n## 2.1 Notes on §2\nx\n## 2.2 Notes on §3\nw\n# 3 C\n"
  with_server(() => {
    expect revise_from(before, after).list == Listing {
      moves: ["moved 2.1 -> 1.1 Notes on §2", "moved 1.1 -> 2.1 Notes on §2"],
      renumbering: ["renumbered 2.1 -> 1.1 Notes on §2", "renumbered 1.1 -> 2.1 Notes on §2"],
    }
  })
}

test "a reworded section's stale reference gets no line" {
  with_server(() => {
    expect revise_from("# 1 A\nSea §2.\n# 2 B\nb\n", "# 1 A\nSee §2.\n# 2 N\nn\n# 3 B\nb\n").list
      == Listing { edits: ["reworded 1 A", "added 2 N"], renumbering: ["renumbered 2 -> 3 B"] }
  })
}
