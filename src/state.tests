// These tests break each rule on purpose. The server never does, so nothing else would notice if
// one were weakened.
import ./fingerprints { Roots }
import ./pieces
import ./uploads { Batch, UploadId }

const week = 24h * 7

fn publish(edit state: State, name: Name, base: Revision, text: Str, list: Str = "") {
  checksum = pieces.hash_of(text)
  offer = Offer { name, base, checksum, roots: Roots { outline: checksum, links: checksum } }
  _ = state.publish(offer, Rebuilt { text: Frozen.of(copy text), changes: Frozen.of(copy list) })
}

fn anns(text: Str) -> UploadId { ("ann", pieces.hash_of(text)) }

fn add_batch(edit state: State, text: Str, time: Duration) {
  state.uploads.add(anns(text), "spec", Batch { pieces: Frozen.of([]) }, Moment.epoch() + time)
}

// The draft says "first", and at time 0 Ann sent a batch of "second".
fn is_allowed(time: Duration, change: fn(edit State) fails Refusal) -> Bool {
  var before = State {}
  publish(edit before, "spec", 0, "first", "list")
  add_batch(edit before, "second", 0s)
  keeps_rules(before, time, change)
}

fn keeps_rules(before: State, time: Duration, change: fn(edit State) fails Refusal) -> Bool {
  var after = copy before, tx = saved_state.fake_tx("", Moment.epoch() + time)
  change(edit after)
  saved_state.run_rules(before, after, edit tx)
  tx.broken_rule is none
}

test "a draft can't just be removed, or replaced by anything but its next revision" {
  expect is_allowed(0s, state => publish(edit state, "spec", 1, "second"))
  expect not is_allowed(0s, state => state.drafts.remove("spec"))

  revision = each(1, 3)
  other = Published { revision, checksum: pieces.hash_of("other"), text: Frozen.of("other") }
  expect not is_allowed(0s, state => state.drafts.put("spec", other))
}

test "a deletion has to drop the draft's lists, and remember its revision" {
  expect is_allowed(0s, state => state.delete("spec", 1))

  slip = each("keeps a list", "forgets", "misremembers", "numbers from 1 again")
  expect not is_allowed(0s, state => {
    was = copy state
    state.delete("spec", 1)
    match slip {
      "keeps a list" => state.lists = was.lists
      "forgets" => state.deleted.remove("spec")
      "misremembers" => state.deleted.put("spec", Deleted { revision: 0 })
      else => {
        state.deleted.remove("spec")
        publish(edit state, "spec", 0, "second")
      }
    }
  })
}

test "a deleted draft's lists can't come back, or its revisions be used again" {
  var before = State {}
  publish(edit before, "spec", 0, "first")
  before.delete("spec", 1)
  expect keeps_rules(before, 0s, state => publish(edit state, "spec", 0, "second"))

  list = ChangeList { text: Frozen.of("list") }
  again = Published { revision: 1, checksum: pieces.hash_of("first"), text: Frozen.of("first") }
  expect not keeps_rules(before, 0s, state => state.lists.put(("spec", 1, 0), list))
  expect not keeps_rules(before, 0s, state => state.drafts.put("spec", again))
  expect not keeps_rules(before, 0s, state => state.deleted.remove("spec"))
}

test "a deletion drops every part of every list, and none of a draft with a longer name" {
  list = "x".repeat(list_part_size + 1)
  var state = State {}
  for base in 0..2 {
    for name in ["spe", "spec", "spec.1"] { publish(edit state, name, base, "{base}", list) }
  }

  state.delete("spec", 2)
  expect state.drafts.all().keys() == ["spe", "spec.1"]
  expect state.lists.count_under("spec") == 0 and state.lists.size() == 8
}

test "a long list is saved in parts, read back whole and dropped whole" {
  list = "x" + "§".repeat(list_part_size)  // The first part would end inside a character.
  var state = State {}
  for base in 0..=lists_kept {
    publish(edit state, "spec", base, "{base}", if base < 2 { list } else { "short" })
  }

  expect state.changes("spec", 2).map(part => part.value).join("") == list
  expect state.changes("spec", 1).is_empty() and state.lists.size() == 3 + lists_kept - 1
}

test "a list can't be put in one row if it's too long for that" {
  whole = ChangeList { text: Frozen.of("x".repeat(max_row_text + 1)) }
  expect not is_allowed(0s, state => state.lists.put(("spec", 1, 0), whole))
}

test "an upload is only finished once its own draft has its text" {
  (name, base, text) = each(("spec", 1, "second"), ("spec", 1, "other"), ("annex", 0, "second"))
  is_finished = is_allowed(0s, state => {
    state.uploads.finish(anns("second"), "spec")
    publish(edit state, name, base, text)
  })

  expect is_finished == (name == "spec" and text == "second")
}

test "an upload can't be expired early, or backdated" {
  expect is_allowed(week, state => state.uploads.remove_expired(Moment.epoch() + week))
  expect not is_allowed(week - 1ms, state => state.uploads.remove_expired(Moment.epoch() + week))

  expect is_allowed(week, state => add_batch(edit state, "second", week))
  expect not is_allowed(week, state => add_batch(edit state, "second", 1s))
}
