fn id_of(user: Str, number: Int) -> UploadId { (user, pieces.hash_of("{number}")) }

fn batch_of(piece: Str) -> Batch { Batch { pieces: Frozen.of(List.filled(1, copy piece)) } }

test "one upload too many drops that user's stalest, and nobody else's" {
  var uploads = Uploads()
  uploads.add(id_of("bo", 0), "spec", batch_of("b"), Moment.epoch())
  for step, number in [0, 1, 2, 3, 4, 5, 6, 7, 0, 8] {
    uploads.add(id_of("ann", number), "spec", batch_of("a"), Moment.epoch() + 1s * step)
  }

  counts = List.filled_by(9, number => uploads.batches_of(id_of("ann", number)).size)
  expect counts == [2, 0, 1, 1, 1, 1, 1, 1, 1]
  expect uploads.batches_of(id_of("bo", 0)) == [batch_of("b")]
}

test "an upload can't grow past its quota" {
  var uploads = Uploads()
  megabyte = batch_of("x".repeat((1 << 20) - piece_overhead))
  for _ in 0..256 {
    uploads.add(id_of("ann", 0), "spec", megabyte, Moment.epoch())
  }

  expect uploads.add(id_of("ann", 0), "spec", batch_of(""), Moment.epoch()) fails Refusal.too_large
}

test "a finished upload is dropped, unless some of it was sent for another draft" {
  var uploads = Uploads()
  names = each(["spec", "spec"], ["annex", "annex"], ["spec", "annex"], ["annex", "spec"])
  for name in names {
    uploads.add(id_of("ann", 0), name, batch_of("a"), Moment.epoch())
  }

  uploads.finish(id_of("ann", 0), "spec")
  expect uploads.batches_of(id_of("ann", 0)).size == if names.has("annex") { 2 } else { 0 }
}

test "the rule only lets an upload be pushed out by its user's ninth, and only the stalest" {
  (count, dropped, newcomer) = (each(7, 8), each(0, 1), each("ann", "bo"))
  var before = Uploads()
  for number in 0..count {
    before.add(id_of("ann", number), "spec", batch_of("a"), Moment.epoch() + 1s * number)
  }

  var after = copy before
  now = Moment.epoch() + 1m
  after.remove(id_of("ann", dropped))
  after.add(id_of(newcomer, 8), "spec", batch_of("a"), now)
  expect after.keeps_batches(before, now, (_, _) => false)
    == (count == 8 and dropped == 0 and newcomer == "ann")
}
