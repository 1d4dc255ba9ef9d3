// Puts each name on its own line, from line 1, in batches of 1,000.
fn batches_of(names: [Text]) -> List<Batch> {
  List.filled_by(names.size.ceil_div(1000), number => {
    part = names.chunk_up_to(number, 1000)
    lines = List.filled_by(part.size, row => 1000 * number + row + 1)
    Batch.of(part, part.map(_ => 0), lines)
  })
}

// The kinds are numbers, numbers with names, names alone, and names that all share one number.
fn juror(kind: Int, n: Int) -> Text {
  ["{999_999_999 - n * 77}", "{n + 1} Ana", "J-{n}", "2027 no. {n}"][kind]
}

test "the first repeat is found in a short list or a long one, of each kind of juror" {
  (kind, size) = (each(0..4), each(100, few_jurors + 100))
  var names = List.filled_by(size, n => juror(kind, n))
  expect find_first(batches_of(names)) is none

  names[size - 1] = names[0]
  expect find_first(batches_of(names)) == Repeat { line: size, first_line: 1 }

  (names[size - 9], names[size - 5]) = (names[50], names[50])
  expect find_first(batches_of(names)) == Repeat { line: size - 8, first_line: 51 }
}

test "every bucket is searched" {
  names = List.filled_by(bucket_count, n => "{999_000_000 + n}")
  batches = batches_of(names + names)
  found = List
    .filled_by(
      bucket_count / buckets_per_job,
      job => find_shared_keys(batches, job * buckets_per_job),
    )
    .flatten()
  expect found.sorted().map(key => "{key}") == names
}
