// Times tiny indexes and odd loads, which tuning for bench/service_log.stet mustn't slow down.
import batchsig { Index, Query, Settings }

// `work` returns a digest of its answers.
fn time<E>(name: Str, work: fn() -> Int fails E) fails E {
  start = Clock.monotonic()
  digest = work()
  Console.print("{(Clock.monotonic() - start).ms()} ms: {name} ({digest})")
}

// Every term is new, and a batch is sealed at least once in `per_file` records.
fn filled(settings: Settings, records: Int, terms: Int, per_file: Int) -> Index {
  var index = Index.new(settings), record = List.filled(terms, u64(0))
  for number in 0..records {
    for at in 0..terms { record[at] = u64(number * terms + at) }
    index.add(record)
    if (number + 1) % per_file == 0 { index.seal() }
  }

  index
}

fn searched(index: Index, searches: Int) -> Int {
  var spans = 0
  for n in 0..searches {
    spans += index.search(Query { required: [u64(n % 5000)] }).spans.size
  }

  spans
}

fn main() {
  time("2,000 indexes of three records", () => {
    List.filled_by(2000, _ => searched(filled(Settings {}, 3, 3, 2), 1)).sum()
  })

  tiny = filled(Settings {}, 3, 3, 2)
  time("500 reloads of one", () => {
    List.filled_by(500, _ => Index.from_bytes(tiny.to_bytes()).record_count()).sum()
  })

  for batches in [2, 100, 2000, 5000] {
    index = filled(Settings {}, batches * 10, 100, 10)
    time("200,000 searches of {batches} batches", () => searched(index, 200_000))
  }

  time("a seal after each record", () => filled(Settings {}, 100_000, 3, 1).batches.size)
  time("records of one term", () => filled(Settings {}, 10_000_000, 1, 1 << 40).batches.size)
  time("records of 500 terms", () => filled(Settings {}, 20_000, 500, 1 << 40).batches.size)
  time(
    "records too large for a batch",
    () => filled(Settings {}, 1000, 10_000, 1 << 40).batches.size,
  )

  for (signature_bits, bits_per_term) in [(100, 3), (5000, 64), (1 << 22, 4)] {
    time("signatures of {signature_bits} bits, and {bits_per_term} to a term", () => {
      searched(filled(Settings { signature_bits, bits_per_term }, 500_000, 4, 1 << 40), 100)
    })
  }

  time("combining after each seal", () => {
    var index = filled(Settings {}, 2050, 2000, 1), removed = 0
    for n in 0..1000 {
      index.add([u64(n)])
      index.seal()
      removed += index.combine(before: index.record_count(), from: 2040)
    }

    removed
  })

  time("combining 20,000 batches into a few", () => {
    var index = filled(Settings {}, 20_000, 1, 1)
    index.combine(before: 20_000)
  })
}
