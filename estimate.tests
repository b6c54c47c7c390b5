import random
import ./batch { Batch, Span }
import ./batchsig { Index, Query, Settings }
import ./plain_estimate { Tried, positions }

test "a near miss fails one clause or two, and no other" {
  clauses = [
    Clause<u64> { members: [1], passed: [0b000011] },
    Clause<u64> { members: [2], passed: [0b001101] },
    Clause<u64> { members: [3], passed: [0b011111] },
  ]

  (once, twice) = near_misses(clauses, [0b111111])
  expect once == [0b001110] and twice == [0b010000]
}

fn mask_of(batches: [Tried], is_wanted: fn(Tried) -> Bool) -> List<u64> {
  var words = List.filled(batches.size.ceil_div(64), u64(0))
  for at, batch in batches {
    if is_wanted(batch) { words[at / 64] |= u64(1) << (at % 64) }
  }

  words
}

// The last batch has to be the open one.
fn expect_plain_estimate(settings: Settings, asked: [List<u64>], tried: [Tried]) {
  batches =
    tried.map(batch => Batch { records: Span { start: 0, end: 1 }, set_bits: batch.set_bits })
  clauses = List.filled_by(asked.size, at => {
    Clause<u64> { members: asked[at], passed: mask_of(tried, batch => not batch.failed.has(at)) }
  })

  (bands, open) = (Bands.of(settings, batches), batches[batches.size - 1])
  (searched, found) = (mask_of(tried, _ => true), mask_of(tried, batch => batch.failed == []))
  estimate = false_leads(bands, open, clauses, searched, found, mask.count_columns(found))
  expect estimate.bits() == plain_estimate.false_leads(settings, asked, tried).bits()
}

// Small numbers are as likely as large ones.
fn any_scale(edit rng: random.Rng, bits: Int) -> Size { rng.below(1 << rng.below(bits + 1)) }

test "the estimate is exactly the plain one" (seed: u32) {
  var rng = random.new(Int(seed))
  signature_bits = 1 + any_scale(edit rng, 16)
  settings = Settings { signature_bits, bits_per_term: 1 + any_scale(edit rng, 6) }
  asked = List.filled_by(rng.below(5), _ => {
    first = any_scale(edit rng, 12)
    List.filled_by(1 + any_scale(edit rng, 8), n => u64(first + n))
  })

  failure_chances = asked.map(_ => rng.float().powi(2))
  (fullest, sparse_share) = (rng.below(signature_bits + 1), rng.float().powi(3))
  sealed = any_scale(edit rng, 11)
  tried = List.filled_by(sealed + 1, at => Tried {
    set_bits: if rng.chance(sparse_share) { rng.below(fullest + 1) } else { fullest },
    is_open: at == sealed,
    failed: positions(asked.size, number => rng.chance(failure_chances[number])),
  })

  expect_plain_estimate(settings, asked, tried)
}

test "the estimate is exactly the plain one for full signatures, and for blank ones" {
  (leads, misses, set_bits) = (each(1, 63, 64, 65, 1000, 40_001), each(0, 1), each(0, 32_768))
  tried = List.filled_by(misses + leads, at => {
    Tried {
      set_bits,
      is_open: at == misses + leads - 1,
      failed: if at < misses { [0] } else { [] },
    }
  })

  expect_plain_estimate(Settings {}, [List.filled_by(each(1, 3), n => u64(n))], tried)
}

// These compare the estimate with the truth, on 1,000 batches of one record each. Terms 0 to 9
// are in every record, and terms 1,000 + n and 2,000 + n are in those whose numbers end in the two
// digits n. Other terms make up the crowd.
fn record(number: Int, crowd: Int) -> List<u64> {
  List.filled_by(10, n => u64(n))
    + [u64(1000 + number % 100), u64(2000 + number % 100)]
    + List.filled_by(crowd, n => u64(1_000_000 + number * 1000 + n))
}

type Stream { records: List<List<u64>>, index: Index }

fn Stream.new(crowd: fn(Int) -> Int) -> Stream {
  records = List.filled_by(1000, number => record(number, crowd(number)))
  var index = Index.new(Settings { signature_bits: 1024, bits_per_term: 3 })
  for terms in records {
    index.add(terms)
    index.seal()
  }

  Stream { records, index }
}

fn Stream.lacks(self, span: Span, query: Query) -> Bool {
  not query.matches(@records[span.start..span.end].flatten())
}

// Returns the estimated and the true number of false leads, each added up over the queries.
fn Stream.totals(self, query: fn(u64) -> Query, searches: Int = 100) -> (F64, F64) {
  var estimated = 0.0, actual = 0
  for n in 0..searches {
    asked = query(u64(n))
    leads = @index.search(asked)
    estimated += leads.false_leads
    actual += leads.spans.count(span => @lacks(span, asked))
  }

  (estimated, F64(actual))
}

type Ask = absent | rare | with_common | together | either | one_absent

fn Ask.query(self, n: u64) -> Query {
  match self {
    :absent => Query { required: [5000 + n] }
    :rare => Query { required: [1000 + n] }
    :with_common => Query { required: [0, 1, 1000 + n] }
    :together => Query { required: [1000 + n, 2000 + n] }
    :either => Query { alternatives: [[1000 + n, 5000 + n, 6000 + n]] }
    :one_absent => Query { required: [1000 + n], alternatives: [[5000 + n, 6000 + n]] }
  }
}

test "the estimates add up to about the truth" {
  ask = each(Ask.all)
  is_uneven = each(false, true)
  stream = Stream.new(number => if is_uneven { number * 7 % 300 } else { 200 })
  (estimated, actual) = stream.totals(n => ask.query(n))
  expect actual > 500.0 and 0.8 * actual < estimated < 1.2 * actual
}

type Rarity = absent | rare | everywhere

// The term that has this place in the nth search.
fn Rarity.term(self, place: Int, n: u64) -> u64 {
  match self {
    :absent => 5000 + u64(place) * 100 + n
    :rare => 1000 + u64(place) * 30 + n
    :everywhere => u64(place)
  }
}

// The seven groups that can be made of three terms.
const subsets: List<List<Int>> = [[0], [1], [2], [0, 1], [0, 2], [1, 2], [0, 1, 2]]

// With repeats, three groups can say anything that `and` and `or` can about three terms.
test "the estimates add up to about the truth for a query of any shape" {
  stream = Stream.new(_ => 120)
  for (a, b, c) in unordered_triples(Rarity.all.size) {
    rarities = [Rarity.all[a], Rarity.all[b], Rarity.all[c]]
    for (first, second, third) in unordered_triples(subsets.size) {
      groups = [subsets[first], subsets[second].reversed(), subsets[third]]
      (estimated, actual) = stream.totals(searches: 20, query: n => {
        Query { alternatives: groups.map(group => group.map(at => rarities[at].term(at, n))) }
      })

      // A lone lead is hard to judge, so half a lead is allowed for each search.
      expect (estimated - actual).abs() <= 0.4 * actual + 10.0
    }
  }
}

fn unordered_triples(count: Int) -> List<(Int, Int, Int)> {
  var triples = List<(Int, Int, Int)>()
  for a in 0..count {
    for b in a..count {
      for c in b..count { triples.push((a, b, c)) }
    }
  }

  triples
}

// All three terms are absent, so every span is a false lead.
test "false leads are counted when two groups share a term" {
  groups: List<List<u64>> = each([[0, 100], [100, 0]], [[0], [0, 100]], [[0, 100], [0, 200]])
  (estimated, actual) = Stream.new(_ => 200).totals(n => {
    Query { alternatives: groups.map(group => group.map(term => 5000 + term + n)) }
  })

  expect actual > 500.0 and 0.8 * actual < estimated < 1.2 * actual
}

test "terms that are in every batch give next to no false leads" {
  (estimated, actual) = Stream.new(_ => 200).totals(n => Query { required: [n % 10] })
  expect actual == 0.0 and estimated / 100.0 < 0.1
}

test "a search with no conditions, or no spans, has no false leads" {
  var index = Index.new()
  index.add([1])
  expect index.search(Query {}).false_leads == 0.0
  expect index.search(Query { required: [2] }).false_leads == 0.0
}

test "a full signature says nothing, so its pass is as likely false as real" {
  var index = Index.new(Settings { signature_bits: 1 })
  index.add([1])
  expect 0.49 < index.search(Query { required: [2] }).false_leads < 0.51
}

// The rest are about terms that favor crowded batches or sparse ones. Batches come to differ when a
// period's are combined or sealed early, or when some here and there are sealed early.
type Cause = combined(CombinedPercent) | sealed_early(EarlySize) | scattered(EarlySize)

// With 4 bits to a term, 70% full gives as many flukes as 84% does with the default 8.
type CombinedPercent = Int where 55 <= it <= 70

// A full batch has 170 terms.
type EarlySize = Int where 40 <= it <= 160

type Habit { favors_crowded: Bool, usual_percent: UsualPercent, stray_percent: StrayPercent }
type UsualPercent = Int where 20 <= it <= 100
type StrayPercent = Int where 0 <= it <= 10

// The nth search is for tag n. Tag 100 + n always comes with it, term 0 is in every record, and
// terms 500 to 999 are in none.
type Shape = alone | together | with_common | or_absent | in_two_groups | in_two_wide_groups

fn Shape.query(self, n: u64) -> Query {
  match self {
    :alone => Query { required: [n] }
    :together => Query { required: [n, 100 + n] }
    :with_common => Query { required: [0, n] }
    :or_absent => Query { alternatives: [[n, 500 + n, 600 + n]] }
    :in_two_groups => Query { alternatives: [[n, 500 + n], [n, 600 + n]] }
    :in_two_wide_groups => Query {
      alternatives: [[n, 500 + n, 550 + n, 600 + n], [n, 650 + n, 700 + n, 750 + n, 800 + n]],
    }
  }
}

const tag_count = 16

fn Stream.uneven(cause: Cause, habit: Habit, seed: Int) -> Stream {
  var rng = random.new(seed), records = List<List<u64>>()
  var index = Index.new(Settings { signature_bits: 1024, bits_per_term: 4 })
  for number in 0..600 {
    is_crowded = if cause is :scattered(_) { rng.chance(0.5) } else { number < 300 }
    size = match cause {
      :combined(_) => if is_crowded { 70 } else { 170 }
      :sealed_early(early) | :scattered(early) => if is_crowded { 170 } else { early }
    }

    percent = if is_crowded == habit.favors_crowded {
      habit.usual_percent
    } else {
      habit.stray_percent
    }

    var terms: List<u64> = [0]
    if rng.below(100) < percent {
      for n in 1..=tag_count { terms.extend([u64(n), u64(100 + n)]) }
    }

    while terms.size < size { terms.push(u64(1000 + rng.below(1 << 40))) }
    index.add(terms)
    index.seal()
    records.push(terms)
  }

  if cause is :combined(percent) { index.combine(before: 300, max_fill_percent: percent) }
  Stream { records, index }
}

fn expect_about_the_truth(stream: Stream) {
  for shape in Shape.all {
    (estimated, actual) = stream.totals(n => shape.query(n + 1), searches: tag_count)

    // The 25 allows for chance, when there are few false leads.
    expect (estimated - actual).abs() <= 0.3 * actual + 25.0
  }
}

test "the estimates add up to about the truth, whichever batches a term favors" (
  cause: Cause,
  habit: Habit,
  seed: u32,
) {
  expect_about_the_truth(Stream.uneven(cause, habit, Int(seed)))
}

test "the estimates add up to about the truth for a term that's only in one kind of batch" {
  cause = each(Cause.combined(58), Cause.combined(70), Cause.sealed_early(40), Cause.scattered(40))
  habit = Habit {
    favors_crowded: each(false, true),
    usual_percent: each(20, 100),
    stray_percent: 0,
  }

  expect_about_the_truth(Stream.uneven(cause, habit, 0))
}

// Chance makes this stream's false leads few, so it leaves little room for an estimate that's high.
test "a lead isn't counted twice for passing two groups that share a term" {
  habit = Habit { favors_crowded: false, usual_percent: 83, stray_percent: 3 }
  expect_about_the_truth(Stream.uneven(:combined(69), habit, 10))
}
