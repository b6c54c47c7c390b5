// Compares the index with a plain version that keeps every record, and works out each signature
// afresh. All that the two share is the choice of rows for a term or a pair.

import bytes { Bytes }
import crc
import random
import ./batchsig { Index, Percent, Query, Settings, Span }
import ./marking { Histories, pair }
import ./plain_estimate

type Model {
  settings: Settings,
  records: List<List<u64>> = [],
  starts: List<Size> = [0],
  since: Size = 0,  // The oldest batch also has the bits of the forgotten records from here on.
  marked: Set<u64> = Set(),
  marked_at: List<Set<u64>> = [],  // What was marked when each record was added.
}

fn Model.spans(self) -> List<Span> {
  List.filled_by(@starts.size, at => {
    Span { start: @starts[at], end: @starts.get(at + 1) else @records.size }
  })
}

fn Model.signature(self, start: Size, end: Size) -> Set<Size> {
  var rows = Set<Size>()
  from = if start == @starts[0] { @since } else { start }
  for record in from..end {
    for term in @records[record] {
      rows.extend(@settings.rows(term))
      if not @marked_at[record].has(term) { continue }
      for other in @records[record] {
        if other != term { rows.extend(@settings.rows(pair(term, other))) }
      }
    }
  }

  rows
}

fn Model.is_crowded(self, start: Size, end: Size, percent: Int) -> Bool {
  @signature(start, end).size * 100 > @settings.signature_bits * percent
}

fn Model.seal_at(edit self, record: Size) { @starts.push_unique(record) }

fn Model.add(edit self, terms: List<u64>) {
  @records.push(terms)
  @marked_at.push(@marked)
  end = @records.size
  percent = @settings.max_fill_percent
  if @is_crowded(@starts[@starts.size - 1], end, percent) { @seal_at(end - 1) }
  if @is_crowded(end - 1, end, percent) { @seal_at(end) }
}

fn Model.is_partly_forgotten(self) -> Bool { @since < @starts[0] }

fn Model.combine(edit self, from: Int, before: Int, percent: Int) {
  var at = if @is_partly_forgotten() { 1 } else { 0 }
  while at + 2 < @starts.size {
    (start, end) = (@starts[at], @starts[at + 2])
    if from <= start and end <= before and not @is_crowded(start, end, percent) {
      @starts.remove(at + 1)
    } else {
      at += 1
    }
  }
}

// Forgets one record at a time, and returns how many.
fn Model.forget(edit self, before: Int) -> Int {
  var count = 0
  while @starts[0] < before and @starts[0] < @records.size {
    @starts[0] += 1
    count += 1
    if @starts[0] == (@starts.get(1) else @records.size) { @since = @starts[0] }
    @starts.dedup()
  }

  count
}

fn is_met(query: Query, has: fn(u64) -> Bool) -> Bool {
  query.required.all(term => has(term))
    and query.alternatives.all(group => group.any(term => has(term)))
}

// The groups that ask for something, with a required term as a group of one. Of those that have the
// same terms, that's the first.
fn needed_groups(query: Query) -> List<List<u64>> {
  all = query.required.map(term => [term].list()) + query.alternatives
  groups = all.map(group => Set.of(group))
  needed = plain_estimate.positions(groups.size, at => {
    not groups[..at].has(groups[at])
      and not groups.any(other => groups[at].has_all(other) and other != groups[at])
  })

  needed.map(at => groups[at].keys())
}

fn Model.is_paired(self, span: Span, term: u64) -> Bool {
  @marked_at[span.start..span.end].all(marked => marked.has(term))
}

fn Model.search(self, query: Query) -> List<Span> {
  groups = query.required.map(term => [term].list()) + query.alternatives
  @spans().filter(span => {
    signature = @signature(span.start, span.end)
    seen = groups.map(group => group.filter(term => @is_in(signature, term)))
    span.start < span.end and plain_estimate.positions(seen.size, _ => true).all(at => {
      seen[at].any(term => {
        seen[..at].all(others => @has_partner(span, signature, term, others))
          and seen[at + 1..].all(others => @has_partner(span, signature, term, others))
      })
    })
  })
}

fn Model.is_in(self, signature: Set<Size>, term: u64) -> Bool {
  @settings.rows(term).all(row => signature.has(row))
}

fn Model.has_partner(self, span: Span, signature: Set<Size>, term: u64, others: [u64]) -> Bool {
  others.any(other => {
    is_paired = @is_paired(span, term) or @is_paired(span, other)
    not (term != other and is_paired and not @is_in(signature, pair(term, other)))
  })
}

// Whether some batch is paired for one of the query's terms, and it has more than one clause.
fn Model.uses_pairs(self, query: Query) -> Bool {
  asked = needed_groups(query)
  asked.size > 1 and @spans().any(span => {
    span.start < span.end and asked.flatten().any(term => @is_paired(span, term))
  })
}

fn Model.false_leads(self, query: Query) -> F64 {
  asked = needed_groups(query)
  tried = @spans().filter(span => span.start < span.end).map(span => {
    signature = @signature(span.start, span.end)
    failed = plain_estimate.positions(asked.size, at => {
      not asked[at].any(term => @is_in(signature, term))
    })

    is_open = span.start == @starts[@starts.size - 1]
    plain_estimate.Tried { set_bits: signature.size, is_open, failed }
  })

  plain_estimate.false_leads(@settings, asked, tried)
}

// The histories are left to the index, and searches check what they mean.
fn Model.to_bytes(self, marked: Histories) -> List<u8> {
  (spans, height) = (@spans(), @settings.signature_bits)
  var tiles = List.filled(spans.size.ceil_div(64) * height * 8, u8(0))
  for column, span in spans {
    for row in @signature(span.start, span.end) {
      tiles[(column / 64 * height + row) * 8 + column % 64 / 8] |= u8(1) << (column % 8)
    }
  }

  ends = spans.map(span => span.end)
  var out = if @is_partly_forgotten() {
    bytes.encode(PlainPartlyForgotten {
      settings: @settings,
      first: @starts[0],
      is_cut: true,
      ends,
      marked,
      tiles,
    })
  } else if @starts[0] > 0 {
    bytes.encode(PlainForgotten { settings: @settings, first: @starts[0], ends, marked, tiles })
  } else if marked.is_empty() {
    bytes.encode(PlainSaved { settings: @settings, ends, tiles })
  } else {
    bytes.encode(PlainMarked { settings: @settings, ends, marked, tiles })
  }

  out.put_le32(crc.crc32(0, out))
  out
}

data PlainSaved is Bytes { settings: Settings, ends: List<Size>, tiles: List<u8> }

data PlainMarked is Bytes {
  settings: Settings,
  ends: List<Size>,
  marked: Histories,
  tiles: List<u8>,
}

data PlainForgotten is Bytes {
  settings: Settings,
  first: Size,
  ends: List<Size>,
  marked: Histories,
  tiles: List<u8>,
}

data PlainPartlyForgotten is Bytes {
  settings: Settings,
  first: Size = 0,
  is_cut: Bool = false,
  ends: List<Size>,
  marked: Histories = Map(),
  tiles: List<u8>,
}

fn expect_same_bytes(saved: [u8], model: Model) {
  parts =
    bytes.try_decode<PlainPartlyForgotten>(saved[..saved.size - 4]) else panic("it can't be read")
  expect saved == model.to_bytes(parts.marked)
  for term, _ in parts.marked {
    expect model.marked.has(term) or model.marked_at.any(marked => marked.has(term))
  }
}

// There are few terms, so that records and queries often share them.
type Term = u64 where it < 24

type Step =
  | add(List<Term>)
  | seal
  | mark(Term)
  | unmark(Term)
  | reload
  | combine(Int, Int, Percent?)
  | forget(Int)
  | search(List<Term>, List<List<Term>>)

fn widened(terms: [Term]) -> List<u64> { terms.map(term => u64(term)) }

fn expect_same_search(index: Index, model: Model, query: Query) {
  leads = index.search(query)
  expect leads.spans == model.search(query)
  if not model.uses_pairs(query) { expect leads.false_leads == model.false_leads(query) }
  expect 0.0 <= leads.false_leads <= F64(leads.spans.size)
  for record, terms in model.records {
    is_match = is_met(query, term => terms.has(term))
    expect query.matches(terms) == is_match
    holders = leads.spans.count(span => span.start <= record < span.end)
    if record < model.starts[0] { expect holders == 0 } else if is_match { expect holders == 1 }
  }
}

fn expect_same_batches(index: Index, model: Model) {
  expect index.record_count() == model.records.size and index.first_kept() == model.starts[0]
  expect index.marked_terms() == model.marked.keys().sorted()
  expect index.batches.map(batch => batch.records) == model.spans()
  for batch in index.batches {
    expect batch.set_bits == model.signature(batch.records.start, batch.records.end).size
  }
}

fn run(settings: Settings, steps: [Step]) -> Index {
  var index = Index.new(settings), model = Model { settings }
  for step in steps {
    match step {
      :add(terms) => {
        expect index.add(widened(terms)) == model.records.size
        model.add(widened(terms))
      }
      :seal => {
        index.seal()
        model.seal_at(model.records.size)
      }
      :mark(term) => {
        index.mark(term)
        model.marked.add(term)
      }
      :unmark(term) => {
        index.unmark(term)
        model.marked.swap_remove(term)
      }
      :reload => {
        saved = index.to_bytes()
        expect_same_bytes(saved, model)
        index = Index.from_bytes(saved)
      }
      :combine(from, before, percent) => {
        old_count = model.starts.size
        model.combine(from, before, percent else settings.max_fill_percent)
        expect index.combine(before, from, percent) == old_count - model.starts.size
        expect_same_batches(index, model)
      }
      :forget(before) => {
        expect index.forget(before) == model.forget(before)
        expect_same_batches(index, model)
      }
      :search(required, groups) => {
        query = Query { required: widened(required), alternatives: groups.map(widened) }
        expect_same_search(index, model, query)
      }
    }
  }

  expect_same_batches(index, model)
  for term in 0..24 {
    expect_same_search(index, model, Query { required: [u64(term)] })
  }

  for term in Set.of(model.marked_at.flat_map(marked => marked.keys())) {
    expect_same_search(index, model, Query { required: [term, (term + 1) % 24] })
  }

  index
}

type SmallSize = Int where 1 <= it <= 130
type FewBits = Int where 1 <= it <= 5

test "the index agrees with the model" (
  signature_bits: SmallSize,
  bits_per_term: FewBits,
  max_fill_percent: Percent,
  steps: List<Step>,
) {
  _ = run(Settings { signature_bits, bits_per_term, max_fill_percent }, steps)
}

fn random_terms(edit rng: random.Rng, most: Int) -> List<Term> {
  List.filled_by(rng.below(most + 1), _ => Term(rng.below(24)))
}

fn random_step(edit rng: random.Rng) -> Step {
  match rng.below(100) {
    0..=1 => {
      required = random_terms(edit rng, 2)
      :search(required, List.filled_by(rng.below(3), _ => random_terms(edit rng, 3)))
    }
    2..=3 => {
      from = rng.below(600)
      :combine(from, from + rng.below(300), if rng.chance(0.7) { none } else { some(45) })
    }
    4 => :reload
    5..=29 => :seal
    else => :add(random_terms(edit rng, 5))
  }
}

// Generated lists are too short to fill a tile of 64 batches.
test "the index agrees with the model over several tiles" {
  var rng = random.new(each(0..4))
  steps = List.filled_by(900, _ => random_step(edit rng))
  index = run(Settings { signature_bits: 40, bits_per_term: 2, max_fill_percent: 30 }, steps)
  expect index.batches.size > 128
}

// A block has 2,048 batches. These ranges start and end inside blocks, and on their edges.
test "the index agrees with the model over several blocks" {
  set_time_limit(120s)
  (from, before) = each((0, 9000), (700, 2500), (2048, 4096), (2047, 2050), (4100, 4400))
  var rng = random.new(from), steps = List<Step>()
  for _ in 0..4500 { steps.extend([:add(random_terms(edit rng, 3)), :seal]) }
  steps.extend([:add([1]), :search([], [[2, 3, 4], [5, 6, 7, 8]]), :reload])
  steps.extend([:combine(from, before, some(12)), :add([2]), :seal, :reload])
  index = run(Settings { signature_bits: 70, bits_per_term: 3 }, steps)
  expect index.batches.size > 2048
}

// A batch may fail any number of these groups, so its count of failures needs several digits.
test "the index agrees with the model on many groups that share terms" {
  var rng = random.new(each(0..3)), steps = List<Step>()
  for _ in 0..150 { steps.extend([:add(random_terms(edit rng, 12)), :seal]) }
  for count in 2..=17 {
    steps.push(:search([], List.filled_by(count, _ => random_terms(edit rng, 8) + [0])))
  }

  _ = run(Settings { signature_bits: 130, bits_per_term: 2 }, steps)
}

test "the index agrees with the model at the default settings" {
  var rng = random.new(1)
  _ = run(Settings {}, List.filled_by(300, _ => random_step(edit rng)))
}

// Marks come and go on a few terms, which records and queries often have.
fn marking_step(edit rng: random.Rng, records: Int, change_percent: Int) -> Step {
  if rng.below(100) < change_percent {
    term = Term(rng.below(4))
    return if rng.chance(0.7) { :mark(term) } else { :unmark(term) }
  }

  match rng.below(100) {
    0..=11 => {
      required = early_terms(edit rng, rng.below(3))
      :search(required, List.filled_by(rng.below(4), _ => early_terms(edit rng, 1 + rng.below(3))))
    }
    12..=13 => {
      from = rng.below(records + 1)
      :combine(from, from + rng.below(20), if rng.chance(0.7) { none } else { some(70) })
    }
    14..=15 => :reload
    16..=39 => :seal
    else => :add(early_terms(edit rng, rng.below(5)))
  }
}

fn early_terms(edit rng: random.Rng, count: Int) -> List<Term> {
  List.filled_by(count, _ => Term(rng.below(8)))
}

test "the index agrees with the model while marks come and go" {
  set_time_limit(120s)
  (signature_bits, change_percent) = (each(40, 500), each(2, 15, 60))
  var rng = random.new(each(0..2))
  steps = List.filled_by(1000, at => marking_step(edit rng, at / 2, change_percent))
  index = run(Settings { signature_bits, bits_per_term: 2 }, steps)
  expect index.batches.size > 32
}

// The marks change inside batches and between them, and on both sides of a mask's words.
test "the index agrees with the model when marks last for many batches" {
  changes: List<Int> = each([0, 126], [127, 129], [128, 256], [3, 5, 7, 385, 390], [255, 257, 384])
  var steps = List<Step>()
  for record in 0..400 {
    if changes.find(record) is some(at) {
      steps.push(if at % 2 == 0 { :mark(0) } else { :unmark(0) })
    }

    steps.push(:add([Term(record % 2)]))
    if record % 2 == 1 { steps.push(:seal) }
  }

  steps.extend([:search([0, 1], []), :combine(120, 134, none), :reload])
  _ = run(Settings { signature_bits: 130, bits_per_term: 3 }, steps)
}

// With few records kept, the open batch is often partly forgotten. With many, the tiles move down
// by any amount.
test "the index agrees with the model while old records are forgotten" {
  set_time_limit(120s)
  (kept, change_percent) = (each(0, 3, 20, 300), each(0, 15, 60))
  var rng = random.new(kept + change_percent), steps = List<Step>(), records = 0
  while records < 600 {
    step = marking_step(edit rng, records, change_percent)
    if step is :add(_) { records += 1 }
    steps.push(step)
    if rng.chance(0.1) {
      steps.push(:forget(records - kept + rng.below(4) - 2))
      steps.push(:search(early_terms(edit rng, 2), []))
    }
  }

  index = run(Settings { signature_bits: each(40, 500), bits_per_term: 2 }, steps)
  expect index.first_kept() > 200
}

test "the index agrees with the model when it forgets part of several blocks" {
  set_time_limit(120s)
  before = each(1, 2048, 2117)
  var rng = random.new(before), steps = List<Step>()
  for _ in 0..4500 { steps.extend([:add(random_terms(edit rng, 3)), :seal]) }
  steps.extend([:add([1]), :forget(before), :add([2]), :seal, :reload])
  index = run(Settings { signature_bits: 70, bits_per_term: 3 }, steps)
  expect index.batches.size > 2048
}
