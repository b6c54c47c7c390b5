// Compares the estimate of false leads with the truth, when batches are paired.

import random
import ./batchsig { Index, Query, Settings, Span }

const family_count = 20
const batch_count = 800

// The nth search is for terms of family n. Its errors are marked, and its absent terms are in no
// record.
type Word = error | error_2 | error_3 | warning | host | host_2 | host_3 | absent | absent_2

fn Word.term(self, family: Int) -> u64 { u64(family * 100 + Int(self)) }

const errors: List<Word> = [:error, :error_2, :error_3]
const hosts: List<Word> = [:host, :host_2, :host_3]

// When the errors are marked.
type Period = throughout | old_half | new_half

fn Period.has(self, batch: Int) -> Bool {
  self is :throughout or (self is :old_half) == (batch < batch_count / 2)
}

type Stream { index: Index, records: List<List<u64>> = [], is_marked: List<Bool> = [] }

fn Stream.add(edit self, terms: List<u64>, is_marked: Bool) {
  @index.add(terms)
  @records.push(terms)
  @is_marked.push(is_marked)
}

// Most of a batch's errors come with no host. If `is_combined`, the old half ends up more crowded.
fn Stream.new(period: Period, is_combined: Bool) -> Stream {
  var rng = random.new(1)
  var stream = Stream { index: Index.new(Settings { signature_bits: 4096, bits_per_term: 4 }) }
  for batch in 0..batch_count {
    is_marked = period.has(batch)
    for family in 0..family_count {
      for word in errors {
        if is_marked {
          stream.index.mark(word.term(family))
        } else {
          stream.index.unmark(word.term(family))
        }
      }
    }

    var terms = 0
    for family in 0..family_count {
      if rng.chance(0.5) { continue }
      for word in errors + hosts + [:warning] {
        if rng.chance(if word is :warning { 0.2 } else { 0.8 }) {
          stream.add([word.term(family)], is_marked)
          terms += 1
        }
      }

      if rng.chance(0.1) {
        words = [errors[rng.below(3)], hosts[rng.below(3)], hosts[rng.below(3)]]
        stream.add(words.map(word => word.term(family)), is_marked)
      }
    }

    crowd = (if is_combined and batch < batch_count / 2 { 480 } else { 640 }) - terms
    stream.add(List.filled_by(crowd, n => u64(1_000_000 + batch * 1000 + n)), is_marked)
    stream.index.seal()
    if is_combined and batch + 1 == batch_count / 2 {
      stream.index.combine(before: stream.records.size, max_fill_percent: 65)
    }
  }

  stream
}

// Whether a span would be returned if its signature had nothing by chance.
fn Stream.is_real(self, span: Span, groups: [List<u64>]) -> Bool {
  asked = groups.flatten()
  records = @records[span.start..span.end].filter(
    terms => terms.size <= 3 and asked.any(term => terms.has(term))
  )
  is_paired = @is_marked[span.start..span.end].all(is_marked => is_marked)
  groups.all(group => group.any(term => groups.all(others => others.any(other => {
    if is_paired and min(term % 100, other % 100) < 3 {
      records.any(terms => terms.has(term) and terms.has(other))
    } else {
      records.any(terms => terms.has(term)) and records.any(terms => terms.has(other))
    }
  }))))
}

const shapes: List<List<List<Word>>> = [
  [[:error], [:host]],
  [[:error], [:absent]],
  [[:error], [:error_2]],
  [[:error], [:host], [:host_2]],
  [[:error], [:error_2], [:host]],
  [[:error], [:host, :host_2, :host_3]],
  [[:error], [:absent, :absent_2]],
  [[:error], [:error_2], [:host, :host_2]],
  [[:error], [:host, :host_2], [:host, :host_3]],
  [[:host], [:error, :error_2, :error_3]],
  [[:host], [:host_2], [:error, :error_2]],
  [[:host], [:error, :warning]],
  [[:host], [:error, :absent]],
  [[:absent], [:error, :warning]],
  [[:host], [:error, :absent], [:error, :absent_2]],
  [[:host, :host_2], [:error, :error_2]],
  [[:error, :absent], [:error, :absent_2]],
  [[:error, :error_2], [:error_2, :error_3]],
  [[:error], [:error_2, :warning], [:host, :host_2, :host_3, :absent, :absent_2]],
  [[:error, :error_2], [:error, :host_2], [:host, :error_2], [:host, :host_2]],
]

test "the estimates add up to about the truth, whenever the terms were marked" {
  set_time_limit(120s)
  stream = Stream.new(each(Period.all), is_combined: each(false, true))
  for shape in shapes {
    var estimated = 0.0, actual = 0
    for family in 0..family_count {
      groups = shape.map(words => words.map(word => word.term(family)))
      leads = stream.index.search(Query { alternatives: groups })
      estimated += leads.false_leads
      actual += leads.spans.count(span => not stream.is_real(span, groups))
    }

    // The 25 allows for chance, when there are few false leads.
    expect (estimated - F64(actual)).abs() <= 0.3 * F64(actual) + 25.0
  }
}

test "a pair that's in every batch gives next to no false leads" {
  var index = Index.new()
  index.mark(9)
  for record in 0..200_000 {
    index.add([u64(100 + record), 1, if record % 500 == 0 { 9 } else { 8 }])
  }

  leads = index.search(Query { required: [1, 9] })
  expect leads.spans.size > 50 and leads.false_leads < 0.1
}

test "a term's marks don't change the estimate of a query that doesn't need its pairs" {
  var marked = Index.new(), unmarked = Index.new()
  marked.mark(9)
  for record in 0..200_000 {
    marked.add([u64(100 + record), 1])
    unmarked.add([u64(100 + record), 1])
  }

  for n in 0..100 {
    id = u64(100 + n * 4000)
    for query in [Query { required: [id, 1] }, Query { alternatives: [[id, 9]] }] {
      expect marked.search(query) == unmarked.search(query)
    }
  }
}
