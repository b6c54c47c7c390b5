// Turns a mask of the batches that passed a search into their spans, and an estimate of how many
// are false leads. Either way of doing so reads each batch once.

import masks
import ./batch { Batch, Span, cover_stream }
import ./crowding { Crowding }
import ./estimate { Clause }
import ./flukes { lanes }
import ./mask

// `searched` is a mask of all the batches that were tried, and `found` of those that passed.
pub fn collect(
  batches: [Batch],
  crowding: Crowding,
  clauses: [Clause],
  searched: [u64],
  found: [u64],
) -> (List<Span>, F64) {
  require found.size == batches.size.ceil_div(64), crowding.size() == batches.size - 1
  proved require cover_stream(batches), is_within(found, batches)
  proved require every clause in clauses { clause.passed.size == searched.size }
  claim lists_up_to(result.0, batches, found, batches.size)

  count = mask.count_columns(found)
  if found.all(word => word == 0) { return ([], 0.0) }

  settings = crowding.settings
  conditions = estimate.conditions(clauses, searched)

  // A table costs about as much as this many leads.
  if count > settings.signature_bits / 2 + batches.size / 8
      and estimate.false_chances(settings, conditions, crowding.spread(batches, found))
        is some(chances)
      and spans_and_total(batches, found, count, chances) is some(answer) {
    return answer
  }

  (spans, set_bits) = spans_and_set_bits(batches, found, count)
  (spans, estimate.false_leads(settings, conditions, set_bits))
}

simd fn spans_and_set_bits(batches: [Batch], found: [u64], count: Size) -> (List<Span>, List<F64>) {
  proved require cover_stream(batches), is_within(found, batches)
  claim lists_up_to(result.0, batches, found, batches.size)

  var set_bits = List<F64>()
  set_bits.reserve_exact(count + lanes)
  spans = pick(batches, found, count, bits => set_bits.push(F64(bits)))
  (spans, set_bits)
}

// `chances` says how likely a lead is to be false, by its number of set bits. It's meant to reach
// the fullest lead, but that depends on rounding. If it doesn't, this returns none, and the search
// goes the other way.
simd fn spans_and_total(
  batches: [Batch],
  found: [u64],
  count: Size,
  chances: [F64],
) -> (List<Span>, F64)? {
  proved require cover_stream(batches), is_within(found, batches)
  claim if result is some((spans, _)) { lists_up_to(spans, batches, found, batches.size) }

  var total = 0.0, is_short = false
  spans = pick(batches, found, count, bits => {
    if chances.get(bits) is some(chance) { total += chance } else { is_short = true }
  })

  if is_short { none } else { (spans, total) }
}

// Returns the span of each of the mask's `count` batches, and passes its number of set bits to
// `note`.
inline fn pick(batches: [Batch], found: [u64], count: Size, note: fn(Size)) -> List<Span> {
  proved require cover_stream(batches), is_within(found, batches)
  claim lists_up_to(result, batches, found, batches.size)

  var spans = List<Span>()
  spans.reserve_exact(count)
  whole = batches.size / 64
  for at, word in found[..whole] {
    if word == u64.max_value() {
      for bit, batch in batches[at * 64..at * 64 + 64] {
        invariant lists_up_to(spans, batches, found, at * 64 + bit)

        spans.push(batch.records)
        note(batch.set_bits)
      }
    } else {
      pick_word(edit spans, batches, found, at, 64, note)
    }
  }

  if whole < found.size {
    pick_word(edit spans, batches, found, whole, batches.size % 64, note)
  }

  spans
}

// Does that for one word of the mask, which covers `size` batches.
inline fn pick_word(
  edit spans: List<Span>,
  batches: [Batch],
  found: [u64],
  at: Size,
  size: Size,
  note: fn(Size),
) {
  proved require cover_stream(batches), is_within(found, batches), at < found.size
  proved require size == min(batches.size - at * 64, 64),
    lists_up_to(spans, batches, found, at * 64)
  claim lists_up_to(spans, batches, found, at * 64 + size)

  part = batches[at * 64..at * 64 + size]
  var rest = found[at]
  spec var from = 0
  while rest != 0 {
    invariant 0 <= from <= size and lists_up_to(spans, batches, found, at * 64 + from)
    invariant every bit in 0..64 {
      has_bit(rest, bit) == (bit >= from and has_bit(found[at], bit))
    }

    bit = masks.first_set_bit(rest)
    prove mask.has(found, at * 64 + bit)
    spans.push(part[bit].records)
    note(part[bit].set_bits)
    rest = masks.clear_first_set_bit(rest)
    spec from = bit + 1
  }
}

// Whether the mask has a bit for each batch, and no others are set.
pub spec fn is_within(found: [u64], batches: [Batch]) -> Bool {
  found.size == (batches.size + 63) / 64
    and every column in batches.size..found.size * 64 { not mask.has(found, column) }
}

// Whether the spans are exactly those of the mask's batches before number `end`, in order.
pub spec fn lists_up_to(spans: [Span], batches: [Batch], found: [u64], end: Int) -> Bool {
  0 <= end <= batches.size
    and (every span in spans {
      any column in 0..end { mask.has(found, column) and span == batches[column].records }
    })
    and (every column in 0..end {
      if mask.has(found, column) {
        any span in spans { span == batches[column].records }
      }
    })
    and every later, span in spans {
      every at in 0..later { spans[at].end <= span.start }
    }
}
