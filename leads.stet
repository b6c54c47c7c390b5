// Turns a mask of the batches that passed a search into their spans, and an estimate of how many
// are false leads. Either way of doing so reads each batch once.

import masks
import ./batch { Batch, Span, cover_stream }
import ./crowding { Crowding }
import ./estimate { Clause }
import ./flukes { is_chance, lanes }
import ./mask

// `searched` is a mask of all the batches that were tried, and `found` of those that passed.
pub fn collect(
  batches: [Batch],
  crowding: Crowding,
  clauses: [Clause],
  searched: [u64],
  found: [u64],
) -> (List<Span>, F64) {
  require found.size == batches.size.ceil_div(64), crowding.size() == batches.size - 1
  proved require cover_stream(batches), is_within(found, batches)
  proved require every clause in clauses { clause.passed.size == searched.size }
  proved require every batch in batches { batch.set_bits <= crowding.settings.signature_bits }
  claim lists_up_to(result.0, batches, found, batches.size)
  claim 0.0 <= result.1 <= F64(result.0.size)

  count = mask.count_columns(found)
  if found.all(word => word == 0) { return ([], 0.0) }

  settings = crowding.settings
  conditions = estimate.conditions(clauses, searched)

  // A table costs about as much as this many leads.
  if count > settings.signature_bits / 2 + batches.size / 8
      and estimate.false_chances(settings, conditions, crowding.spread(batches, found))
        is some(chances)
      and spans_and_total(batches, found, count, chances) is some(answer) {
    return answer
  }

  (spans, set_bits) = spans_and_set_bits(batches, found, count)
  (spans, estimate.false_leads(settings, conditions, set_bits))
}

simd fn spans_and_set_bits(batches: [Batch], found: [u64], count: Size) -> (List<Span>, List<F64>) {
  proved require cover_stream(batches), is_within(found, batches)
  claim lists_up_to(result.0, batches, found, batches.size)
  claim result.1.size == result.0.size and every bits in result.1 {
    any batch in batches { identical(bits, F64(batch.set_bits)) }
  }

  var listed = Listed { set_bits: [] }
  listed.set_bits.reserve_exact(count + lanes)
  spans = pick(batches, found, count, edit listed)
  (spans, listed.set_bits)
}

// `chances` says how likely a lead is to be false, by its number of set bits. It's meant to reach
// the fullest lead, but that depends on rounding. If it doesn't, this returns none, and the search
// goes the other way.
simd fn spans_and_total(
  batches: [Batch],
  found: [u64],
  count: Size,
  chances: [F64],
) -> (List<Span>, F64)? {
  proved require cover_stream(batches), is_within(found, batches)
  proved require has_chances(chances, batches)
  claim if result is some((spans, total)) {
    lists_up_to(spans, batches, found, batches.size) and 0.0 <= total <= F64(spans.size)
  }

  var total = Total { chances }
  spans = pick(batches, found, count, edit total)
  if total.is_short { none } else { (spans, total.sum) }
}

// What a search keeps of its leads' numbers of set bits.
trait Notes {
  note(edit self, set_bits: Size)

  // Whether these could be the notes on `count` of the batches.
  spec could_be_of(self, batches: [Batch], count: Int) -> Bool
}

type Listed { set_bits: List<F64> }

Listed is Notes {
  inline fn note(edit self, set_bits: Size) { @set_bits.push(F64(set_bits)) }

  spec fn could_be_of(self, batches: [Batch], count: Int) -> Bool {
    @set_bits.size == count and every bits in @set_bits {
      any batch in batches { identical(bits, F64(batch.set_bits)) }
    }
  }
}

type Total { chances: [F64], sum: F64 = 0.0, is_short: Bool = false }

Total is Notes {
  inline fn note(edit self, set_bits: Size) {
    claim every count in 0..Size.max_items() {
      if @chances.get(set_bits) is some(chance)
          and is_chance(chance)
          and 0.0 <= old @sum <= F64(count) {
        0.0 <= @sum <= F64(count + 1)
      }
    } by {
      estimate.adds_within(old @sum, @chances[set_bits], count)
    }

    if @chances.get(set_bits) is some(chance) { @sum += chance } else { @is_short = true }
  }

  spec fn could_be_of(self, batches: [Batch], count: Int) -> Bool {
    has_chances(@chances, batches) and 0 <= count <= Size.max_items() and 0.0 <= @sum <= F64(count)
  }
}

spec fn has_chances(chances: [F64], batches: [Batch]) -> Bool {
  every batch in batches {
    if chances.get(batch.set_bits) is some(chance) { is_chance(chance) }
  }
}

// Adds a batch's span to the spans, and notes its number of set bits.
inline fn take_lead<N: Notes>(
  edit spans: List<Span>,
  edit notes: N,
  batches: [Batch],
  batch: Batch,
) {
  proved require batches.has(batch), notes.could_be_of(batches, spans.size)
  claim spans == old spans + [batch.records] and notes.could_be_of(batches, spans.size)

  spans.push(batch.records)
  notes.note(batch.set_bits)
}

// Returns the span of each of the mask's `count` batches, and notes its number of set bits.
inline fn pick<N: Notes>(batches: [Batch], found: [u64], count: Size, edit notes: N) -> List<Span> {
  proved require cover_stream(batches), is_within(found, batches), notes.could_be_of(batches, 0)
  claim lists_up_to(result, batches, found, batches.size)
    and notes.could_be_of(batches, result.size)

  var spans = List<Span>()
  spans.reserve_exact(count)
  whole = batches.size / 64
  for at, word in found[..whole] {
    if word == u64.max_value() {
      for bit, batch in batches[at * 64..at * 64 + 64] {
        invariant lists_up_to(spans, batches, found, at * 64 + bit)

        take_lead(edit spans, edit notes, batches, batch)
      }
    } else {
      pick_word(edit spans, batches, found, at, 64, edit notes)
    }
  }

  if whole < found.size {
    pick_word(edit spans, batches, found, whole, batches.size % 64, edit notes)
  }

  spans
}

// Does that for one word of the mask, which covers `size` batches.
inline fn pick_word<N: Notes>(
  edit spans: List<Span>,
  batches: [Batch],
  found: [u64],
  at: Size,
  size: Size,
  edit notes: N,
) {
  proved require cover_stream(batches), is_within(found, batches), at < found.size
  proved require size == min(batches.size - at * 64, 64),
    lists_up_to(spans, batches, found, at * 64)
  proved require notes.could_be_of(batches, spans.size)
  claim lists_up_to(spans, batches, found, at * 64 + size)
    and notes.could_be_of(batches, spans.size)

  part = batches[at * 64..at * 64 + size]
  var rest = found[at]
  spec var from = 0
  while rest != 0 {
    invariant 0 <= from <= size and lists_up_to(spans, batches, found, at * 64 + from)
    invariant every bit in 0..64 {
      has_bit(rest, bit) == (bit >= from and has_bit(found[at], bit))
    }

    bit = masks.first_set_bit(rest)
    prove mask.has(found, at * 64 + bit)
    take_lead(edit spans, edit notes, batches, part[bit])
    rest = masks.clear_first_set_bit(rest)
    spec from = bit + 1
  }
}

// Whether the mask has a bit for each batch, and no others are set.
pub spec fn is_within(found: [u64], batches: [Batch]) -> Bool {
  found.size == (batches.size + 63) / 64
    and every column in batches.size..found.size * 64 { not mask.has(found, column) }
}

// Whether the spans are exactly those of the mask's batches before number `end`, in order.
pub spec fn lists_up_to(spans: [Span], batches: [Batch], found: [u64], end: Int) -> Bool {
  0 <= end <= batches.size
    and (every span in spans {
      any column in 0..end { mask.has(found, column) and span == batches[column].records }
    })
    and (every column in 0..end {
      if mask.has(found, column) {
        any span in spans { span == batches[column].records }
      }
    })
    and every later, span in spans {
      every at in 0..later { spans[at].end <= span.start }
    }
}
