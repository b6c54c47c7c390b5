// Turns a mask of the batches that passed a search into their spans, and an estimate of how many
// are false leads. Either way of doing so reads each batch once.

import ./batch { Batch, Span }
import ./crowding { Crowding }
import ./estimate { Clause }
import ./flukes { lanes }
import ./mask

// `searched` is a mask of all the batches that were tried, and `found` of those that passed.
pub fn collect(
  batches: [Batch],
  crowding: Crowding,
  clauses: [Clause],
  searched: [u64],
  found: [u64],
) -> (List<Span>, F64) {
  require found.size == batches.size.ceil_div(64)

  count = mask.count_columns(found)
  if count == 0 { return ([], 0.0) }

  settings = crowding.settings
  conditions = estimate.conditions(clauses, searched)

  // A table costs about as much as this many leads.
  if count > settings.signature_bits / 2 + batches.size / 8
      and estimate.false_chances(settings, conditions, crowding.spread(batches, found))
        is some(chances) {
    return spans_and_total(batches, found, count, chances)
  }

  (spans, set_bits) = spans_and_set_bits(batches, found, count)
  (spans, estimate.false_leads(settings, conditions, set_bits))
}

simd fn spans_and_set_bits(batches: [Batch], found: [u64], count: Size) -> (List<Span>, List<F64>) {
  var spans = List<Span>(), set_bits = List<F64>()
  spans.reserve_exact(count)
  set_bits.reserve_exact(count + lanes)
  mask.visit(found, batches, batch => {
    spans.push(batch.records)
    set_bits.push(F64(batch.set_bits))
  })

  (spans, set_bits)
}

// `chances` says how likely a lead is to be false, by its number of set bits.
simd fn spans_and_total(
  batches: [Batch],
  found: [u64],
  count: Size,
  chances: [F64],
) -> (List<Span>, F64) {
  var spans = List<Span>(), total = 0.0
  spans.reserve_exact(count)
  mask.visit(found, batches, batch => {
    spans.push(batch.records)
    total += chances.get(batch.set_bits) else panic("the table reaches the fullest lead")
  })

  (spans, total)
}
