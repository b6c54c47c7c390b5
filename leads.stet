// Turns a mask of the batches that passed a search into their spans.

import masks
import ./batch { Batch, Span, cover_stream }
import ./mask

pub simd fn collect(batches: [Batch], found: [u64]) -> List<Span> {
  proved require cover_stream(batches), is_mask_of(found, batches)
  claim lists_up_to(result, batches, found, batches.size)

  var spans = List<Span>()
  if mask.is_empty(found) { return spans }
  spans.reserve_exact(mask.count_columns(found))
  whole = batches.size / 64
  for at, word in found[..whole] {
    if word == u64.max_value() {
      for bit, batch in batches[at * 64..at * 64 + 64] {
        invariant lists_up_to(spans, batches, found, at * 64 + bit)

        spans.push(batch.records)
      }
    } else {
      pick_word(edit spans, batches, found, at, 64)
    }
  }

  if whole < found.size {
    pick_word(edit spans, batches, found, whole, batches.size % 64)
  }

  spans
}

// Adds the spans for one word of the mask, which covers `size` batches.
inline fn pick_word(edit spans: List<Span>, batches: [Batch], found: [u64], at: Size, size: Size) {
  proved require cover_stream(batches), is_mask_of(found, batches), at < found.size
  proved require size == min(batches.size - at * 64, 64),
    lists_up_to(spans, batches, found, at * 64)
  claim lists_up_to(spans, batches, found, at * 64 + size)

  part = batches[at * 64..at * 64 + size]
  var rest = found[at]
  spec var from = 0
  while rest != 0 {
    invariant 0 <= from <= size and lists_up_to(spans, batches, found, at * 64 + from)
    invariant every bit in 0..64 {
      has_bit(rest, bit) == (bit >= from and has_bit(found[at], bit))
    }

    bit = masks.first_set_bit(rest)
    prove mask.has(found, at * 64 + bit)
    spans.push(part[bit].records)
    rest = masks.clear_first_set_bit(rest)
    spec from = bit + 1
  }
}

// Whether the mask has a bit for each batch, and no others are set.
pub spec fn is_mask_of(found: [u64], batches: [Batch]) -> Bool {
  found.size == (batches.size + 63) / 64
    and every column in batches.size..found.size * 64 { not mask.has(found, column) }
}

// Whether the spans are exactly those of the mask's batches before number `end`, in order.
pub spec fn lists_up_to(spans: [Span], batches: [Batch], found: [u64], end: Int) -> Bool {
  0 <= end <= batches.size
    and (every span in spans {
      any column in 0..end { mask.has(found, column) and span == batches[column].records }
    })
    and (every column in 0..end {
      if mask.has(found, column) {
        any span in spans { span == batches[column].records }
      }
    })
    and every later, span in spans {
      every at in 0..later { spans[at].end <= span.start }
    }
}
