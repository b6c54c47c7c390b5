// Records are numbered from 0, in the order that they were added.

// The records from `start` up to, but not including, `end`.
pub data Span { start: Size, end: Size } where start <= end

pub fn Span.size(self) -> Size { @end - @start }

pub fn Span.has(self, record: Int) -> Bool { @start <= record < @end }

// A run of records that share a signature, and how many of that signature's bits are set.
pub data Batch { records: Span, set_bits: Size }

internal fn Batch.empty_at(start: Size) -> Batch {
  Batch { records: Span { start, end: start }, set_bits: 0 }
}

// Whether a batch has no more bits set than it may. Only a lone record may go over the limit.
internal fn Batch.keeps_to(self, limit: Size) -> Bool {
  match @records.size() {
    0 => @set_bits == 0
    1 => true
    else => @set_bits <= limit
  }
}

// Whether the batches follow each other with no gap or overlap, and none but the last is empty.
pub spec fn cover_stream(batches: [Batch]) -> Bool {
  batches.size > 0
    and (every at in 1..batches.size { batches[at].records.start == batches[at - 1].records.end })
    and (every at in 0..batches.size - 1 { batches[at].records.start < batches[at].records.end })
    and every later in 0..batches.size {
      every at in 0..later { batches[at].records.end <= batches[later].records.start }
    }
}

pub proof fn some_batch_has(batches: [Batch], record: Int) {
  require cover_stream(batches)
  claim if batches[0].records.start <= record < batches[batches.size - 1].records.end {
    any batch in batches { batch.records.has(record) }
  }

  if batches.size > 1 { some_batch_has(batches[..batches.size - 1], record) }
}

pub proof fn has_enough_records(batches: [Batch]) {
  require cover_stream(batches)
  claim batches.size - 1 <= batches[batches.size - 1].records.start - batches[0].records.start

  if batches.size > 1 { has_enough_records(batches[..batches.size - 1]) }
}
