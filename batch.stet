// Records are numbered from 0, in the order that they were added.

// The records from `start` up to, but not including, `end`.
pub data Span { start: Size, end: Size } where start <= end

pub fn Span.size(self) -> Size { @end - @start }

pub fn Span.has(self, record: Int) -> Bool { @start <= record < @end }

// A run of records that share a signature, and how many of that signature's bits are set.
pub data Batch { records: Span, set_bits: Size }

pub fn Batch.empty_at(start: Size) -> Batch {
  Batch { records: Span { start, end: start }, set_bits: 0 }
}
