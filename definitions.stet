// The words that the claims in batchsig.stet and proved.stet are written in. None of this is ever
// compiled.

part of batchsig

// Whether a batch's signature has all of a term's bits.
pub spec fn Index.seems_to_have(self, column: Int, term: u64) -> Bool {
  every n in 0..@settings.bits_per_term { @has_bit(@settings.row(term, n), column) }
}

pub spec fn Index.has_bit(self, row: Int, column: Int) -> Bool {
  if column == @batches.size - 1 { @open.bits.get(row) == 1 } else { @grid.has(row, column) }
}

// Whether the oldest batch is known to have lost some of its records.
pub spec fn Index.is_partly_forgotten(self) -> Bool { @is_partly_forgotten }

pub spec fn Index.is_marked(self, term: u64) -> Bool { marking.is_marked(@marking.histories, term) }

pub spec fn Index.was_marked(self, term: u64, record: Int) -> Bool {
  marking.was_marked(@marking.histories, term, record)
}

// Whether a batch has records, and the term was marked when each was added.
pub spec fn Index.is_paired(self, column: Int, term: u64) -> Bool {
  @batches.get(column) is some(batch) and marking.is_paired(@marking.histories, term, batch.records)
}

pub spec fn Index.go_together(self, column: Int, term: u64, other: u64) -> Bool {
  term == other
    or not (@is_paired(column, term) or @is_paired(column, other))
    or @seems_to_have(column, pair(term, other))
}

// Whether a batch's signature fits a query.
pub spec fn Index.passes(self, column: Int, query: Query) -> Bool {
  (every term in query.required { @backs(column, term, query) })
    and every group in query.alternatives {
      any term in group { @backs(column, term, query) }
    }
}

// Whether a batch seems to have a term, and a partner for it from each of the query's groups. In
// its own group, that can be the term itself.
pub spec fn Index.backs(self, column: Int, term: u64, query: Query) -> Bool {
  @seems_to_have(column, term)
    and (every other in query.required { @is_partner(column, term, other) })
    and every group in query.alternatives {
      any other in group { @is_partner(column, term, other) }
    }
}

pub spec fn Index.is_partner(self, column: Int, term: u64, other: u64) -> Bool {
  @seems_to_have(column, other) and @go_together(column, term, other)
}

spec fn Index.seems_to_meet(self, column: Int, clauses: [List<u64>]) -> Bool {
  every clause in clauses {
    any term in clause { @seems_to_have(column, term) }
  }
}

// Whether the record has been added and is kept, and its batch's signature has the term.
pub spec fn Index.summarizes(self, record: Int, term: u64) -> Bool {
  @first_kept() <= record < @record_count() and every column, batch in @batches {
    if batch.records.has(record) { @seems_to_have(column, term) }
  }
}

// The same for all of a record's terms, and for the pairs of those that were marked for it.
pub spec fn Index.summarizes_all(self, record: Int, terms: [u64]) -> Bool {
  @first_kept() <= record < @record_count()
    and (every term in terms { @summarizes(record, term) })
    and every term in terms {
      every other in terms {
        if other != term and @was_marked(term, record) { @summarizes(record, pair(term, other)) }
      }
    }
}

// Whether this index still summarizes all that an earlier one did, and expects no more pairs.
pub spec fn Index.keeps_all_of(self, earlier: Index) -> Bool {
  @settings == earlier.settings
    and @first_kept() == earlier.first_kept()
    and @is_partly_forgotten == earlier.is_partly_forgotten
    and (every record: Int {
      every term: u64 {
        if earlier.summarizes(record, term) { @summarizes(record, term) }
      }
    })
    and earlier.record_count() <= @record_count()
    and every record in 0..earlier.record_count() {
      every term: u64 {
        if @was_marked(term, record) { earlier.was_marked(term, record) }
      }
    }
}

// Whether this index has just the batches of an earlier one that aren't wholly forgotten, with
// their signatures, and no forgotten record in their spans. The open one stays, even if it's empty.
pub spec fn Index.is_rest_of(self, earlier: Index) -> Bool {
  gone = earlier.batches.size - @batches.size
  @settings == earlier.settings
    and gone >= 0
    and (every batch in earlier.batches[..gone] { batch.records.end <= @first_kept() })
    and every column, batch in @batches {
      was = earlier.batches[gone + column]
      batch.records.start == max(was.records.start, @first_kept())
        and batch.records.end == was.records.end
        and batch.set_bits == (if batch.records.size() > 0 { was.set_bits } else { 0 })
        and every row in 0..@settings.signature_bits {
          @has_bit(row, column)
            == (batch.records.size() > 0 and earlier.has_bit(row, gone + column))
        }
    }
}

// A record, and the terms that were marked when it was added. Only claims use this.
pub data Entry { terms: List<u64>, marked: List<u64> }

// Whether one of the record's terms or pairs sets this row's bit.
pub spec fn Entry.sets(self, settings: Settings, row: Int) -> Bool {
  opaque
  settings.sets(@terms, row) or any term in @terms {
    any other in @terms {
      @marked.has(term)
        and other != term
        and any n in 0..settings.bits_per_term { settings.row(pair(term, other), n) == row }
    }
  }
}

spec fn Entry.sets_like(self, settings: Settings, terms: [u64]) -> Bool {
  every row in 0..settings.signature_bits { @sets(settings, row) == settings.sets(terms, row) }
}

// Whether the stream's next record has these terms, and the marks that the index has now.
pub spec fn Index.is_next(self, stream: [Entry], terms: [u64]) -> Bool {
  stream.get(@record_count()) is some(entry)
    and entry.terms == terms
    and every term: u64 { entry.marked.has(term) == @is_marked(term) }
}

// Whether this is an index of the stream's first records: each signature has exactly the bits that
// its own records set. For the oldest batch, those begin at `since`, and some may be forgotten.
pub spec fn Index.follows(self, stream: [Entry], since: Size) -> Bool {
  since <= @first_kept() and @record_count() <= stream.size and every column, batch in @batches {
    every row in 0..@settings.signature_bits {
      @has_bit(row, column) == is_set_by(@settings, stream, @sources(batch.records, since), row)
    }
  }
}

// The records that a batch's signature was made from, given its span.
pub spec fn Index.sources(self, span: Span, since: Size) -> Span {
  Span {
    start: if span.start == @first_kept() { min(since, span.start) } else { span.start },
    end: span.end,
  }
}

// What becomes of `since` when an earlier index forgets records.
pub spec fn Index.since_after(self, earlier: Index, since: Size) -> Size {
  if @first_kept() == earlier.first_kept() { return since }
  if @first_kept() == @record_count() { return @first_kept() }
  was = earlier.batches.get(earlier.batches.size - @batches.size) else return since
  earlier.sources(was.records, since).start
}

pub spec fn is_set_by(settings: Settings, stream: [Entry], span: Span, row: Int) -> Bool {
  any record, entry in stream {
    span.start <= record < span.end and entry.sets(settings, row)
  }
}

// Whether the index has made up no mark on a kept record, and has lost none that lasted to the end
// of a batch.
pub spec fn Index.follows_marks(self, stream: [Entry]) -> Bool {
  @record_count() <= stream.size
    and (every term: u64 {
      every record in @first_kept()..@record_count() {
        if @was_marked(term, record) { stream[record].marked.has(term) }
      }
    })
    and every term: u64 {
      every batch in @batches {
        every record in batch.records.start..batch.records.end {
          if is_marked_from(stream, record, batch.records.end, term) { @was_marked(term, record) }
        }
      }
    }
}

pub spec fn is_marked_for(stream: [Entry], span: Span, term: u64) -> Bool {
  is_marked_from(stream, span.start, span.end, term)
}

spec fn is_marked_from(stream: [Entry], start: Int, end: Int, term: u64) -> Bool {
  every record, entry in stream {
    if start <= record < end { entry.marked.has(term) }
  }
}

pub spec fn Index.follows_marks_like(self, earlier: Index) -> Bool {
  every stream: List<Entry> {
    if earlier.follows_marks(stream) { @follows_marks(stream) }
  }
}

// Whether this index follows every stream that an earlier one did.
pub spec fn Index.follows_like(self, earlier: Index) -> Bool {
  every stream: List<Entry> {
    every since: Size {
      if earlier.follows(stream, since) { @follows(stream, since) }
    }
  }
}

// Whether a signature with this many bits set is no more than `percent` full.
pub spec fn Index.is_within(self, set_bits: Int, percent: Int) -> Bool {
  set_bits * 100 <= @settings.signature_bits * percent
}

// Whether the open batch could take a record without getting too full.
pub spec fn Index.has_room_for(self, terms: [u64]) -> Bool {
  @is_within(@open_batch().set_bits + @open.new_bits(terms), @settings.max_fill_percent)
}

// Whether each batch that's new since an earlier index is within `percent`, or has just one record.
pub spec fn Index.crowds_no_more_than(self, earlier: Index, percent: Int) -> Bool {
  every batch in @batches {
    earlier.batches.has(batch) or @is_within(batch.set_bits, percent) or batch.records.size() == 1
  }
}

pub spec fn Index.is_saved_as(self, saved: [u8]) -> Bool { holds(saved, self) }

// Whether this index has the same settings, batches and signatures as another.
pub spec fn Index.has_signatures_of(self, other: Index) -> Bool {
  @settings == other.settings and @batches == other.batches and every column in 0..@batches.size {
    every row in 0..@settings.signature_bits { @has_bit(row, column) == other.has_bit(row, column) }
  }
}

// Whether it has the same marks too, the same histories of them, and the same batch partly
// forgotten.
pub spec fn Index.is_copy_of(self, other: Index) -> Bool {
  @has_signatures_of(other)
    and @marking.histories == other.marking.histories
    and @is_partly_forgotten == other.is_partly_forgotten
}
