// Says which batches of a long stream of records might hold what you're looking for, so that you
// can leave the rest unread.
//
// A record is a list of hashed terms. The index keeps no records, only one small
// signature (a Bloom filter) for each batch of consecutive records, and when terms were marked.
//
// An Index has these calls, in this order:
// - to start and look: `new`, `record_count` and `first_kept`
// - to fill: `add`, `seal`, `mark`, `unmark` and `marked_terms`
// - to shrink: `combine` and `forget`
// - to ask: `search`
// - to save and load: `to_bytes` and `from_bytes`
//
// The claims at the top of each are what it promises, in the words of definitions.stet. Two come up
// often. `keeps_all_of` says that no record gets lost, and the `follows` family says that the
// signatures and marks are still just those of the records that were added.

pub module

must only panic explicitly

part adding, searching, plan, pairing, paired_estimate, pair_offers, saving
part definitions, proofs/batchsig, proofs/saving

import parallel
import ./bands { Bands, Tally }
import ./batch as batching
import ./combining
import ./counts { Counts }
import ./estimate { Clause }
import ./formats { Header, SavedIndex }
import ./grid { Grid }
import ./kinds
import ./layout
import ./leads
import ./marking { Marking, pair }
import ./mask
import ./memberships { are_below }
import ./query as queries
import ./route { Offer, Route }
import ./saved_tiles
import ./settings as shape
import ./signature { Bit, Signature, count_set }

pub type BitsPerTerm = shape.BitsPerTerm
pub type Settings = shape.Settings
pub type Percent = shape.Percent
pub type Span = batching.Span
pub type Batch = batching.Batch
pub type Query = queries.Query
pub type Damaged = formats.Damaged

pub data Leads {
  // The records worth reading, oldest first. Each span is one whole batch.
  spans: List<Span>,
  // About how many of the spans lack the query's terms, or a pair of them that a paired batch
  // needs, and are here only because others set the same bits. A span that has the terms, but in
  // different records, isn't counted unless it needs their pair.
  false_leads: F64,
}

pub type Index {
  pub readonly settings: Settings,
  // Oldest first, from the first kept record. The last is the open batch, which is still being
  // filled and may be empty.
  pub readonly batches: List<Batch>,
  is_partly_forgotten: Bool,  // Whether the oldest batch is partly forgotten.
  grid: Grid,                 // A column for each sealed batch.
  open: Signature,
  marking: Marking,
  bands: Bands,
  bit_limit: Size,
}
  claim batching.cover_stream(@batches)
  claim @grid.height() == @settings.signature_bits and @grid.width == @batches.size - 1
  claim @open.settings == @settings
    and @bands.size() == @grid.width
    and @bands.settings == @settings
  claim @bands.is_fresh(@batches, @grid.width)
  // Each batch's `set_bits` is the true count.
  claim combining.has_true_counts(@batches, @grid)
  claim @batches[@batches.size - 1].set_bits == count_set(@open.bits)
  claim @bit_limit == @settings.bit_limit(@settings.max_fill_percent)
  claim @batches[@batches.size - 1].keeps_to(@bit_limit)
  claim marking.end_by(@marking.histories, @batches[@batches.size - 1].records.end)

// Makes an empty index.
pub fn Index.new(settings: Settings = Settings {}) -> Index {
  claim result.record_count() == 0 and result.first_kept() == 0 and result.settings == settings
  claim result.batches.size == 1 and result.batches[0].set_bits == 0
  claim every stream: List<Entry> { result.follows(stream, 0) and result.follows_marks(stream) }
  claim every term: u64 { not result.is_marked(term) }

  batches: List<Batch> = [Batch.empty_at(0)]
  bands = Bands.of(settings, batches)
  Index {
    settings,
    batches,
    is_partly_forgotten: false,
    grid: Grid.new(settings.signature_bits),
    open: Signature.new(settings),
    marking: Marking.new(),
    bands,
    bit_limit: settings.bit_limit(settings.max_fill_percent),
  }
}

// The number of records that were ever added, forgotten ones included.
pub fn Index.record_count(self) -> Size { @open_batch().records.end }

// The number of the first record that isn't forgotten. If they all are, that's the next to come.
pub fn Index.first_kept(self) -> Size { @batches[0].records.start }

// Adds the stream's next record, and returns its number. If the record would overcrowd the open
// batch, it starts a new one. If it's too much even for an empty batch, it gets one to itself.
pub fn Index.add(edit self, terms: [u64]) -> ignorable Size {
  claim result == old @record_count() and @record_count() == result + 1

  // The record can be found at once, and nothing else is lost.
  claim @summarizes_all(result, terms) and @keeps_all_of(old self)
  claim every term: u64 { @is_marked(term) == (old self).is_marked(term) }

  // The signatures gain just this record's bits.
  claim every stream: List<Entry> {
    every since: Size {
      if (old self).follows(stream, since) and (old self).is_next(stream, terms) {
        @follows(stream, since)
      }
    }
  }

  claim every stream: List<Entry> {
    if (old self).follows_marks(stream) and (old self).is_next(stream, terms) {
      @follows_marks(stream)
    }
  }

  claim @crowds_no_more_than(old self, @settings.max_fill_percent)

  // Sealed batches stay as they are, and the open one is only sealed if the record doesn't fit.
  claim (old @batches)[..old @batches.size - 1].is_prefix_of(@batches)
  claim if (old @marking).with_pairs(terms) returns all {
    if (old self).has_room_for(all) { @batches.size == old @batches.size }
  }

  // The record's own batch is sealed just when the record overcrowds it.
  claim every column, batch in @batches {
    if batch.records.has(result) {
      (column == @batches.size - 1) == @is_within(batch.set_bits, @settings.max_fill_percent)
    }
  }

  record = @add_with_pairs(terms)
  @marking.settle(open_start: @open_batch().records.start)
  record
}

// Ends the open batch early, as at the end of a file or of a day, so that the next record starts a
// new one. It does nothing if the open batch is empty.
pub fn Index.seal(edit self) {
  claim @record_count() == old @record_count() and @open_batch().records.size() == 0
  claim @keeps_all_of(old self) and @follows_like(old self) and @follows_marks_like(old self)
  claim identical(@marking, old @marking)
  claim @batches
    == if old @open_batch().records.size() == 0 {
      old @batches
    } else {
      old @batches + [Batch.empty_at(@record_count())]
    }

  if @open_batch().records.size() == 0 { return }
  @batches.push(Batch.empty_at(@record_count()))
  @bands.update(@batches, from: @grid.width)
  @grid.push(@open.bits)
  @open.clear()
}

// Marks a term, from the next record on. A record that has a marked term also adds a pair of it
// with each of its other terms, so that a search can pass over batches where the two never met.
pub fn Index.mark(edit self, term: u64) {
  claim every other: u64 {
    @is_marked(other) == (other == term or (old self).is_marked(other))
  }

  claim @has_signatures_of(old self)
  claim @keeps_all_of(old self) and @follows_like(old self) and @follows_marks_like(old self)

  @marking.mark(term, next: @record_count())
}

// Unmarks a term, from the next record on. Batches whose records all came while it was marked stay
// paired for it.
pub fn Index.unmark(edit self, term: u64) {
  claim every other: u64 {
    @is_marked(other) == (other != term and (old self).is_marked(other))
  }

  claim @has_signatures_of(old self)
  claim @keeps_all_of(old self) and @follows_like(old self) and @follows_marks_like(old self)

  @marking.unmark(term, next: @record_count())
}

// Lists the terms that are marked now, in ascending order.
pub fn Index.marked_terms(self) -> List<u64> {
  claim every term: u64 { result.has(term) == @is_marked(term) }
  claim every at in 1..result.size { result[at - 1] < result[at] }

  @marking.terms()
}

// Combines sparse neighbors among the sealed batches that lie wholly within records `from..before`,
// and returns how many fewer batches there are. Going from the oldest, a batch joins the one before
// it if together they're no more than `max_fill_percent` full, which defaults to the index's own
// limit. A higher one saves more room, and gives more false leads. A batch that's partly forgotten
// is left alone, or its forgotten records' bits might never go.
//
// It takes time for each batch from `from` on, so pass that to skip those that were done before.
pub fn Index.combine(
  edit self,
  before: Int,
  from: Int = 0,
  max_fill_percent: Percent? = none,
) -> ignorable Size {
  claim @open_batch() == old @open_batch()
  claim @keeps_all_of(old self) and @follows_like(old self) and @follows_marks_like(old self)
  claim identical(@marking, old @marking)
  claim @crowds_no_more_than(old self, max_fill_percent else @settings.max_fill_percent)
  claim result == old @batches.size - @batches.size

  // Batches outside the range stay as they are, and so does one that's partly forgotten.
  claim every batch in @batches {
    (old @batches).has(batch) or (from <= batch.records.start and batch.records.end <= before)
  }

  claim if @is_partly_forgotten() { @batches[0] == (old @batches)[0] }

  // No two other neighbors that are left in the range would fit together.
  claim every column in (if @is_partly_forgotten() { 2 } else { 1 })..@batches.size - 1 {
    if from <= @batches[column - 1].records.start and @batches[column].records.end <= before {
      not @is_within(@grid.count_joined(column), max_fill_percent else @settings.max_fill_percent)
    }
  }

  first = max(@batches.partition_point(batch => batch.records.start < from), @first_combinable())
  end = @batches[..@batches.size - 1].partition_point(batch => batch.records.end <= before)
  if end - first < 2 { return 0 }

  limit = @settings.bit_limit(max_fill_percent else @settings.max_fill_percent)
  old_count = @batches.size
  combining.combine(edit @batches, edit @grid, first, end, limit)
  @bands.update(@batches, from: first)
  proof combined_follows_all(old self, self)
  old_count - @batches.size
}

// Forgets the records before a number, and returns how many of them weren't forgotten already. The
// rest keep their numbers. A batch that's only partly forgotten keeps its whole signature, and is
// never combined.
//
// It moves every signature that's kept, so it takes time for each.
pub fn Index.forget(edit self, before: Int) -> ignorable Size {
  claim @first_kept() == max(old @first_kept(), min(before, @record_count()))
  claim result == @first_kept() - old @first_kept() and @record_count() == old @record_count()
  claim if result == 0 { identical(self, old self) }

  // Just the batches that are wholly forgotten go.
  claim @is_rest_of(old self)
  claim result == 0
    or @is_partly_forgotten()
      == any batch in old @batches { batch.records.start < @first_kept() < batch.records.end }

  // Marks that have ended go too, but the kept records are summarized as they were.
  claim every term: u64 { @is_marked(term) == (old self).is_marked(term) }
  claim result == 0 or marking.reach_past(@marking.histories, @first_kept())
  claim every record in @first_kept()..@record_count() {
    every term: u64 {
      @summarizes(record, term) == (old self).summarizes(record, term)
        and @was_marked(term, record) == (old self).was_marked(term, record)
    }
  }

  claim @follows_marks_like(old self)
  claim every stream: List<Entry> {
    every since: Size {
      if (old self).follows(stream, since) { @follows(stream, @since_after(old self, since)) }
    }
  } by {
    // The prover can do without this, but only by its longer search.
    rest_follows(old self, self, stream, since)
  }

  (old_first, first) = (@first_kept(), min(before, @record_count()))
  if first <= old_first { return 0 }

  gone = @batches[..@grid.width].partition_point(batch => batch.records.end <= first)
  @batches.remove_range(0, gone)
  @grid.remove_first(gone)
  @is_partly_forgotten = @batches[0].records.start < first < @batches[0].records.end
  if first < @batches[0].records.end {
    @batches[0].records.start = first
  } else {
    @batches[0] = Batch.empty_at(first)
    @open.clear()
  }

  @bands = Bands.of(@settings, @batches)
  @marking.forget(before: first)
  first - old_first
}

// Finds the batches that might hold a match, the open one included. No match lies outside them.
pub fn Index.search(self, query: Query) -> Leads {
  // No match is missed.
  claim every record: Int {
    every terms: List<u64> {
      if query.matches(terms) and @summarizes_all(record, terms) {
        any span in result.spans { span.has(record) }
      }
    }
  }

  // The spans are those of the batches whose signatures fit the query, in order.
  claim every span in result.spans {
    any column, batch in @batches {
      span == batch.records and span.start < span.end and @passes(column, query)
    }
  }

  claim every column, batch in @batches {
    if batch.records.size() > 0 and @passes(column, query) { result.spans.has(batch.records) }
  }

  claim every later, span in result.spans {
    every at in 0..later { result.spans[at].end <= span.start }
  }

  claim every span in result.spans { @first_kept() <= span.start }
  claim 0.0 <= result.false_leads <= F64(result.spans.size)

  (asked, searched) = (query.clauses(), @columns_with_records())
  var found = copy searched
  clauses = @narrow_by_terms(asked, edit found)
  with_pairs = @narrow_by_pairs(asked, searched, edit found)
  spans = leads.collect(@batches, found)
  proof finds_all_that_pass(self, query, asked, found, spans)

  false_leads = if with_pairs is some(expected) {
    estimate.at_most(expected, spans.size)
  } else {
    estimate.false_leads(@bands, @open_batch(), clauses, searched, found, spans.size)
  }

  Leads { spans, false_leads }
}

// Returns the whole index, with its open batch, its marks and what it has forgotten, as bytes.
pub fn Index.to_bytes(self) -> List<u8> {
  claim @is_saved_as(result)

  encode(self)
}

// Reads what `to_bytes` wrote. The index carries on from record number `record_count()`.
pub fn Index.from_bytes(saved: [u8]) -> Index fails Damaged {
  // Whatever was saved loads, as the same index.
  claim every index: Index {
    if index.is_saved_as(saved) { succeeds and result.is_copy_of(index) }
  } by {
    holds_one(saved, index, result)
  }

  decode(saved)
}

fn Index.open_batch(self) -> Batch { @batches[@batches.size - 1] }

// The first batch that combining may touch. It passes over the oldest if that's partly forgotten.
inline fn Index.first_combinable(self) -> Size {
  if @is_partly_forgotten { 1 } else { 0 }
}
