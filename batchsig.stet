// Says which batches of a long stream of records might hold what you're looking for, so that you
// can leave the rest unread.
//
// A record is a list of hashed terms. The index keeps no records, only one small
// signature (a Bloom filter) for each batch of consecutive records, and when terms were marked.

pub module

must only panic explicitly

part plan, pairing, paired_estimate, pair_offers, saving, proofs/batchsig, proofs/saving

import parallel
import ./bands { Bands, Tally }
import ./batch as batching
import ./combining
import ./counts { Counts }
import ./estimate
import ./formats { SavedIndex }
import ./grid { Grid }
import ./kinds
import ./layout
import ./leads
import ./marking { Marking, pair }
import ./mask
import ./memberships { are_below }
import ./query as queries
import ./route { Offer, Route }
import ./saved_tiles
import ./settings as shape
import ./signature { Bit, Signature, count_set }

pub type BitsPerTerm = shape.BitsPerTerm
pub type Settings = shape.Settings
pub type Percent = shape.Percent
pub type Span = batching.Span
pub type Batch = batching.Batch
pub type Query = queries.Query
pub type Damaged = formats.Damaged

pub data Leads {
  // The records worth reading, oldest first. Each span is one whole batch.
  spans: List<Span>,
  // About how many of the spans lack the query's terms, or a pair of them that a paired batch
  // needs, and are here only because others set the same bits. A span that has the terms, but in
  // different records, isn't counted unless it needs their pair.
  false_leads: F64,
}

pub type Index {
  pub readonly settings: Settings,
  // Oldest first, from the first kept record. The last is the open batch, which is still being
  // filled and may be empty.
  pub readonly batches: List<Batch>,
  is_partly_forgotten: Bool,  // Whether the oldest batch is partly forgotten.
  grid: Grid,                 // A column for each sealed batch.
  open: Signature,
  marking: Marking,
  bands: Bands,
  bit_limit: Size,
}
  claim batching.cover_stream(@batches)
  claim @grid.height() == @settings.signature_bits and @grid.width == @batches.size - 1
  claim @open.settings == @settings
    and @bands.size() == @grid.width
    and @bands.settings == @settings
  claim @bands.is_fresh(@batches, @grid.width)
  // Each batch's `set_bits` is the true count.
  claim combining.has_true_counts(@batches, @grid)
  claim @batches[@batches.size - 1].set_bits == count_set(@open.bits)
  claim @bit_limit == @settings.bit_limit(@settings.max_fill_percent)
  claim @batches[@batches.size - 1].keeps_to(@bit_limit)
  claim marking.end_by(@marking.histories, @batches[@batches.size - 1].records.end)

pub fn Index.new(settings: Settings = Settings {}) -> Index {
  claim result.record_count() == 0 and result.first_kept() == 0 and result.settings == settings
  claim result.batches.size == 1 and result.batches[0].set_bits == 0
  claim every stream: List<Entry> { result.follows(stream, 0) and result.follows_marks(stream) }
  claim every term: u64 { not result.is_marked(term) }

  batches: List<Batch> = [Batch.empty_at(0)]
  bands = Bands.of(settings, batches)
  Index {
    settings,
    batches,
    is_partly_forgotten: false,
    grid: Grid.new(settings.signature_bits),
    open: Signature.new(settings),
    marking: Marking.new(),
    bands,
    bit_limit: settings.bit_limit(settings.max_fill_percent),
  }
}

// The number of records that were ever added, forgotten ones included.
pub fn Index.record_count(self) -> Size { @open_batch().records.end }

// The number of the first record that isn't forgotten. If they all are, that's the next to come.
pub fn Index.first_kept(self) -> Size { @batches[0].records.start }

fn Index.open_batch(self) -> Batch { @batches[@batches.size - 1] }

// Adds the stream's next record, and returns its number. If the record would overcrowd the open
// batch, it starts a new one. If it's too much even for an empty batch, it gets one to itself.
pub fn Index.add(edit self, terms: [u64]) -> ignorable Size {
  claim result == old @record_count() and @record_count() == result + 1
  claim @summarizes_all(result, terms) and @keeps_all_of(old self)
  claim every term: u64 { @is_marked(term) == (old self).is_marked(term) }
  claim every stream: List<Entry> {
    every since: Size {
      if (old self).follows(stream, since) and (old self).is_next(stream, terms) {
        @follows(stream, since)
      }
    }
  }

  claim every stream: List<Entry> {
    if (old self).follows_marks(stream) and (old self).is_next(stream, terms) {
      @follows_marks(stream)
    }
  }

  claim @crowds_no_more_than(old self, @settings.max_fill_percent)

  // Sealed batches stay as they are, and the open one is only sealed if the record doesn't fit.
  claim (old @batches)[..old @batches.size - 1].is_prefix_of(@batches)
  claim if (old @marking).with_pairs(terms) returns all {
    if (old self).has_room_for(all) { @batches.size == old @batches.size }
  }

  // The record's own batch is sealed just when the record overcrowds it.
  claim every column, batch in @batches {
    if batch.records.has(result) {
      (column == @batches.size - 1) == @is_within(batch.set_bits, @settings.max_fill_percent)
    }
  }

  spec var added = terms
  record = if @marking.has_any(terms) {
    all = @marking.with_pairs(terms)
    spec added = all
    @add_terms(all)
  } else {
    @add_terms(terms)
  }

  prove marking.lists_with_pairs(added, @marking.histories, terms)
  prove every term: u64 { @was_marked(term, record) == @is_marked(term) }
  prove every stream: List<Entry> {
    if (old self).is_next(stream, terms) { stream[record].sets_like(@settings, added) }
  } by {
    sets_like_list(old self, stream[record], added)
  }

  @marking.settle(open_start: @open_batch().records.start)
  record
}

// Adds a record whose pairs are among its terms.
inline fn Index.add_terms(edit self, terms: [u64]) -> Size {
  claim result == old @record_count() and @record_count() == result + 1
  claim every term in terms { @summarizes(result, term) }
  claim @keeps_all_of(old self) and identical(@marking, old @marking)
  claim every stream: List<Entry> {
    every since: Size {
      if (old self).follows(stream, since)
          and result < stream.size
          and stream[result].sets_like(@settings, terms) {
        @follows(stream, since)
      }
    }
  }

  claim @crowds_no_more_than(old self, @settings.max_fill_percent)
  claim (old @batches)[..old @batches.size - 1].is_prefix_of(@batches)
  claim if (old self).has_room_for(terms) { @batches.size == old @batches.size }
  claim every column, batch in @batches {
    if batch.records.has(result) {
      (column == @batches.size - 1) == @is_within(batch.set_bits, @settings.max_fill_percent)
    }
  }

  claim every batch in @batches {
    batch.records.size() == 0
      or (old @batches).has(batch)
      or (batch.records.end == result + 1
        and (batch.records.start == result
          or batch.records.start == old @open_batch().records.start))
  }

  if not @open.has_room(terms, @bit_limit - @open_batch().set_bits) { @seal() }
  record = @add_to_open_batch(terms)
  if @open_batch().set_bits > @bit_limit { @seal() }
  record
}

inline fn Index.add_to_open_batch(edit self, terms: [u64]) -> Size {
  proved require @open_batch().records.size() == 0 or @has_room_for(terms)
  claim result == old @record_count() and @record_count() == result + 1
  claim @batches == (old @batches).with_item_at(old @batches.size - 1, @open_batch())
  claim @open_batch().records.start == old @open_batch().records.start
  claim @open_batch().set_bits == old @open_batch().set_bits + (old @open).new_bits(terms)
  claim every term in terms { @summarizes(result, term) }
  claim @keeps_all_of(old self) and identical(@marking, old @marking)
  claim every stream: List<Entry> {
    every since: Size {
      if (old self).follows(stream, since)
          and result < stream.size
          and stream[result].sets_like(@settings, terms) {
        @follows(stream, since)
      }
    }
  } by {
    one_more_record(
      @settings,
      stream,
      (old self).sources(old @open_batch().records, since),
      @sources(@open_batch().records, since),
    )
  }

  new_bits = @open.add(terms)
  edit batch = @batches[@batches.size - 1]
  record = batch.records.end
  batch.set_bits += new_bits
  batch.records.end += 1
  record
}

// Ends the open batch early, as at the end of a file or of a day, so that the next record starts a
// new one. It does nothing if the open batch is empty.
pub fn Index.seal(edit self) {
  claim @record_count() == old @record_count() and @open_batch().records.size() == 0
  claim @keeps_all_of(old self) and @follows_like(old self) and @follows_marks_like(old self)
  claim identical(@marking, old @marking)
  claim @batches
    == if old @open_batch().records.size() == 0 {
      old @batches
    } else {
      old @batches + [Batch.empty_at(@record_count())]
    }

  if @open_batch().records.size() == 0 { return }
  @batches.push(Batch.empty_at(@record_count()))
  @bands.update(@batches, from: @grid.width)
  @grid.push(@open.bits)
  @open.clear()
}

// Marks a term, from the next record on. A record that has a marked term also adds a pair of it
// with each of its other terms, so that a search can pass over batches where the two never met.
pub fn Index.mark(edit self, term: u64) {
  claim every other: u64 {
    @is_marked(other) == (other == term or (old self).is_marked(other))
  }

  claim @has_signatures_of(old self)
  claim @keeps_all_of(old self) and @follows_like(old self) and @follows_marks_like(old self)

  @marking.mark(term, next: @record_count())
}

// Unmarks a term, from the next record on. Batches whose records all came while it was marked stay
// paired for it.
pub fn Index.unmark(edit self, term: u64) {
  claim every other: u64 {
    @is_marked(other) == (other != term and (old self).is_marked(other))
  }

  claim @has_signatures_of(old self)
  claim @keeps_all_of(old self) and @follows_like(old self) and @follows_marks_like(old self)

  @marking.unmark(term, next: @record_count())
}

// Lists the terms that are marked now, in ascending order.
pub fn Index.marked_terms(self) -> List<u64> {
  claim every term: u64 { result.has(term) == @is_marked(term) }
  claim every at in 1..result.size { result[at - 1] < result[at] }

  @marking.terms()
}

// Combines sparse neighbors among the sealed batches that lie wholly within records `from..before`,
// and returns how many fewer batches there are. Going from the oldest, a batch joins the one before
// it if together they're no more than `max_fill_percent` full, which defaults to the index's own
// limit. A higher one saves more room, and gives more false leads. A batch that's partly forgotten
// is left alone, or its forgotten records' bits might never go.
//
// It takes time for each batch from `from` on, so pass that to skip those that were done before.
pub fn Index.combine(
  edit self,
  before: Int,
  from: Int = 0,
  max_fill_percent: Percent? = none,
) -> ignorable Size {
  claim @open_batch() == old @open_batch()
  claim @keeps_all_of(old self) and @follows_like(old self) and @follows_marks_like(old self)
  claim identical(@marking, old @marking)
  claim @crowds_no_more_than(old self, max_fill_percent else @settings.max_fill_percent)
  claim result == old @batches.size - @batches.size
  claim every batch in @batches {
    (old @batches).has(batch) or (from <= batch.records.start and batch.records.end <= before)
  }

  claim if @is_partly_forgotten() { @batches[0] == (old @batches)[0] }

  // No two other neighbors that are left in the range would fit together.
  claim every column in (if @is_partly_forgotten() { 2 } else { 1 })..@batches.size - 1 {
    if from <= @batches[column - 1].records.start and @batches[column].records.end <= before {
      not @is_within(@grid.count_joined(column), max_fill_percent else @settings.max_fill_percent)
    }
  }

  first = max(@batches.partition_point(batch => batch.records.start < from), @first_combinable())
  end = @batches[..@batches.size - 1].partition_point(batch => batch.records.end <= before)
  if end - first < 2 { return 0 }

  limit = @settings.bit_limit(max_fill_percent else @settings.max_fill_percent)
  old_count = @batches.size
  combining.combine(edit @batches, edit @grid, first, end, limit)
  @bands.update(@batches, from: first)
  prove every stream: List<Entry> {
    every since: Size {
      if (old self).follows(stream, since) { @follows(stream, since) }
    }
  } by {
    combined_follows(old self, self, stream, since)
  }

  prove every stream: List<Entry> {
    if (old self).follows_marks(stream) { @follows_marks(stream) }
  } by {
    combined_follows_marks(old self, self, stream)
  }

  old_count - @batches.size
}

// The first batch that combining may touch. It passes over the oldest if that's partly forgotten.
inline fn Index.first_combinable(self) -> Size {
  if @is_partly_forgotten { 1 } else { 0 }
}

// Forgets the records before a number, and returns how many of them weren't forgotten already. The
// rest keep their numbers. A batch that's only partly forgotten keeps its whole signature, and is
// never combined.
//
// It moves every signature that's kept, so it takes time for each.
pub fn Index.forget(edit self, before: Int) -> ignorable Size {
  claim @first_kept() == max(old @first_kept(), min(before, @record_count()))
  claim result == @first_kept() - old @first_kept() and @record_count() == old @record_count()
  claim if result == 0 { identical(self, old self) }
  claim @is_rest_of(old self)
  claim result == 0
    or @is_partly_forgotten()
      == any batch in old @batches { batch.records.start < @first_kept() < batch.records.end }

  claim every term: u64 { @is_marked(term) == (old self).is_marked(term) }
  claim result == 0 or marking.reach_past(@marking.histories, @first_kept())
  claim every record in @first_kept()..@record_count() {
    every term: u64 {
      @summarizes(record, term) == (old self).summarizes(record, term)
        and @was_marked(term, record) == (old self).was_marked(term, record)
    }
  }

  claim @follows_marks_like(old self)
  claim every stream: List<Entry> {
    every since: Size {
      if (old self).follows(stream, since) { @follows(stream, @since_after(old self, since)) }
    }
  }

  (old_first, first) = (@first_kept(), min(before, @record_count()))
  if first <= old_first { return 0 }

  gone = @batches[..@grid.width].partition_point(batch => batch.records.end <= first)
  @batches.remove_range(0, gone)
  @grid.remove_first(gone)
  @is_partly_forgotten = @batches[0].records.start < first < @batches[0].records.end
  if first < @batches[0].records.end {
    @batches[0].records.start = first
  } else {
    @batches[0] = Batch.empty_at(first)
    @open.clear()
  }

  @bands = Bands.of(@settings, @batches)
  @marking.forget(before: first)
  first - old_first
}

// Finds the batches that might hold a match, the open one included. No match lies outside them.
pub fn Index.search(self, query: Query) -> Leads {
  // No match is missed.
  claim every record: Int {
    every terms: List<u64> {
      if query.matches(terms) and @summarizes_all(record, terms) {
        any span in result.spans { span.has(record) }
      }
    }
  }

  // The spans are those of the batches whose signatures fit the query, in order.
  claim every span in result.spans {
    any column, batch in @batches {
      span == batch.records and span.start < span.end and @passes(column, query)
    }
  }

  claim every column, batch in @batches {
    if batch.records.size() > 0 and @passes(column, query) { result.spans.has(batch.records) }
  }

  claim every later, span in result.spans {
    every at in 0..later { result.spans[at].end <= span.start }
  }

  claim every span in result.spans { @first_kept() <= span.start }
  claim 0.0 <= result.false_leads <= F64(result.spans.size)

  // An empty open batch has nothing to read, even for the empty query.
  count = @batches.size - Int(@open_batch().records.size() == 0)
  searched = mask.first_columns(count, @grid.mask_size())
  var found = copy searched, clauses = List<estimate.Clause<u64>>()
  asked = query.clauses()
  for at, terms in asked {
    invariant every column: Int {
      mask.has(found, column) == (0 <= column < count and @seems_to_meet(column, asked[..at]))
    }

    passed = @columns_with_any(terms)
    mask.intersect(edit found, passed)
    clauses.push(estimate.Clause { members: terms, passed })
  }

  with_pairs = @narrow_by_pairs(asked, searched, edit found)
  prove every column in 0..count { mask.has(found, column) == @passes(column, query) } by {
    clauses_pass_alike(self, column, query, asked)
  }

  spans = leads.collect(@batches, found)
  prove every record: Int {
    every terms: List<u64> {
      if query.matches(terms) and @summarizes_all(record, terms) {
        any span in spans { span.has(record) }
      }
    }
  } by {
    batching.some_batch_has(@batches, record)
    prove every column, batch in @batches {
      if batch.records.has(record) { @passes(column, query) }
    } by {
      match_passes(self, column, record, terms, query)
    }
  }

  false_leads = if with_pairs is some(expected) {
    estimate.at_most(expected, spans.size)
  } else {
    estimate.false_leads(@bands, @open_batch(), clauses, searched, found, spans.size)
  }

  Leads { spans, false_leads }
}

// Returns the whole index, with its open batch, its marks and what it has forgotten, as bytes.
pub fn Index.to_bytes(self) -> List<u8> {
  claim @is_saved_as(result)

  encode(self)
}

// Reads what `to_bytes` wrote. The index carries on from record number `record_count()`.
pub fn Index.from_bytes(saved: [u8]) -> Index fails Damaged {
  claim every index: Index {
    if index.is_saved_as(saved) { succeeds and result.is_copy_of(index) }
  } by {
    holds_one(saved, index, result)
  }

  decode(saved)
}

// Returns a mask of the batches that seem to have at least one of the terms.
fn Index.columns_with_any(self, terms: [u64]) -> List<u64> {
  claim result.size == @grid.mask_size()
  claim every column: Int {
    mask.has(result, column)
      == (0 <= column < @batches.size and any term in terms { @seems_to_have(column, term) })
  }

  var found = List.filled(@grid.mask_size(), u64(0))
  for at, term in terms {
    invariant every column: Int {
      mask.has(found, column)
        == (0 <= column < @grid.width and any done in terms[..at] { @seems_to_have(column, done) })
    }

    @grid.find(@settings.rows(term), edit found)
  }

  if terms.any(term => @open.has_term(term)) {
    found[@grid.width / 64] |= u64(1) << (@grid.width % 64)
  }

  found
}

// The claims above are written in terms of these definitions, which are never compiled.

// Whether a batch's signature has all of a term's bits.
pub spec fn Index.seems_to_have(self, column: Int, term: u64) -> Bool {
  every n in 0..@settings.bits_per_term { @has_bit(@settings.row(term, n), column) }
}

pub spec fn Index.has_bit(self, row: Int, column: Int) -> Bool {
  if column == @batches.size - 1 { @open.bits.get(row) == 1 } else { @grid.has(row, column) }
}

// Whether the oldest batch is known to have lost some of its records.
pub spec fn Index.is_partly_forgotten(self) -> Bool { @is_partly_forgotten }

pub spec fn Index.is_marked(self, term: u64) -> Bool { marking.is_marked(@marking.histories, term) }

pub spec fn Index.was_marked(self, term: u64, record: Int) -> Bool {
  marking.was_marked(@marking.histories, term, record)
}

// Whether a batch has records, and the term was marked when each was added.
pub spec fn Index.is_paired(self, column: Int, term: u64) -> Bool {
  @batches.get(column) is some(batch) and marking.is_paired(@marking.histories, term, batch.records)
}

pub spec fn Index.go_together(self, column: Int, term: u64, other: u64) -> Bool {
  term == other
    or not (@is_paired(column, term) or @is_paired(column, other))
    or @seems_to_have(column, pair(term, other))
}

// Whether a batch's signature fits a query.
pub spec fn Index.passes(self, column: Int, query: Query) -> Bool {
  (every term in query.required { @backs(column, term, query) })
    and every group in query.alternatives {
      any term in group { @backs(column, term, query) }
    }
}

// Whether a batch seems to have a term, and a partner for it from each of the query's groups. In
// its own group, that can be the term itself.
pub spec fn Index.backs(self, column: Int, term: u64, query: Query) -> Bool {
  @seems_to_have(column, term)
    and (every other in query.required { @is_partner(column, term, other) })
    and every group in query.alternatives {
      any other in group { @is_partner(column, term, other) }
    }
}

pub spec fn Index.is_partner(self, column: Int, term: u64, other: u64) -> Bool {
  @seems_to_have(column, other) and @go_together(column, term, other)
}

spec fn Index.seems_to_meet(self, column: Int, clauses: [List<u64>]) -> Bool {
  every clause in clauses {
    any term in clause { @seems_to_have(column, term) }
  }
}

// Whether the record has been added and is kept, and its batch's signature has the term.
pub spec fn Index.summarizes(self, record: Int, term: u64) -> Bool {
  @first_kept() <= record < @record_count() and every column, batch in @batches {
    if batch.records.has(record) { @seems_to_have(column, term) }
  }
}

// The same for all of a record's terms, and for the pairs of those that were marked for it.
pub spec fn Index.summarizes_all(self, record: Int, terms: [u64]) -> Bool {
  @first_kept() <= record < @record_count()
    and (every term in terms { @summarizes(record, term) })
    and every term in terms {
      every other in terms {
        if other != term and @was_marked(term, record) { @summarizes(record, pair(term, other)) }
      }
    }
}

// Whether this index still summarizes all that an earlier one did, and expects no more pairs.
pub spec fn Index.keeps_all_of(self, earlier: Index) -> Bool {
  @settings == earlier.settings
    and @first_kept() == earlier.first_kept()
    and @is_partly_forgotten == earlier.is_partly_forgotten
    and (every record: Int {
      every term: u64 {
        if earlier.summarizes(record, term) { @summarizes(record, term) }
      }
    })
    and earlier.record_count() <= @record_count()
    and every record in 0..earlier.record_count() {
      every term: u64 {
        if @was_marked(term, record) { earlier.was_marked(term, record) }
      }
    }
}

// Whether this index has just the batches of an earlier one that aren't wholly forgotten, with
// their signatures, and no forgotten record in their spans. The open one stays, even if it's empty.
pub spec fn Index.is_rest_of(self, earlier: Index) -> Bool {
  gone = earlier.batches.size - @batches.size
  @settings == earlier.settings
    and gone >= 0
    and (every batch in earlier.batches[..gone] { batch.records.end <= @first_kept() })
    and every column, batch in @batches {
      was = earlier.batches[gone + column]
      batch.records.start == max(was.records.start, @first_kept())
        and batch.records.end == was.records.end
        and batch.set_bits == (if batch.records.size() > 0 { was.set_bits } else { 0 })
        and every row in 0..@settings.signature_bits {
          @has_bit(row, column)
            == (batch.records.size() > 0 and earlier.has_bit(row, gone + column))
        }
    }
}

// A record, and the terms that were marked when it was added. Only claims use this.
pub data Entry { terms: List<u64>, marked: List<u64> }

// Whether one of the record's terms or pairs sets this row's bit.
pub spec fn Entry.sets(self, settings: Settings, row: Int) -> Bool {
  opaque
  settings.sets(@terms, row) or any term in @terms {
    any other in @terms {
      @marked.has(term)
        and other != term
        and any n in 0..settings.bits_per_term { settings.row(pair(term, other), n) == row }
    }
  }
}

spec fn Entry.sets_like(self, settings: Settings, terms: [u64]) -> Bool {
  every row in 0..settings.signature_bits { @sets(settings, row) == settings.sets(terms, row) }
}

// Whether the stream's next record has these terms, and the marks that the index has now.
pub spec fn Index.is_next(self, stream: [Entry], terms: [u64]) -> Bool {
  stream.get(@record_count()) is some(entry)
    and entry.terms == terms
    and every term: u64 { entry.marked.has(term) == @is_marked(term) }
}

// Whether this is an index of the stream's first records: each signature has exactly the bits that
// its own records set. For the oldest batch, those begin at `since`, and some may be forgotten.
pub spec fn Index.follows(self, stream: [Entry], since: Size) -> Bool {
  since <= @first_kept() and @record_count() <= stream.size and every column, batch in @batches {
    every row in 0..@settings.signature_bits {
      @has_bit(row, column) == is_set_by(@settings, stream, @sources(batch.records, since), row)
    }
  }
}

// The records that a batch's signature was made from, given its span.
pub spec fn Index.sources(self, span: Span, since: Size) -> Span {
  Span {
    start: if span.start == @first_kept() { min(since, span.start) } else { span.start },
    end: span.end,
  }
}

// What becomes of `since` when an earlier index forgets records.
pub spec fn Index.since_after(self, earlier: Index, since: Size) -> Size {
  if @first_kept() == earlier.first_kept() { return since }
  if @first_kept() == @record_count() { return @first_kept() }
  was = earlier.batches.get(earlier.batches.size - @batches.size) else return since
  earlier.sources(was.records, since).start
}

pub spec fn is_set_by(settings: Settings, stream: [Entry], span: Span, row: Int) -> Bool {
  any record, entry in stream {
    span.start <= record < span.end and entry.sets(settings, row)
  }
}

// Whether the index has made up no mark on a kept record, and has lost none that lasted to the end
// of a batch.
pub spec fn Index.follows_marks(self, stream: [Entry]) -> Bool {
  @record_count() <= stream.size
    and (every term: u64 {
      every record in @first_kept()..@record_count() {
        if @was_marked(term, record) { stream[record].marked.has(term) }
      }
    })
    and every term: u64 {
      every batch in @batches {
        every record in batch.records.start..batch.records.end {
          if is_marked_from(stream, record, batch.records.end, term) { @was_marked(term, record) }
        }
      }
    }
}

pub spec fn is_marked_for(stream: [Entry], span: Span, term: u64) -> Bool {
  is_marked_from(stream, span.start, span.end, term)
}

spec fn is_marked_from(stream: [Entry], start: Int, end: Int, term: u64) -> Bool {
  every record, entry in stream {
    if start <= record < end { entry.marked.has(term) }
  }
}

pub spec fn Index.follows_marks_like(self, earlier: Index) -> Bool {
  every stream: List<Entry> {
    if earlier.follows_marks(stream) { @follows_marks(stream) }
  }
}

// Whether this index follows every stream that an earlier one did.
pub spec fn Index.follows_like(self, earlier: Index) -> Bool {
  every stream: List<Entry> {
    every since: Size {
      if earlier.follows(stream, since) { @follows(stream, since) }
    }
  }
}

// Whether a signature with this many bits set is no more than `percent` full.
pub spec fn Index.is_within(self, set_bits: Int, percent: Int) -> Bool {
  set_bits * 100 <= @settings.signature_bits * percent
}

// Whether the open batch could take a record without getting too full.
pub spec fn Index.has_room_for(self, terms: [u64]) -> Bool {
  @is_within(@open_batch().set_bits + @open.new_bits(terms), @settings.max_fill_percent)
}

// Whether each batch that's new since an earlier index is within `percent`, or has just one record.
pub spec fn Index.crowds_no_more_than(self, earlier: Index, percent: Int) -> Bool {
  every batch in @batches {
    earlier.batches.has(batch) or @is_within(batch.set_bits, percent) or batch.records.size() == 1
  }
}

pub spec fn Index.is_saved_as(self, saved: [u8]) -> Bool { holds(saved, self) }

// Whether this index has the same settings, batches and signatures as another.
pub spec fn Index.has_signatures_of(self, other: Index) -> Bool {
  @settings == other.settings and @batches == other.batches and every column in 0..@batches.size {
    every row in 0..@settings.signature_bits { @has_bit(row, column) == other.has_bit(row, column) }
  }
}

// Whether it has the same marks too, the same histories of them, and the same batch partly
// forgotten.
pub spec fn Index.is_copy_of(self, other: Index) -> Bool {
  @has_signatures_of(other)
    and @marking.histories == other.marking.histories
    and @is_partly_forgotten == other.is_partly_forgotten
}
