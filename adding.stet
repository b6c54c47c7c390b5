// Puts a record and its pairs in a batch, for `Index.add`.

part of batchsig

inline fn Index.add_with_pairs(edit self, terms: [u64]) -> Size {
  spec var added = terms
  record = if @marking.has_any(terms) {
    all = @marking.with_pairs(terms)
    spec added = all
    @add_terms(all)
  } else {
    @add_terms(terms)
  }

  prove marking.lists_with_pairs(added, @marking.histories, terms)
  prove every term: u64 { @was_marked(term, record) == @is_marked(term) }
  prove every stream: List<Entry> {
    if (old self).is_next(stream, terms) { stream[record].sets_like(@settings, added) }
  } by {
    sets_like_list(old self, stream[record], added)
  }

  record
}

// Adds a record whose pairs are among its terms.
inline fn Index.add_terms(edit self, terms: [u64]) -> Size {
  claim result == old @record_count() and @record_count() == result + 1
  claim every term in terms { @summarizes(result, term) }
  claim @keeps_all_of(old self) and identical(@marking, old @marking)
  claim every stream: List<Entry> {
    every since: Size {
      if (old self).follows(stream, since)
          and result < stream.size
          and stream[result].sets_like(@settings, terms) {
        @follows(stream, since)
      }
    }
  }

  claim @crowds_no_more_than(old self, @settings.max_fill_percent)
  claim (old @batches)[..old @batches.size - 1].is_prefix_of(@batches)
  claim if (old self).has_room_for(terms) { @batches.size == old @batches.size }
  claim every column, batch in @batches {
    if batch.records.has(result) {
      (column == @batches.size - 1) == @is_within(batch.set_bits, @settings.max_fill_percent)
    }
  }

  claim every batch in @batches {
    batch.records.size() == 0
      or (old @batches).has(batch)
      or (batch.records.end == result + 1
        and (batch.records.start == result
          or batch.records.start == old @open_batch().records.start))
  }

  if not @open.has_room(terms, @bit_limit - @open_batch().set_bits) { @seal() }
  record = @add_to_open_batch(terms)
  if @open_batch().set_bits > @bit_limit { @seal() }
  record
}

inline fn Index.add_to_open_batch(edit self, terms: [u64]) -> Size {
  proved require @open_batch().records.size() == 0 or @has_room_for(terms)
  claim result == old @record_count() and @record_count() == result + 1
  claim @batches == (old @batches).with_item_at(old @batches.size - 1, @open_batch())
  claim @open_batch().records.start == old @open_batch().records.start
  claim @open_batch().set_bits == old @open_batch().set_bits + (old @open).new_bits(terms)
  claim every term in terms { @summarizes(result, term) }
  claim @keeps_all_of(old self) and identical(@marking, old @marking)
  claim every stream: List<Entry> {
    every since: Size {
      if (old self).follows(stream, since)
          and result < stream.size
          and stream[result].sets_like(@settings, terms) {
        @follows(stream, since)
      }
    }
  } by {
    one_more_record(
      @settings,
      stream,
      (old self).sources(old @open_batch().records, since),
      @sources(@open_batch().records, since),
    )
  }

  new_bits = @open.add(terms)
  edit batch = @batches[@batches.size - 1]
  record = batch.records.end
  batch.set_bits += new_bits
  batch.records.end += 1
  record
}
