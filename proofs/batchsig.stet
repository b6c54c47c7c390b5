part of batchsig

proof fn one_more_record(settings: Settings, stream: [Entry], span: Span, longer: Span) {
  require longer.start == span.start, longer.end == span.end + 1, span.end < stream.size
  claim every row in 0..settings.signature_bits {
    is_set_by(settings, stream, longer, row)
      == (is_set_by(settings, stream, span, row) or stream[span.end].sets(settings, row))
  }
}

// What combining keeps, for every stream at once.
proof fn combined_follows_all(before: Index, after: Index) {
  require after.settings == before.settings, identical(after.marking, before.marking)
  require after.first_kept() == before.first_kept()
  require after.open_batch() == before.open_batch(), after.open.bits == before.open.bits
  require every batch in after.batches { combining.splits_none(batch.records, before.batches) }
  require has_same_bits(before, after)
  claim every stream: List<Entry> {
    every since: Size {
      if before.follows(stream, since) { after.follows(stream, since) }
    }
  } by {
    combined_follows(before, after, stream, since)
  }

  claim every stream: List<Entry> {
    if before.follows_marks(stream) { after.follows_marks(stream) }
  } by {
    combined_follows_marks(before, after, stream)
  }
}

// Whether combining lost no sealed record's bit, and made none up.
spec fn has_same_bits(before: Index, after: Index) -> Bool {
  (every record: Int {
    every row: Int {
      if combining.is_set_for(before.batches, before.grid, record, row) {
        combining.is_set_for(after.batches, after.grid, record, row)
      }
    }
  })
    and every column, batch in after.batches {
      every row: Int {
        if after.grid.has(row, column) {
          combining.is_set_within(before.batches, before.grid, batch.records, row)
        }
      }
    }
}

// If combining loses no bit and makes none up, each signature is still that of its records.
proof fn combined_follows(before: Index, after: Index, stream: [Entry], since: Size) {
  require before.follows(stream, since), after.settings == before.settings
  require after.first_kept() == before.first_kept()
  require after.open_batch() == before.open_batch(), after.open.bits == before.open.bits
  require has_same_bits(before, after)
  claim after.follows(stream, since)

  prove every column in 0..after.grid.width {
    every row in 0..after.settings.signature_bits {
      if after.grid.has(row, column) {
        is_set_by(after.settings, stream, after.sources(after.batches[column].records, since), row)
      }
    }
  }

  // A forgotten record's bits go with the first kept one.
  prove every record in since..before.open_batch().records.start {
    every row in 0..after.settings.signature_bits {
      if after.grid.width > 0 and stream[record].sets(after.settings, row) {
        combining.is_set_for(after.batches, after.grid, max(record, after.first_kept()), row)
      }
    }
  } by {
    prove combining.is_set_for(before.batches, before.grid, max(record, after.first_kept()), row)
  }
}

// The batches that forgetting leaves have the signatures that they had, from the same records.
proof fn rest_follows(before: Index, after: Index, stream: [Entry], since: Size) {
  require before.follows(stream, since), after.is_rest_of(before)
  require before.first_kept() <= after.first_kept(), after.record_count() == before.record_count()
  claim after.follows(stream, after.since_after(before, since))

  spec gone = before.batches.size - after.batches.size
  prove every column, batch in after.batches {
    if batch.records.size() > 0 {
      after.sources(batch.records, after.since_after(before, since))
        == before.sources(before.batches[gone + column].records, since)
    }
  }
}

internal proof fn count_follows(index: Index, stream: [Entry], since: Size, column: Int) {
  require index.follows(stream, since), 0 <= column < index.batches.size

  spec rows = range_list(0, index.settings.signature_bits)
  spec batch = index.batches[column]
  spec sources = index.sources(batch.records, since)
  claim batch.set_bits == rows.count(row => is_set_by(index.settings, stream, sources, row))

  prove batch.set_bits == rows.count(row => index.has_bit(row, column))
  count_same(
    rows,
    row => index.has_bit(row, column),
    row => is_set_by(index.settings, stream, sources, row),
  )
}

// A batch that's made of whole batches had a mark to its end only if each later one did.
proof fn combined_follows_marks(before: Index, after: Index, stream: [Entry]) {
  require before.follows_marks(stream), identical(after.marking, before.marking)
  require after.open_batch() == before.open_batch(), after.first_kept() == before.first_kept()
  require every batch in after.batches { combining.splits_none(batch.records, before.batches) }
  claim after.follows_marks(stream)

  prove every term: u64 {
    every batch in after.batches {
      every record in batch.records.start..batch.records.end {
        if is_marked_from(stream, record, batch.records.end, term) {
          before.was_marked(term, record)
        }
      }
    }
  } by {
    batching.some_batch_has(before.batches, record)
    prove every part in before.batches {
      if part.records.has(record) { is_marked_from(stream, record, part.records.end, term) }
    }
  }
}

// A record's terms and pairs set the bits that a list of them does.
proof fn sets_like_list(index: Index, entry: Entry, all: [u64]) {
  require every term: u64 { entry.marked.has(term) == index.is_marked(term) }
  require marking.lists_with_pairs(all, index.marking.histories, entry.terms)
  claim entry.sets_like(index.settings, all)
}

// A search's mask has just the batches that pass, so its spans hold every match.
proof fn finds_all_that_pass(
  index: Index,
  query: Query,
  clauses: [List<u64>],
  found: [u64],
  spans: [Span],
) {
  require every clause in clauses { query.implies(clause) }
  require every term in query.required { clauses.has([term]) }
  require every group in query.alternatives { query.is_covered(group, clauses) }
  require every column, batch in index.batches {
    mask.has(found, column) == (batch.records.size() > 0 and index.passes_all(column, clauses))
  }

  require leads.lists_up_to(spans, index.batches, found, index.batches.size)
  claim every column, batch in index.batches {
    mask.has(found, column) == (batch.records.size() > 0 and index.passes(column, query))
  } by {
    clauses_pass_alike(index, column, query, clauses)
  }

  claim every record: Int {
    every terms: List<u64> {
      if query.matches(terms) and index.summarizes_all(record, terms) {
        any span in spans { span.has(record) }
      }
    }
  } by {
    batching.some_batch_has(index.batches, record)
    prove every column, batch in index.batches {
      if batch.records.has(record) { index.passes_all(column, clauses) }
    } by {
      match_passes(index, column, record, terms, query)
    }
  }
}

// The batch of a record that matches has all that the query needs.
proof fn match_passes(index: Index, column: Int, record: Int, terms: [u64], query: Query) {
  require 0 <= column < index.batches.size, index.batches[column].records.has(record)
  require query.matches(terms), index.summarizes_all(record, terms)
  claim index.passes(column, query)

  prove every term in terms {
    every other in terms { index.is_partner(column, term, other) }
  }

  prove every term in terms { index.backs(column, term, query) }
}

// The groups that `Query.clauses` drops ask for nothing more, even of pairs.
proof fn clauses_pass_alike(index: Index, column: Int, query: Query, clauses: [List<u64>]) {
  require every clause in clauses { query.implies(clause) }
  require every term in query.required { clauses.has([term]) }
  require every group in query.alternatives { query.is_covered(group, clauses) }
  claim index.passes(column, query) == index.passes_all(column, clauses)

  prove every term: u64 {
    index.backs(column, term, query) == index.backs_all(column, term, clauses)
  }
}

proof fn groups_pass_alike(
  index: Index,
  column: Int,
  clauses: [List<u64>],
  ordered: [List<u64>],
  groups: [Group],
) {
  require queries.are_among(clauses, ordered), queries.are_among(ordered, clauses)
  require groups.size == ordered.size, every at, terms in ordered { groups[at].terms == terms }
  claim index.passes_all(column, clauses) == index.passes_groups(column, groups)
  claim index.seems_to_meet(column, clauses) == index.meets_groups(column, groups)

  prove every term: u64 {
    index.backs_all(column, term, clauses) == index.backs_all(column, term, ordered)
      and index.backs_all(column, term, ordered) == index.is_backed(column, term, groups)
  }

  prove index.passes_all(column, clauses) == index.passes_all(column, ordered)
}

proof fn group_is_plain(index: Index, group: Group, all: [Kind]) {
  require index.describes_group(group, all), every kind in all { index.describes_kind(kind) }
  claim if group.paired_kinds.is_empty() {
    every term in group.terms { index.is_never_paired(term) }
  }

  prove every number in group.kinds {
    if group.paired_kinds.is_empty() {
      every term in all[number].terms { index.is_never_paired(term) }
    }
  } by {
    prove if group.paired_kinds.is_empty() { all[number].paired_terms.is_empty() }
  }
}

// A group that the plan doesn't list as paired has no term that any batch is paired for.
proof fn others_are_plain(index: Index, plan: Plan) {
  require index.describes(plan)
  claim every at, group in plan.groups {
    plan.paired_groups.has(at) or every term in group.terms { index.is_never_paired(term) }
  } by {
    group_is_plain(index, group, plan.kinds)
  }
}

proof fn all_plain_pass(index: Index, plan: Plan) {
  require index.describes(plan), plan.paired_groups.is_empty()
  claim every column: Int {
    index.passes_groups(column, plan.groups) == index.meets_groups(column, plan.groups)
  }

  others_are_plain(index, plan)
}

proof fn backed_by_kinds(index: Index, column: Int, group: Group, plan: Plan) {
  require make_up(group.terms, group.kinds, plan.kinds)
  claim index.backs_any(column, group.terms, plan.groups) == any number in group.kinds {
    index.backs_any(column, plan.kinds[number].terms, plan.groups)
  }
}

// For a term that's never paired, any plain one that's seen is a partner.
proof fn partners_by_kinds(index: Index, column: Int, term: u64, group: Group, all: [Kind]) {
  require index.describes_group(group, all), every kind in all { index.describes_kind(kind) }
  require 0 <= column < index.batches.size
  claim index.has_partner(column, term, group.terms)
    == any number in group.kinds { index.has_partner(column, term, all[number].terms) }
  claim if index.is_never_paired(term) {
    index.has_partner(column, term, group.terms)
      == (mask.has(group.plain_seen, column)
        or any number in group.paired_kinds { index.has_partner(column, term, all[number].terms) })
  }

  prove every number in group.kinds {
    if index.is_never_paired(term) and mask.has(all[number].plain_seen, column) {
      index.has_partner(column, term, all[number].terms)
    }
  }
}
