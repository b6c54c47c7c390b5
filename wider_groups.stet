// Finds the groups of alternatives that hold all of another's terms, and so ask for nothing more.
// A query may have far too many groups to compare each with every other.

import splitmix
import ./query { is_subset }

// Leaves those groups out, and keeps the rest in order. Of groups with just the same terms, the
// first stays. No group may repeat a term. An empty one, which leaves a search with no spans
// anyway, takes no others out.
pub fn leave_out(take groups: List<List<u64>>) -> List<List<u64>> {
  claim every group in result { groups.has(group) }
  claim every group in groups { holds_any(group, result) }

  if groups.size < 2 { return groups }
  var counts = Map<u64, Int>()
  for group in groups {
    for term in group { counts.increment(term) }
  }

  if counts.all((_, count) => count == 1) { return groups }
  different = without_copies(groups)
  filed = filed_by_rarest(different, counts)
  kept = different.filter(group => not holds_smaller(group, different, filed))
  prove every group in different { holds_any(group, kept) } by {
    holds_kept(group, different, kept)
  }

  kept
}

spec fn holds_any(group: [u64], others: [List<u64>]) -> Bool {
  any other in others { is_subset(other, group) }
}

fn without_copies(groups: [List<u64>]) -> List<List<u64>> {
  claim every group in result { groups.has(group) }
  claim every group in groups { holds_any(group, result) }

  var kept = List<List<u64>>(), seen = Set<List<u64>>()
  for at, group in groups {
    invariant every terms in seen { holds_any(terms, kept) }
    invariant every done in groups[..at] { holds_any(done, kept) }

    if seen.put(group.sorted()) { kept.push(group) }
  }

  kept
}

// A group's number, size and sketch.
type Card { number: Size, size: Size, sketch: u64 }

// The cards that are filed under each term, with the smallest group first.
type Filed = Map<u64, List<Card>>

// A word with a bit set for each term. A group that holds another has all of that one's bits.
fn sketch_of(group: [u64]) -> u64 {
  var sketch: u64 = 0
  for term in group { sketch |= u64(1) << (splitmix.mix(term) >> 58) }
  sketch
}

// Any group that holds another has that one's rarest term, and few other groups do.
fn filed_by_rarest(groups: [List<u64>], counts: Map<u64, Int>) -> Filed {
  claim describes(result, groups)

  var filed = Filed()
  for number, group in groups {
    rarest = group.min_by(term => counts.get(term) else 0) else continue
    filed.get_or_insert(rarest, [])
      .push(Card { number, size: group.size, sketch: sketch_of(group) })
  }

  for _, edit cards in filed { cards.sort_by(card => card.size) }
  filed
}

fn holds_smaller(group: [u64], groups: [List<u64>], filed: Filed) -> Bool {
  proved require describes(filed, groups)
  claim if result {
    any other in groups { is_smaller_part(other, group) }
  }

  var terms = Set<u64>()  // Most groups never need this.
  sketch = sketch_of(group)
  for term in group {
    cards = filed.get(term) else continue
    for card in cards {
      invariant every other in terms { group.has(other) }

      if card.size >= group.size { break }
      if card.sketch & ~sketch != 0 { continue }
      if terms.is_empty() { terms = Set.of(group) }
      if groups[card.number].all(other => terms.has(other)) { return true }
    }
  }

  false
}

spec fn is_smaller_part(other: [u64], group: [u64]) -> Bool {
  other.size < group.size and is_subset(other, group)
}

spec fn describes(filed: Filed, groups: [List<u64>]) -> Bool {
  every _, cards in filed {
    every card in cards {
      card.number < groups.size and card.size == groups[card.number].size
    }
  }
}

// Going from a group to ever smaller ones within it ends at one that was kept.
proof fn holds_kept(group: List<u64>, groups: [List<u64>], kept: [List<u64>]) {
  require groups.has(group)
  require every wider in groups {
    kept.has(wider) or any other in groups { is_smaller_part(other, wider) }
  }

  decreases group.size
  claim holds_any(group, kept)

  if groups.first_where(other => is_smaller_part(other, group)) is some(other) {
    holds_kept(other, groups, kept)
  }
}
