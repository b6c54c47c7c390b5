// One way for a batch to pass a search that uses pairs (paired_estimate.stet).

import ./counts { Counts }
import ./estimate { Clause }
import ./mask
import ./memberships { are_below }

// What some terms do for each clause that they're in: the batches that they let pass, and how many
// of them count in each. A pair only counts in the batches that are paired and seem to have both of
// its terms.
pub type Offer { pub readonly passed: List<u64>, counts: Counts }
  claim @counts.mask_size == @passed.size

pub fn Offer.new(mask_size: Size) -> Offer {
  claim result.passed.size == mask_size

  Offer { passed: List.filled(mask_size, u64(0)), counts: Counts.new(mask_size) }
}

// Adds a term, or several that count in the same batches.
pub fn Offer.add(edit self, passed: [u64], counted: [u64], times: Size = 1) {
  require passed.size == @passed.size, counted.size == @passed.size
  claim @passed.size == old @passed.size

  mask.unite(edit @passed, passed)
  @counts.add_times(counted, times)
}

// A clause's members are the numbers of offers, and `counts` has those of each offer.
pub type Route {
  pub readonly searched: List<u64>,
  pub readonly clauses: List<Clause<Size>> = [],
  counts: List<Counts> = [],
}
  claim every clause in @clauses { clause.passed.size == @searched.size }
  claim every clause in @clauses { @has_offers(clause.members) }
  claim every counts in @counts { counts.mask_size == @searched.size }

pub spec fn Route.has_offers(self, numbers: [Size]) -> Bool { are_below(numbers, @counts.size) }

pub fn Route.new(take searched: List<u64>) -> Route { Route { searched } }

// Adds a clause for each group, which has the numbers of some of these offers.
pub fn Route.add(edit self, offers: [Offer], groups: [List<Size>]) {
  proved require every offer in offers { offer.passed.size == @searched.size }
  proved require every numbers in groups { are_below(numbers, offers.size) }
  claim @searched == old @searched

  first = @counts.size
  @counts.append(offers.map(offer => offer.counts))
  for numbers in groups {
    var passed = List.filled(@searched.size, u64(0))
    for number in numbers { mask.unite(edit passed, offers[number].passed) }
    @clauses.push(Clause { members: numbers.map(number => Size(first + number)), passed })
  }
}

// Sorts the searched batches into masks, by how many of these offers' terms count in each.
pub fn Route.by_term_count(self, offers: [Size]) -> List<(Size, List<u64>)> {
  proved require @has_offers(offers)
  claim every part in result { part.1.size == @searched.size }

  var counts = Counts.new(@searched.size)
  for number in offers { counts.add_all(@counts[number]) }
  counts.split(@searched)
}

// Masks of the batches in which some clause has a certain size, and of those that failed one.
pub data Trials { tried: List<u64>, failed: List<u64> }

pub spec fn Trials.has_size(self, size: Int) -> Bool {
  @tried.size == size and @failed.size == size
}

// Sorts the clauses' trials by size. For speed, a query has `failures_by_size` in estimate.stet.
pub fn Route.by_size(self) -> Map<Size, Trials> {
  claim every _, trials in result { trials.has_size(@searched.size) }

  var sizes = Map<Size, Trials>()
  blank = List.filled(@searched.size, u64(0))
  for clause in @clauses {
    invariant every _, trials in sizes { trials.has_size(@searched.size) }

    for (term_count, tried) in @by_term_count(clause.members) {
      invariant every _, trials in sizes { trials.has_size(@searched.size) }

      edit trials = sizes.get_or_insert(term_count, Trials { tried: blank, failed: blank })
      mask.unite(edit trials.tried, tried)
      mask.unite(edit trials.failed, mask.in_both(tried, mask.complement(clause.passed)))
    }
  }

  sizes
}
