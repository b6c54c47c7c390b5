// Searches many small batches with long groups of unmarked ids, in queries of every shape. Keeping
// just one bit for each id in each batch would take 119 MiB.
import batchsig { Index, Query, Settings }
import random
import ./usage { Usage }

const batch_count = 20_000
const id_count = 50_000
const marked: List<u64> = [1_000_000, 1_000_001, 1_000_002]
const most = Usage { time: 60s, peak_mib: 64 }

// Where the query has marked terms.
pub type Marks = nowhere | required | own_group | among_ids | everywhere

pub fn filled() -> Index {
  var index = Index.new(Settings { signature_bits: 1024, bits_per_term: 4 })
  for term in marked { index.mark(term) }
  for record in 0..batch_count {
    index.add([u64(record)] + marked[..record % 4])
    index.seal()
  }

  index
}

// Each group has about half of the ids, so that the groups overlap in every way.
fn drawn_query(edit rng: random.Rng, group_count: Int, marks: Marks) -> Query {
  ids = List.filled_by(id_count, n => u64(n))
  var query = Query {
    alternatives: List.filled_by(group_count, _ => ids.filter(_ => rng.chance(0.5))),
  }

  if group_count == 1 { query.alternatives[0] = ids }
  if marks is :among_ids | :everywhere { query.alternatives[0].push(marked[2]) }
  if marks is :required | :everywhere { query.required.push(marked[0]) }
  if marks is :own_group | :everywhere { query.alternatives.push(marked[1..]) }

  // Some batches have an id that's in every group, or there would be nothing to narrow.
  for edit group in query.alternatives[..group_count] { group.push(3) }
  query
}

pub fn check(index: Index, edit rng: random.Rng, group_count: Int, marks: Marks) {
  query = drawn_query(edit rng, group_count, marks)
  usage.limit("{group_count} groups, with marks {marks}", most, () => {
    if not index.search(query).spans.any(span => span.has(3)) { panic("a match was missed") }
  })
}

fn main() {
  index = filled()
  var rng = random.new(1)
  for marks in Marks.all {
    for group_count in [1, 2, 3 + rng.below(8)] { check(index, edit rng, group_count, marks) }
  }

  // slow/many_long_groups.stet has the other places for the marks.
  for marks in [Marks.nowhere, :required] { check(index, edit rng, 16, marks) }
}
