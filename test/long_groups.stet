// Searches many small batches with long groups of unmarked ids, in queries of every shape. Keeping
// just one bit for each id in each batch would take 238 MiB.
import batchsig { Index, Query, Settings }
import random
import ./usage { Usage }

const batch_count = 40_000
const id_count = 50_000
const marked: List<u64> = [1_000_000, 1_000_001, 1_000_002]
const most = Usage { time: 30s, peak_mib: 128 }

// Where the query has marked terms.
type Marks = nowhere | required | own_group | among_ids | everywhere

fn filled() -> Index {
  var index = Index.new(Settings { signature_bits: 1024, bits_per_term: 4 })
  for term in marked { index.mark(term) }
  for record in 0..batch_count {
    index.add([u64(record)] + marked[..record % 4])
    index.seal()
  }

  index
}

// Each group has about half of the ids, so that the groups overlap in every way.
fn drawn_query(edit rng: random.Rng, group_count: Int, marks: Marks) -> Query {
  ids = List.filled_by(id_count, n => u64(n))
  var query = Query {
    alternatives: List.filled_by(group_count, _ => ids.filter(_ => rng.chance(0.5))),
  }

  if group_count == 1 { query.alternatives[0] = ids }
  if marks is :among_ids | :everywhere { query.alternatives[0].push(marked[2]) }
  if marks is :required | :everywhere { query.required.push(marked[0]) }
  if marks is :own_group | :everywhere { query.alternatives.push(marked[1..]) }

  // Some batches have an id that's in every group, or there would be nothing to narrow.
  for edit group in query.alternatives[..group_count] { group.push(3) }
  query
}

fn main() {
  index = filled()
  var rng = random.new(1)
  for marks in Marks.all {
    for group_count in [1, 2, 3 + rng.below(8), 16] {
      query = drawn_query(edit rng, group_count, marks)
      usage.limit("{group_count} groups, with marks {marks}", most, () => {
        if not index.search(query).spans.any(span => span.has(3)) { panic("a match was missed") }
      })
    }
  }
}
