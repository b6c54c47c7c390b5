// Searches a combined index with groups that add nothing, since they hold all of another's terms.
import batchsig { Index, Query }

const half = 1_000_000

fn tag(number: Int) -> u64 { u64(10_000_000 + 10 * (number % 100)) }

// Adds up 100 searches, for groups whose terms are given as offsets from a tag.
fn totals(index: Index, groups: [List<u64>]) -> (Int, F64) {
  var spans = 0, estimated = 0.0
  for number in 0..100 {
    alternatives = groups.map(group => group.map(offset => tag(number) + offset))
    leads = index.search(Query { alternatives })
    spans += leads.spans.size
    estimated += leads.false_leads
  }

  (spans, estimated.round())
}

fn check_every_order(index: Index, placed: [List<u64>], left: [List<u64>], expected: (Int, F64)) {
  max_depth 5

  if left.is_empty() and totals(index, placed) != expected {
    panic("{placed} gives {totals(index, placed)}")
  }

  for group in left {
    check_every_order(index, placed + [group], left.filter(other => other != group), expected)
  }
}

fn main() {
  var index = Index.new()
  for record in 0..half { index.add([u64(record)]) }
  index.seal()
  for record in half..2 * half { index.add([u64(record), tag(record), tag(record) + 1]) }
  index.combine(before: half, max_fill_percent: 80)

  check_every_order(index, [], [[0], [1]], (38_081, 180.0))
  check_every_order(index, [], [[0], [1], [0, 2]], (38_081, 180.0))
  check_every_order(index, [], [[0], [1], [0, 2], [1, 3]], (38_081, 180.0))
  check_every_order(index, [], [[0, 2], [1]], (38_245, 336.0))
  check_every_order(index, [], [[0, 2], [1], [0, 2, 3]], (38_245, 336.0))
}
