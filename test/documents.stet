// Adds long records whose terms repeat, some of them marked.
import batchsig { Index }
import random
import ./usage { Usage }

const most = Usage { time: 500ms, peak_mib: 100 }

fn index_of(marked: Int, terms: [u64]) -> Index {
  var index = Index.new()
  for term in 0..marked { index.mark(u64(term)) }
  index.add(terms)
  index
}

fn document(size: Int, different: Int) -> List<u64> {
  List.filled_by(size, k => u64(k % different))
}

// However a document's words repeat, it costs little more than reading them, and leaves the index
// that it would with each given once.
fn check_drawn(edit rng: random.Rng) {
  different = 1 + rng.below(2 << rng.below(10))
  (marked, common) = (rng.below(min(different, 300) + 1), rng.below(different))
  common_share = rng.float()
  terms = List.filled_by(300_000, _ => {
    u64(if rng.chance(common_share) { common } else { rng.below(different) })
  })

  once = index_of(marked, Set.of(terms).keys()).to_bytes()
  usage.limit("{different} different words, with {marked} marked", most, () => {
    if index_of(marked, terms).to_bytes() != once { panic("the repeats changed the index") }
  })
}

fn main() {
  var rng = random.new(1)
  for _ in 0..40 { check_drawn(edit rng) }

  usage.limit("1,000 different words in turn, with 200 marked", most, () => {
    _ = index_of(marked: 200, terms: document(1_000_000, 1000))
  })

  for size in [1_000_000, 100] {
    set_bits = index_of(marked: 10, terms: document(size, 100)).batches[0].set_bits
    if set_bits != 7419 { panic("{size} words set {set_bits} bits") }
  }
}
