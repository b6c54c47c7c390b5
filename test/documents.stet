// Adds long records whose terms repeat, some of them marked.
import batchsig { Index }
import ./usage { Usage }

fn index_of(marked: Int, terms: [u64]) -> Index {
  var index = Index.new()
  for term in 0..marked { index.mark(u64(term)) }
  index.add(terms)
  index
}

fn document(size: Int, different: Int) -> List<u64> {
  List.filled_by(size, k => u64(k % different))
}

fn main() {
  usage.limit(
    "a million words, of which 1,000 differ",
    Usage { time: 500ms, peak_mib: 100 },
    () => { _ = index_of(marked: 200, terms: document(1_000_000, 1000)) },
  )

  for size in [1_000_000, 100] {
    set_bits = index_of(marked: 10, terms: document(size, 100)).batches[0].set_bits
    if set_bits != 7419 { panic("{size} words set {set_bits} bits") }
  }
}
