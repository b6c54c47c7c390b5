// Draws indexes that are nearly all marks, in each format that has those. Saving one may take room
// for its bytes twice, and for just one copy of it, which is the one that's read back.
import batchsig { Index, Settings }
import random
import ./alone
import ./usage

type Forgotten = nothing | a_batch | part_of_a_batch

// The terms are marked and unmarked by turns, in as many sealed batches as it takes.
fn drawn(edit rng: random.Rng, forgotten: Forgotten) -> Index {
  // A list that's read back doubles as it grows, and spare room would blur the count of copies.
  gaps = 1 << rng.below(12)
  terms = (1_500_000 + rng.below(1_000_000)) / (gaps + 4)
  var index = Index.new(Settings { signature_bits: 64 })
  index.add([])
  if forgotten == :a_batch { index.seal() }
  index.add([])
  if forgotten != :nothing { index.forget(before: 1) }
  for turn in 0..2 * gaps - 1 {
    for term in 0..terms {
      if turn % 2 == 0 { index.mark(u64(term)) } else { index.unmark(u64(term)) }
    }

    index.add([])
    index.seal()
  }

  Console.print("{terms} terms, each marked {gaps} times, with {forgotten} forgotten")
  index
}

fn check(index: Index) {
  // The first copy takes up any room that filling the index left over, so the second is measured.
  var copies: List<Index> = [index]
  start = usage.so_far().peak_mib
  copies.push(index)
  copied = usage.so_far().peak_mib
  saved = index.to_bytes()
  (size, used) = (copied - start, usage.so_far().peak_mib - copied)
  Console.print("a copy takes {size} MiB, and saving as {saved.size >> 20} MiB takes {used} MiB")
  if used - 2 * (saved.size >> 20) > size * 3 / 2 { panic("saving takes room for a second copy") }
  if copies.any(other => other.to_bytes() != saved) { panic("a copy is saved differently") }
}

fn main() {
  alone.run_each(18, number => {
    var rng = random.new(u64(number))
    check(drawn(edit rng, Forgotten.all[number % 3]))
  })
}
