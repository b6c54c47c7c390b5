// Limits the peak memory of saving an index with many marks. FIGURES.md gives these figures, so
// change it along with them.
import batchsig { Index }
import ./alone
import ./usage { Usage }

fn checked_bytes(index: Index, size: Size) -> List<u8> {
  saved = index.to_bytes()
  if saved.size != size { panic("it saved as {saved.size} bytes") }
  saved
}

fn save_changing_marks() {
  var index = Index.new()
  for n in 0..10_000 {
    for term in 0..1000 {
      if n % 2 == 0 { index.mark(u64(term)) } else { index.unmark(u64(term)) }
    }

    index.add([5000])
    index.seal()
  }

  index.combine(before: 10_000)
  if index.batches.size != 2 { panic("it has {index.batches.size} batches") }
  _ = checked_bytes(index, 29_996_903)
}

fn save_and_load(marked: Int, size: Size) {
  var index = Index.new()
  for term in 0..marked { index.mark(u64(term)) }
  for n in 0..4000 {
    index.add([u64(5_000_000_000 + n)])
    index.seal()
  }

  for _ in 0..7 {
    _ = Index.from_bytes(checked_bytes(index, size)) catch _ { panic("it doesn't load") }
  }
}

fn at_most(peak_mib: Int) -> Usage { Usage { time: 30s, peak_mib } }

fn main() {
  alone.run_each(3, number => match number {
    0 => usage.limit("marks that come and go", at_most(285), save_changing_marks)
    1 => usage.limit("a million marks", at_most(275), () => save_and_load(1_000_000, 27_457_296))
    else => usage.limit("1,000 marks", at_most(60), () => save_and_load(1000, 16_532_831))
  })
}
