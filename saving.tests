import codec
import ./batchsig { Index, Query, Settings }

const small = Settings { signature_bits: 8, bits_per_term: 2 }

fn sample() -> Index {
  var index = Index.new(small)
  index.add([1, 2])
  index.seal()
  index.add([3])
  index
}

test "an index that the first version saved can still be read" {
  hex = "830e13d813dca183362f82e6e2f90802183242010258400200000000000000010000000000000003"
    + "00000000000000000000000000000000000000000000000000000000000000010000000000000000"
    + "00000000000000de09221a"

  index = Index.from_bytes(codec.from_hex(hex) else panic("the sample is in hex"))
  expect index.settings == small and index.batches == sample().batches
  expect index.search(Query { required: [1, 2] }).spans == [Span { start: 0, end: 1 }]
}

fn marked_sample() -> Index {
  var index = sample()
  index.mark(9)
  index.mark(300)
  index.seal()
  index.add([9])
  index.unmark(300)
  index
}

test "an index with marks is saved as it was when they were new, and keeps them" {
  hex = "840e13d8135982dca183362f82e6e2f908021832430102036409829e221b8ba102241ff4610200e0"
    + "192c01829e221b8ba102241ff4610200035840020000000000000001000000000000000300000000"
    + "00000000000000000000000000000000000000040000000000000001000000000000000400000000"
    + "0000004cc78415"

  expect codec.hex(marked_sample().to_bytes()) == hex
  index = Index.from_bytes(codec.from_hex(hex) else panic("the sample is in hex"))
  expect index.marked_terms() == [9] and codec.hex(index.to_bytes()) == hex
}

test "an index with a partly forgotten batch is saved in the newest format" {
  hex = "860e13d8137b675982c090dca183362f82e6e2f908021864420203016209829e221b8b6002015840"
    + "02000000000000000100000000000000030000000000000000000000000000000000000000000000"
    + "010000000000000001000000000000000100000000000000140d8428"

  var index = Index.new(Settings { ..small, max_fill_percent: 100 })
  index.mark(9)
  index.add([1])
  index.add([2, 9])
  index.seal()
  index.unmark(9)
  index.add([3])
  index.forget(before: 1)
  expect index.batches == [
    Batch { records: Span { start: 1, end: 2 }, set_bits: 5 },
    Batch { records: Span { start: 2, end: 3 }, set_bits: 2 },
  ]

  expect codec.hex(index.to_bytes()) == hex
  loaded = Index.from_bytes(codec.from_hex(hex) else panic("the sample is in hex"))
  expect codec.hex(loaded.to_bytes()) == hex
}

test "any flipped bit or lost ending is refused" {
  saved = (if each(false, true) { marked_sample() } else { sample() }).to_bytes()
  for at in 0..saved.size {
    expect Index.from_bytes(saved[..at]) fails Damaged {}
    for bit in 0..8 {
      var changed = copy saved
      changed[at] ^= u8(1) << bit
      expect Index.from_bytes(changed) fails Damaged {}
    }
  }
}
