import ./batch { Span }

fn batches_with(set_bits: [Size]) -> List<Batch> {
  set_bits.map(bits => Batch { records: Span { start: 0, end: 1 }, set_bits: bits })
}

test "batches are counted with those that are about as crowded, and the open one by itself" {
  settings = Settings {}
  batches = batches_with([16_384, 26_000, 16_000, 0, 16_300, 16_384])
  bands = Bands.of(settings, batches)
  tallies = bands.tally(batches[5], [0b100011])
  expect tallies == [
    Tally { level: 0, fluke: 0.0, leads: 0, misses: 1 },
    Tally { level: 16, fluke: settings.fluke_chance(16_228), leads: 1, misses: 2 },
    Tally { level: 41, fluke: settings.fluke_chance(26_000), leads: 1, misses: 0 },
    Tally { level: none, fluke: 1.0 / 256.0, leads: 1, misses: 0 },
  ]

  expect bands.recount(tallies, [0b000100]).map(tally => tally.misses) == [0, 1, 0, 0]
}

test "a band's flukes are within 30% of each other, or else within 0.001" {
  settings = Settings { signature_bits: 2000, bits_per_term: each(1, 3, 8, 64) }
  for low in 0..=2000 {
    var high = low
    while high < 2000 and level_of(settings, high + 1) == level_of(settings, low) { high += 1 }
    least = settings.fluke_chance(low)
    expect settings.fluke_chance(high) - least < max(0.3 * least, 0.001)
  }
}

// The batches change from the edges of a mask's words, and become both fewer and more.
test "bands that have caught up with changes count as new ones do" {
  (settings, from, added) = (Settings {}, each(0, 1, 63, 64, 65, 128, 199), each(1, 2, 100))
  before = batches_with(List.filled_by(200, n => Size(n * 997 % 16_385)))
  after = before[..from] + batches_with(List.filled_by(added, n => Size(26_000 - n * 200)))
  var bands = Bands.of(settings, before)
  bands.update(after, from)

  leads = List.filled(after.size.ceil_div(64), u64(0x1111_1111_1111_1111))
  open = after[after.size - 1]
  tallies = bands.tally(open, leads)
  expect tallies == Bands.of(settings, after).tally(open, leads)
  expect tallies.sum(tally => tally.leads + tally.misses) == after.size
  expect bands.recount(tallies, leads.map(word => ~word)) == tallies
}
