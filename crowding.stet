// Keeps each batch's fluke, so that a search with many leads can sum up theirs in one quick pass.

import ./batch { Batch }
import ./flukes { Group, Spread, Tally, group_at, lanes }
import ./mask
import ./settings { Settings }

// `sealed` has a fluke for each batch but the open one, whose own keeps changing.
pub type Crowding { pub readonly settings: Settings, sealed: List<F64> }

// Whether it has the fluke of each batch before number `end`, as that is now.
pub spec fn Crowding.is_fresh(self, batches: [Batch], end: Int) -> Bool {
  end <= @sealed.size and end <= batches.size and every at in 0..end {
    identical(@sealed[at], @settings.fluke_chance(batches[at].set_bits))
  }
}

pub fn Crowding.of(settings: Settings, batches: [Batch]) -> Crowding {
  require batches.size > 0
  claim result.size() == batches.size - 1 and result.settings == settings
  claim result.is_fresh(batches, result.size())

  var crowding = Crowding { settings, sealed: [] }
  crowding.update(batches, from: 0)
  crowding
}

pub fn Crowding.size(self) -> Size { @sealed.size }

// Catches up with changes to the batches from number `from` on.
pub fn Crowding.update(edit self, batches: [Batch], from: Size) {
  require from < batches.size
  proved require @is_fresh(batches, from)
  claim @size() == batches.size - 1 and @settings == old @settings and @is_fresh(batches, @size())

  @sealed.truncate(from)
  for at in @sealed.size..batches.size - 1 {
    @sealed.push(@settings.fluke_chance(batches[at].set_bits))
  }
}

// Sums up the flukes of the batches in a mask.
pub simd fn Crowding.spread(self, batches: [Batch], found: [u64]) -> Spread {
  require found.size == batches.size.ceil_div(64), @size() == batches.size - 1

  var tally = Tally.new()
  whole = @sealed.size / 64
  for at, word in found[..whole] {
    part = @sealed[at * 64..][..64]
    for start in 0..64 by lanes {
      var group = group_at(part, start)
      for k in 0..lanes {
        group[k] = if (word >> start) & (u64(1) << k) != 0 { group[k] } else { 0.0 }
      }

      tally.add(group)
    }
  }

  for bit, batch in batches[whole * 64..] {
    var group: Group = [0.0; lanes]
    if (found[whole] >> bit) & 1 == 1 { group[0] = @settings.fluke_chance(batch.set_bits) }
    tally.add(group)
  }

  tally.spread(mask.count_columns(found))
}
