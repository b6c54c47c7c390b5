// Sorts the sealed batches into bands of about equal crowding, so that a search can tell how
// crowded the batches in a mask are without visiting each one. A batch's fluke is the chance that a
// term which it lacks would seem to be there.

part proofs/bands

import ./batch { Batch }
import ./chances { is_chance }
import ./mask
import ./settings { Settings }

const top_level = 64

type Level = Int where 0 <= it <= top_level

// Levels are narrow where most false leads come from, and wide where there are next to none, since
// a search takes time for each. With the defaults, batches up to half full take 17 levels, and the
// flukes in the highest differ by 30% at most.
fn level_of(settings: Settings, set_bits: Size) -> Level {
  fourth_root = settings.fluke_chance(set_bits).sqrt().sqrt()
  (fourth_root * F64(top_level)).ceil().to_int_clamped(0, top_level)
}

// A mask of the batches at one level, how many they are, and the total of their set bits.
type Band { columns: List<u64> = [], size: Size = 0, set_bits: i128 = 0 }

// `sealed` has the number of set bits of each batch but the open one, whose own keeps changing.
pub type Bands { pub readonly settings: Settings, sealed: List<Size>, levels: List<Band> }
  claim @levels.size == top_level + 1
  claim every set_bits in @sealed { set_bits <= @settings.signature_bits }
  claim every level, band in @levels { band.holds(level, @settings, @sealed) }

// Whether the band has just the batches at its level, and its counts are true.
spec fn Band.holds(self, level: Int, settings: Settings, sealed: [Size]) -> Bool {
  @columns.size <= (sealed.size + 63) / 64
    and (every column: Int {
      mask.has(@columns, column)
        == (0 <= column < sealed.size and level_of(settings, sealed[column]) == level)
    })
    and @size == sealed.count(bits => level_of(settings, bits) == level)
    and @set_bits == sealed.sum(bits => if level_of(settings, bits) == level { bits } else { 0 })
}

// Whether it has each batch before number `end`, as that is now.
pub spec fn Bands.is_fresh(self, batches: [Batch], end: Int) -> Bool {
  end <= @sealed.size
    and end <= batches.size
    and every at in 0..end { @sealed[at] == batches[at].set_bits }
}

pub fn Bands.of(settings: Settings, batches: [Batch]) -> Bands {
  require batches.size > 0
  proved require every batch in batches { batch.set_bits <= settings.signature_bits }
  claim result.size() == batches.size - 1 and result.settings == settings
  claim result.is_fresh(batches, result.size())

  var bands = Bands { settings, sealed: [], levels: List.filled(top_level + 1, Band {}) }
  bands.update(batches, from: 0)
  bands
}

pub fn Bands.size(self) -> Size { @sealed.size }

// Catches up with changes to the batches from number `from` on.
pub fn Bands.update(edit self, batches: [Batch], from: Size) {
  require from < batches.size
  proved require @is_fresh(batches, from)
  proved require every batch in batches { batch.set_bits <= @settings.signature_bits }
  claim @size() == batches.size - 1 and @settings == old @settings and @is_fresh(batches, @size())

  while @sealed.size > from { @pop() }
  for at in @sealed.size..batches.size - 1 { @push(batches[at].set_bits) }
}

fn Bands.push(edit self, set_bits: Size) {
  proved require set_bits <= @settings.signature_bits
  claim @sealed == old @sealed + [set_bits] and @settings == old @settings

  column = @sealed.size
  @sealed.push(set_bits)
  edit band = @levels[level_of(@settings, set_bits)]
  band.columns.grow_to(column / 64 + 1, 0)
  band.columns[column / 64] |= u64(1) << (column % 64)
  band.size += 1
  band.set_bits += set_bits
}

fn Bands.pop(edit self) {
  require @sealed.size > 0
  claim @sealed == (old @sealed)[..old @sealed.size - 1] and @settings == old @settings

  column = @sealed.size - 1
  set_bits = @sealed.remove(column)
  edit band = @levels[level_of(@settings, set_bits)]
  band.columns[column / 64] &= ~(u64(1) << (column % 64))
  band.size -= 1
  band.set_bits -= set_bits
  if column % 64 == 0 {
    for edit other in @levels { other.columns.truncate(column / 64) }
  }
}

// How many of a band's batches are a search's leads and how many missed, and the fluke of the
// band's mean number of set bits. The open batch is a band of its own, with no level.
pub data Tally { level: Level?, fluke: F64, leads: Size, misses: Size } where 0.0 <= fluke <= 1.0

pub fn Tally.size(self) -> F64 { F64(@leads) + F64(@misses) }

// The chance that a batch which lacks this many terms seems to lack them all.
pub fn Tally.miss_chance(self, term_count: Size) -> F64 {
  claim is_chance(result)

  chances.of_all(1.0 - @fluke, term_count)
}

// Returns a tally for each band that has records, from the sparsest to the open batch. Every batch
// that isn't in the mask of leads is a miss.
pub fn Bands.tally(self, open: Batch, found: [u64]) -> List<Tally> {
  require found.size == @size() / 64 + 1
  proved require open.set_bits <= @settings.signature_bits

  var tallies = List<Tally>()
  for level, band in @levels {
    if band.size == 0 { continue }
    proof counts_are_within(band, level, @settings, @sealed)
    fluke = @settings.fluke_chance(Size(band.set_bits / band.size))
    leads = @count(level, found)
    tallies.push(Tally { level, fluke, leads, misses: band.size - leads })
  }

  if open.records.size() > 0 {
    (fluke, leads) = (@settings.fluke_chance(open.set_bits), @count(none, found))
    tallies.push(Tally { level: none, fluke, leads, misses: 1 - leads })
  }

  tallies
}

// Returns the same tallies, with only a mask's batches as their misses.
pub fn Bands.recount(self, tallies: [Tally], misses: [u64]) -> List<Tally> {
  require misses.size == @size() / 64 + 1

  tallies.map(tally => Tally { ..tally, misses: @count(tally.level, misses) })
}

// Counts the batches of a band that are in a mask.
fn Bands.count(self, level: Level?, columns: [u64]) -> Size {
  require columns.size == @size() / 64 + 1
  claim result <= if level is some(at) { mask.count_columns(@levels[at].columns) } else { 1 }

  if level is not some(at) { return Size((columns[@size() / 64] >> (@size() % 64)) & 1) }
  band = @levels[at].columns
  mask.count_in_both(band, columns[..band.size])
}
