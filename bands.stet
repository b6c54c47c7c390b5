// Sorts the sealed batches into bands of about equal crowding, so that a search can tell how
// crowded the batches in a mask are without visiting each one. A batch's fluke is the chance that a
// term which it lacks would seem to be there.

import cpu/simd512
import ./batch { Batch }
import ./settings { Settings }

const top_level = 64

type Level = Int where 0 <= it <= top_level

// With 8 bits to a term, each level is a 64th of a signature, so the flukes of nearly full batches
// in one band differ by about a quarter at most. With other settings, a level covers the same
// flukes.
fn level_of(settings: Settings, set_bits: Size) -> Level {
  eighth_root = settings.fluke_chance(set_bits).sqrt().sqrt().sqrt()
  (eighth_root * F64(top_level)).ceil().to_int_clamped(0, top_level)
}

// A mask of the batches at one level, how many they are, and the total of their set bits.
type Band { columns: List<u64> = [], size: Size = 0, set_bits: i128 = 0 }

// `sealed` has the number of set bits of each batch but the open one, whose own keeps changing.
pub type Bands { pub readonly settings: Settings, sealed: List<Size>, levels: List<Band> }

pub fn Bands.of(settings: Settings, batches: [Batch]) -> Bands {
  require batches.size > 0

  var bands = Bands { settings, sealed: [], levels: List.filled(top_level + 1, Band {}) }
  bands.update(batches, from: 0)
  bands
}

pub fn Bands.size(self) -> Size { @sealed.size }

// Catches up with changes to the batches from number `from` on.
pub fn Bands.update(edit self, batches: [Batch], from: Size) {
  require from < batches.size

  while @sealed.size > from { @pop() }
  for at in @sealed.size..batches.size - 1 { @push(batches[at].set_bits) }
}

fn Bands.push(edit self, set_bits: Size) {
  column = @sealed.size
  @sealed.push(set_bits)
  edit band = @levels[level_of(@settings, set_bits)]
  band.columns.grow_to(column / 64 + 1, 0)
  band.columns[column / 64] |= u64(1) << (column % 64)
  band.size += 1
  band.set_bits += set_bits
}

fn Bands.pop(edit self) {
  column = @sealed.size - 1
  set_bits = @sealed.remove(column)
  edit band = @levels[level_of(@settings, set_bits)]
  band.columns[column / 64] &= ~(u64(1) << (column % 64))
  band.size -= 1
  band.set_bits -= set_bits
  if column % 64 == 0 {
    for edit other in @levels { other.columns.truncate(column / 64) }
  }
}

// How many of a band's batches are a search's leads and how many just missed, and the fluke of the
// band's mean number of set bits.
pub data Tally { fluke: F64, leads: Size, misses: Size }

// Counts two masks in each band that has batches, from the sparsest. The open batch comes last, as
// a band of its own.
pub simd fn Bands.tally(self, open: Batch, leads: [u64], misses: [u64]) -> List<Tally> {
  require leads.size == @size() / 64 + 1, misses.size == leads.size

  simd512.enable()
  var tallies = List<Tally>()
  for band in @levels {
    if band.size == 0 { continue }
    var lead_count = 0, miss_count = 0
    for at, word in band.columns {
      lead_count += (word & leads[at]).count_ones()
      miss_count += (word & misses[at]).count_ones()
    }

    fluke = @settings.fluke_chance(Size(band.set_bits / band.size))
    tallies.push(Tally { fluke, leads: lead_count, misses: miss_count })
  }

  (word, bit) = (@size() / 64, @size() % 64)
  tallies.push(Tally {
    fluke: @settings.fluke_chance(open.set_bits),
    leads: Size((leads[word] >> bit) & 1),
    misses: Size((misses[word] >> bit) & 1),
  })

  tallies
}
