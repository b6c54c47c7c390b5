// Rules out most terms as marked with one bit each, since looking up every term of every record
// would take longer than adding it does.

import splitmix

// A term's bit stays set when it's unmarked, so new hints are made when there's no more `room`.
// There's a word for each term that they've room for, so at most one bit in 64 is set.
pub type Hints { words: List<u64>, pub readonly room: Size }
  claim 0 < @words.size <= most_words

// More would only be needed for more terms than a Map can hold.
const most_words = 1 << 34

pub fn Hints.new(room: Size) -> Hints {
  require 0 < room <= most_words
  claim result.room == room

  Hints { words: List.filled(room, u64(0)), room }
}

inline fn Hints.bit(self, term: u64) -> Size {
  claim result < @words.size * 64

  Size((term *% splitmix.increment).mul_high(u64(@words.size * 64)))
}

pub inline fn Hints.might_have(self, term: u64) -> Bool {
  bit = @bit(term)
  (@words[bit / 64] >> (bit % 64)) & 1 == 1
}

pub fn Hints.add(edit self, term: u64) {
  require @room > 0
  claim @room == old @room - 1 and @might_have(term)
  claim every other: u64 {
    if (old self).might_have(other) { @might_have(other) }
  }

  bit = @bit(term)
  @words[bit / 64] |= u64(1) << (bit % 64)
  @room -= 1
}
