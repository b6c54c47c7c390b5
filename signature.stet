// The open batch's signature, which is the only one that's ever written. It has a byte for each
// bit, so that setting one is a plain store, and it remembers recent terms, since most of a
// stream's terms are repeats whose bits are already set.

import bitset { BitSet }
import hint
import splitmix
import ./settings { Settings }

pub type Mark = u8 where it <= 1

// Any more of these wouldn't stay in the processor's nearest caches.
const most_recent = 4096

// A record's terms are sifted this many at a time.
const sift_size = 16

pub type Signature {
  pub readonly settings: Settings,
  pub readonly marks: List<Mark>,
  // A term that's in its own slot here has all of its bits set.
  recent: List<u64>,
  unseen: [u64; sift_size] = [0; sift_size],  // Scratch space.
}

fn recent_size(settings: Settings) -> Size {
  (settings.signature_bits / settings.bits_per_term).clamp(2, most_recent)
}

inline fn slot_of(term: u64, slots: Size) -> Size {
  Size((term *% splitmix.increment).mul_high(u64(slots)))
}

pub fn Signature.new(settings: Settings) -> Signature {
  Signature.of(settings, List.filled(settings.signature_bits, Mark(0)))
}

pub fn Signature.of(settings: Settings, take marks: List<Mark>) -> Signature {
  require marks.size == settings.signature_bits

  var recent = List.filled(recent_size(settings), u64(0))
  forget(edit recent)
  Signature { settings, marks, recent }
}

pub fn Signature.clear(edit self) {
  @marks.fill(0)
  forget(edit @recent)
}

// Leaves no term in its own slot. That of the term 0 is the first, and that of 1 never is.
fn forget(edit recent: [u64]) {
  require recent.size >= 2

  recent.fill(0)
  recent[0] = 1
}

pub fn Signature.has_term(self, term: u64) -> Bool {
  for n in 0..@settings.bits_per_term {
    if @marks[@settings.row(term, n)] == 0 { return false }
  }

  true
}

// Whether the terms would set at most `spare` more bits.
pub inline fn Signature.has_room(self, terms: [u64], spare: Int) -> Bool {
  // Most records would fit even if all their bits were new.
  terms.size * @settings.bits_per_term <= spare or @has_room_exactly(terms, spare)
}

fn Signature.has_room_exactly(self, terms: [u64], spare: Int) -> Bool {
  hint.no_inline()

  // Most of the others fit even if none of their new bits are the same.
  var most = 0
  for term in terms {
    if @recent[slot_of(term, @recent.size)] == term { continue }
    for n in 0..@settings.bits_per_term { most += 1 - Int(@marks[@settings.row(term, n)]) }
    if most > spare { break }
  }

  if most <= spare { return true }

  var new_rows = BitSet.new(), count = 0
  for term in terms {
    for n in 0..@settings.bits_per_term {
      row = @settings.row(term, n)
      if @marks[row] == 0 and new_rows.add(row) { count += 1 }
    }

    if count > spare { return false }
  }

  true
}

// Sets the terms' bits, and returns how many were new.
pub inline fn Signature.add(edit self, terms: [u64]) -> Size {
  // This copy of the code has the default sizes built in, which turns multiplications into shifts.
  if @settings.has_default_shape() and terms.size <= sift_size {
    @add_few(Settings {}, most_recent, terms)
  } else {
    @add_any(terms)
  }
}

fn Signature.add_any(edit self, terms: [u64]) -> Size {
  hint.no_inline()

  var count = 0
  for few in terms.chunks(sift_size) { count += @add_few(@settings, @recent.size, few) }
  count
}

inline fn Signature.add_few(edit self, shape: Settings, slots: Size, terms: [u64]) -> Size {
  edit recent = @recent[..slots]
  edit marks = @marks[..shape.signature_bits]

  // Whether a term is recent can't be predicted, so nothing branches on it. The constant bound
  // unrolls the loop.
  var count = 0
  for at in 0..sift_size {
    if at >= terms.size { break }
    term = terms[at]
    slot = slot_of(term, slots)
    @unseen[count] = term
    count += Int(recent[slot] != term)
    recent[slot] = term
  }

  var repeats = 0
  for term in @unseen[..count] {
    for n in 0..shape.bits_per_term {
      row = shape.row(term, n)
      repeats += marks[row]
      marks[row] = 1
    }
  }

  count * shape.bits_per_term - repeats
}
