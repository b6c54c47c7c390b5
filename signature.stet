// The open batch's signature, which is the only one that's ever written. It has a byte for each
// bit, so that setting one is a plain store, and it remembers recent terms, since most of a
// stream's terms are repeats whose bits are already set.

part proofs/signature

import bitset { BitSet }
import splitmix
import ./settings { Settings }

pub type Bit = u8 where it <= 1

// Any more of these wouldn't stay in the processor's nearest caches.
const most_recent = 4096

// A record's terms are sifted this many at a time.
const sift_size = 16

pub type Signature {
  pub readonly settings: Settings,
  pub readonly bits: List<Bit>,
  recent: List<u64>,
  unseen: [u64; sift_size] = [0; sift_size],  // Scratch space.
}
  claim @bits.size == @settings.signature_bits and @recent.size == recent_size(@settings)
  // A term that's in its own slot has all of its bits set.
  claim every slot, term in @recent {
    if slot_of(term, @recent.size) == slot { covers(@bits, @settings, term) }
  }

// Whether all of a term's bits are set.
pub spec fn covers(bits: [Bit], settings: Settings, term: u64) -> Bool {
  bits.size == settings.signature_bits
    and every n in 0..settings.bits_per_term { bits[settings.row(term, n)] == 1 }
}

pub spec fn keeps(bits: [Bit], earlier: [Bit]) -> Bool {
  bits.size == earlier.size and every row in 0..bits.size { earlier[row] <= bits[row] }
}

// Whether each bit that wasn't set earlier is one of the terms'.
pub spec fn adds_only(bits: [Bit], earlier: [Bit], settings: Settings, terms: [u64]) -> Bool {
  bits.size == earlier.size
    and every row in 0..bits.size { bits[row] == earlier[row] or settings.sets(terms, row) }
}

// The number of bits that are set.
pub spec fn count_set(bits: [Bit]) -> Int {
  claim 0 <= result <= bits.size

  bits.count(bit => bit == 1)
}

// The signature that these terms would leave.
pub spec fn with_terms(bits: [Bit], settings: Settings, terms: [u64]) -> [Bit] {
  opaque

  require bits.size == settings.signature_bits
  claim keeps(result, bits) and adds_only(result, bits, settings, terms)
  claim every term in terms { covers(result, settings, term) }
  claim 0 <= count_set(result) - count_set(bits) <= terms.size * settings.bits_per_term

  var after = bits
  for at, term in terms {
    invariant keeps(after, bits) and adds_only(after, bits, settings, terms)
    invariant every done in terms[..at] { covers(after, settings, done) }
    invariant 0 <= count_set(after) - count_set(bits) <= at * settings.bits_per_term

    before = after
    for n in 0..settings.bits_per_term {
      invariant keeps(after, before) and adds_only(after, bits, settings, terms)
      invariant every done in 0..n { after[settings.row(term, done)] == 1 }
      invariant 0 <= count_set(after) - count_set(before) <= n

      after = after.with_item_at(settings.row(term, n), 1)
    }
  }

  after
}

fn recent_size(settings: Settings) -> Size {
  (settings.signature_bits / settings.bits_per_term).clamp(2, most_recent)
}

inline fn slot_of(term: u64, slots: Size) -> Size {
  claim slots == 0 or result < slots

  Size((term *% splitmix.increment).mul_high(u64(slots)))
}

pub fn Signature.new(settings: Settings) -> Signature {
  claim result.settings == settings and every bit in result.bits { bit == 0 }

  Signature.of(settings, List.filled(settings.signature_bits, Bit(0)))
}

pub fn Signature.of(settings: Settings, take bits: List<Bit>) -> Signature {
  require bits.size == settings.signature_bits
  claim result.settings == settings and result.bits == bits

  var recent = List.filled(recent_size(settings), u64(0))
  clear_recent(edit recent)
  Signature { settings, bits: bits, recent }
}

pub fn Signature.clear(edit self) {
  claim @settings == old @settings and every bit in @bits { bit == 0 }

  @bits.fill(0)
  clear_recent(edit @recent)
}

// Leaves no term in its own slot. That of the term 0 is the first, and that of 1 never is.
fn clear_recent(edit recent: [u64]) {
  require 2 <= recent.size <= most_recent
  claim every slot, term in recent { slot_of(term, recent.size) != slot }

  recent.fill(0)
  recent[0] = 1
}

pub fn Signature.has_term(self, term: u64) -> Bool {
  claim result == covers(@bits, @settings, term)

  for n in 0..@settings.bits_per_term {
    if @bits[@settings.row(term, n)] == 0 { return false }
  }

  true
}

pub spec fn Signature.new_bits(self, terms: [u64]) -> Int {
  count_set(with_terms(@bits, @settings, terms)) - count_set(@bits)
}

// Whether the terms would set at most `spare` more bits.
pub inline fn Signature.has_room(self, terms: [u64], spare: Int) -> Bool {
  claim result == (@new_bits(terms) <= spare)

  // Most records would fit even if all their bits were new.
  terms.size * @settings.bits_per_term <= spare or @has_room_exactly(terms, spare)
}

fn Signature.has_room_exactly(self, terms: [u64], spare: Int) -> Bool {
  claim result == (@new_bits(terms) <= spare)

  // Most of the others fit even if none of their new bits are the same.
  var most = 0
  spec all = with_terms(@bits, @settings, terms)
  spec var after = @bits[..]
  for at, term in terms {
    invariant keeps(after, @bits) and count_set(after) - count_set(@bits) <= most
    invariant every done in terms[..at] { covers(after, @settings, done) }

    if @recent[slot_of(term, @recent.size)] == term { continue }
    spec before = after
    for n in 0..@settings.bits_per_term {
      invariant keeps(after, before) and count_set(after) - count_set(@bits) <= most
      invariant every done in 0..n { after[@settings.row(term, done)] == 1 }

      most += 1 - Int(@bits[@settings.row(term, n)])
      spec after = after.with_item_at(@settings.row(term, n), 1)
    }

    if most > spare { break }
  }

  proof counts_no_fewer(after, all)
  if most <= spare { return true }

  var new_rows = BitSet.new(), count = 0
  spec after = @bits[..]
  for at, term in terms {
    invariant every done in terms[..at] { covers(after, @settings, done) }

    spec before = after
    for n in 0..@settings.bits_per_term {
      invariant keeps(after, before) and keeps(all, after)
      invariant every done in 0..n { after[@settings.row(term, done)] == 1 }
      invariant count == count_set(after) - count_set(@bits)
      invariant every row in 0..after.size {
        (after[row] == 1) == (@bits[row] == 1 or new_rows.has(row))
      }

      row = @settings.row(term, n)
      if @bits[row] == 0 and new_rows.add(row) { count += 1 }
      spec after = after.with_item_at(row, 1)
    }

    if count > spare { return false }
  }

  proof counts_no_fewer(after, all)
  proof counts_no_fewer(all, after)
  count <= spare
}

// Sets the terms' bits, and returns how many were new.
pub inline fn Signature.add(edit self, terms: [u64]) -> Size {
  claim @settings == old @settings and keeps(@bits, old @bits)
  claim every term in terms { covers(@bits, @settings, term) }
  claim adds_only(@bits, old @bits, @settings, terms)
  claim result == count_set(@bits) - count_set(old @bits)
  claim result == (old self).new_bits(terms) by {
    is_with_terms(@bits, old @bits, @settings, terms)
  }

  // This copy of the code has the default sizes built in, which turns multiplications into shifts.
  if @settings.has_default_shape() and terms.size <= sift_size {
    @add_few(Settings { max_fill_percent: @settings.max_fill_percent }, most_recent, terms)
  } else {
    @add_any(terms)
  }
}

fn Signature.add_any(edit self, terms: [u64]) -> Size {
  claim @settings == old @settings and keeps(@bits, old @bits)
  claim every term in terms { covers(@bits, @settings, term) }
  claim adds_only(@bits, old @bits, @settings, terms)
  claim result == count_set(@bits) - count_set(old @bits)

  var count: Size = 0, start: Size = 0
  while start < terms.size {
    end = min(start + sift_size, terms.size)
    count += @add_few(@settings, @recent.size, terms[start..end])
    start = end
  }

  count
}

inline fn Signature.add_few(edit self, settings: Settings, slots: Size, terms: [u64]) -> Size {
  proved require settings == @settings, slots == @recent.size, terms.size <= sift_size
  claim @settings == old @settings and keeps(@bits, old @bits)
  claim every term in terms { covers(@bits, @settings, term) }
  claim adds_only(@bits, old @bits, @settings, terms)
  claim result == count_set(@bits) - count_set(old @bits)

  count = sift(terms, slots, edit @recent[..slots], edit @unseen)
  set_term_bits(settings, @unseen[..count], edit @bits[..settings.signature_bits])
}

// Makes the terms recent. Those that weren't are put in `unseen`, and counted.
inline fn sift(
  terms: [u64],
  slots: Size,
  edit recent: [u64],
  edit unseen: [u64; sift_size],
) -> Size {
  proved require slots == recent.size, slots > 0, terms.size <= sift_size
  claim result <= terms.size and every at in 0..result { terms.has(unseen[at]) }
  claim every term in terms {
    (old recent)[slot_of(term, slots)] == term or is_among(term, unseen, result)
  }

  claim every slot, term in recent { (old recent)[slot] == term or is_among(term, unseen, result) }

  // Whether a term is recent can't be predicted, so nothing branches on it. The constant bound
  // unrolls the loop.
  var count: Size = 0
  for at in 0..sift_size {
    invariant every slot, term in recent {
      (old recent)[slot] == term or is_among(term, unseen, count)
    }

    if at >= terms.size { break }
    term = terms[at]
    slot = slot_of(term, slots)
    unseen[count] = term
    count += Int(recent[slot] != term)
    recent[slot] = term
  }

  count
}

spec fn is_among(term: u64, terms: [u64], count: Int) -> Bool {
  any at in 0..min(count, terms.size) { terms[at] == term }
}

// Sets the terms' bits, and returns how many were new.
inline fn set_term_bits(settings: Settings, terms: [u64], edit bits: [Bit]) -> Size {
  proved require bits.size == settings.signature_bits, terms.size <= sift_size
  claim keeps(bits, old bits)
  claim every term in terms { covers(bits, settings, term) }
  claim adds_only(bits, old bits, settings, terms)
  claim result == count_set(bits) - count_set(old bits)

  var tried = 0, repeats = 0
  for term in terms {
    spec before = bits
    for n in 0..settings.bits_per_term {
      // The count of repeats can't overflow, and the earlier terms' bits stay set.
      invariant 0 <= repeats <= tried + n and keeps(bits, before)
      invariant every done in 0..n { bits[settings.row(term, done)] == 1 }
      invariant tried + n - repeats == count_set(bits) - count_set(old bits)

      row = settings.row(term, n)
      repeats += bits[row]
      bits[row] = 1
    }

    tried += settings.bits_per_term
  }

  tried - repeats
}
