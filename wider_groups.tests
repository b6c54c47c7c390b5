// A group that holds every term of another asks for nothing more, so it must change no answer.

import random
import ./batchsig { Index, Leads, Query, Settings }

const term_count = 10

fn some_terms(edit rng: random.Rng, count: Int) -> List<u64> {
  List.filled_by(count, _ => u64(rng.below(term_count)))
}

// The batches range from sparse to crowded. The marks cover all but the first.
fn drawn_index(edit rng: random.Rng, marked: [u64]) -> Index {
  var index = Index.new(Settings { signature_bits: 128, bits_per_term: 2, max_fill_percent: 90 })
  for _ in 0..100 {
    for _ in 0..rng.below(4) { index.add(some_terms(edit rng, 1 + rng.below(3))) }
    index.add(List.filled_by(rng.below(70), _ => u64(100 + rng.below(1 << 40))))
    index.seal()
    for term in marked { index.mark(term) }
  }

  index
}

fn drawn_groups(edit rng: random.Rng) -> List<List<u64>> {
  List.filled_by(1 + rng.below(4), _ => some_terms(edit rng, 1 + rng.below(5)))
}

fn expect_same(leads: Leads, expected: Leads) {
  expect leads.spans == expected.spans
  expect (leads.false_leads - expected.false_leads).abs() < 1e-9
}

test "a group that holds all of another's terms changes no answer" (seed: u32, has_marks: Bool) {
  var rng = random.new(Int(seed))
  index = drawn_index(edit rng, marked: some_terms(edit rng, if has_marks { 3 } else { 0 }))
  for _ in 0..10 {
    (required, groups) = (some_terms(edit rng, rng.below(2)), drawn_groups(edit rng))
    expected = index.search(Query { required, alternatives: groups })
    var more = copy groups
    for _ in 0..3 {
      held = rng.choice(required.map(term => [term].list()) + more) else panic("there's a group")
      var wider = held + some_terms(edit rng, rng.below(3))
      rng.shuffle(edit wider)

      // Of two groups with just the same terms, the later is the one that was added.
      first = (more.find_where(group => Set.of(group) == Set.of(wider)) else -1) + 1
      more.insert(first + rng.below(more.size - first + 1), wider)
      expect_same(index.search(Query { required, alternatives: more }), expected)
    }
  }
}

test "with pairs, it may as well come before a group that has just the same terms" (seed: u32) {
  var rng = random.new(Int(seed))
  index = drawn_index(edit rng, marked: List.filled_by(term_count, n => u64(n)))
  for _ in 0..10 {
    groups = drawn_groups(edit rng)
    var same = copy groups[rng.below(groups.size)]
    rng.shuffle(edit same)
    expected = index.search(Query { alternatives: groups })
    expect_same(index.search(Query { alternatives: [same] + groups }), expected)
  }
}
