// The estimate of false leads, a batch at a time. estimate.stet has to give exactly these answers.

import ./settings { Settings }

// A batch that was searched, with the numbers of the clauses that it failed.
pub data Tried { set_bits: Size, is_open: Bool, failed: List<Size> }

// One band's fluke, and how many of its batches passed and how many missed in some one way.
type Count { fluke: F64, leads: F64, misses: F64 }

pub fn false_leads(settings: Settings, clauses: [List<u64>], batches: [Tried]) -> F64 {
  bands = in_bands(settings, batches)
  var passes = 0.0, doubles = 0.0
  for size in Set.of(clauses.map(terms => terms.size)) {
    counts = count(settings, bands, failed => failed.size == 1 and clauses[failed[0]].size == size)
    passes += chance_passes(counts, size)
  }

  // Terms that are in the same clauses count as one more clause, if they could mend several
  // failures.
  places = Set.of(clauses.flatten())
    .keys()
    .map(term => positions(clauses.size, at => clauses[at].has(term)))
  for place in Set.of(places) {
    if batches.any(batch => mends(place, batch.failed)) {
      shared = places.count(other => other == place)
      passes += chance_passes(count(settings, bands, failed => mends(place, failed)), shared)
      doubles += all_doubles(settings, bands, clauses, shared, failed => {
        places.find_where(other => mends(other, failed)) == places.find(place)
      })
    }
  }

  doubles += all_doubles(settings, bands, clauses, 0, failed => {
    not places.any(place => mends(place, failed))
  })

  if passes == 0.0 { return 0.0 }
  min(passes * (passes / (passes + 2.0 * doubles)), F64(batches.count(batch => batch.failed == [])))
}

// Goes by the wanted batches that failed two clauses, which have `shared` terms in common.
fn all_doubles(
  settings: Settings,
  bands: [List<Tried>],
  clauses: [List<u64>],
  shared: Size,
  is_wanted: fn([Size]) -> Bool,
) -> F64 {
  sizes = Set.of(clauses.map(terms => terms.size)).keys()
  var doubles = 0.0
  for at, size in sizes {
    for other in reverse sizes[at..] {
      if min(size, other) <= shared { continue }
      counts = count(settings, bands, failed => {
        failed.map(number => clauses[number].size).sorted() == [size, other].sorted()
          and is_wanted(failed)
      })

      doubles += chance_doubles(counts, size - shared, other - shared, shared)
    }
  }

  doubles
}

fn mends(place: [Size], failed: [Size]) -> Bool {
  failed.size > 1 and failed.all(at => place.has(at))
}

pub fn positions(count: Size, is_wanted: fn(Size) -> Bool) -> List<Size> {
  List.filled_by(count, at => Size(at)).filter(at => is_wanted(at))
}

fn fluke(settings: Settings, set_bits: Int) -> F64 {
  (F64(set_bits) / F64(settings.signature_bits)).powi(settings.bits_per_term)
}

fn in_bands(settings: Settings, batches: [Tried]) -> List<List<Tried>> {
  var bands = List.filled(66, List<Tried>())
  for batch in batches {
    level = (fluke(settings, batch.set_bits).sqrt().sqrt() * 64.0).ceil()
    bands[if batch.is_open { 65 } else { level.to_int() else panic("no level") }].push(batch)
  }

  bands.filter(band => not band.is_empty())
}

fn count(settings: Settings, bands: [List<Tried>], is_miss: fn([Size]) -> Bool) -> List<Count> {
  bands.map(band => Count {
    fluke: fluke(settings, band.sum(batch => batch.set_bits) / band.size),
    leads: F64(band.count(batch => batch.failed.is_empty())),
    misses: F64(band.count(batch => is_miss(batch.failed))),
  })
}

fn chance_passes(counts: [Count], term_count: Size) -> F64 {
  var misses = 0.0, possible = 0.0, passes = 0.0
  for band in counts {
    misses += band.misses
    possible += (band.leads + band.misses) * (1.0 - band.fluke).powi(term_count)
  }

  overall = share(misses, possible, 0.5)
  for band in counts {
    (size, miss) = (band.leads + band.misses, (1.0 - band.fluke).powi(term_count))
    passes += size * share(band.misses, size * miss, overall) * (1.0 - miss)
  }

  passes
}

fn chance_doubles(counts: [Count], own: Size, other_own: Size, shared: Size) -> F64 {
  counts.sum(band => {
    size = band.leads + band.misses
    (a, b) = ((1.0 - band.fluke).powi(own), (1.0 - band.fluke).powi(other_own))
    miss = a * b * (1.0 - band.fluke).powi(shared)
    size * share(band.misses, size * miss, 0.0) * ((1.0 - a) * (1.0 - b))
  })
}

fn share(misses: F64, possible: F64, otherwise: F64) -> F64 {
  (misses + max(1.0 - possible, 0.0) * otherwise) / max(possible, 1.0)
}
