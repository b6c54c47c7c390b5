# batchsig
Searching old logs or shipments is slow when every batch of them has to be opened. This Stet package tells you which batches might have what you're looking for, so that you can leave the rest unread. You keep the records, and it keeps one small signature (a Bloom filter) for each batch. A search never misses a match, but it may return a few *false leads*, and it estimates how many.

## Searching a log
Add the package to your program with `stet add PATH/TO/batchsig local/batchsig`. **The first time takes two or three minutes** on four cores, and prints nothing for most of that, while Stet proves that the package is safe to call. After that it takes a second or two.

Then save this as src/main.stet, and run it with `stet run src/main.stet`. It prints `error db timeout`.

```stet
import fnv
import local/batchsig { Index, Query }

fn term(word: Str) -> u64 { fnv.hash_64(word) }

fn terms_of(line: Str) -> List<u64> { line.words().map(word => term(word)) }

fn main() {
  log: List<Text> = ["info web started", "error db timeout", "info db started", "error web crashed"]
  var index = Index.new()
  for line in log { index.add(terms_of(line)) }

  // error AND (db OR cache)
  query = Query { required: [term("error")], alternatives: [[term("db"), term("cache")]] }
  for span in index.search(query).spans {
    for line in log[span.start..span.end] {
      if query.matches(terms_of(line)) { Console.print(line) }
    }
  }
}
```

A record is a list of terms, and a term is any u64, such as a word's hash or an id. Records are numbered from 0. A query needs every required term, and one term from each group of alternatives. demo/main.stet is a fuller example.

| Call | What it does |
|-|-|
| `Index.new(settings)` | Makes an empty index. The settings are optional. |
| `add(terms)` | Adds a record and returns its number. A record that would overcrowd the open batch starts a new one. |
| `seal()` | Ends the open batch early, as at the end of a file or a day. |
| `search(query)` | Returns `spans`, one for each batch that might hold a match, and the estimate `false_leads`. |
| `query.matches(terms)` | Tests one record exactly. |
| `mark(term)`, `unmark(term)`, `marked_terms()` | Mark a term from the next record on, unmark it, and list those that are marked, in ascending order. |
| `combine(before, from, max_fill_percent)` | Joins sparse sealed neighbors within records `from..before`, and returns how many batches that saved. Only `before` is needed, and the fill defaults to the index's own. |
| `forget(before)` | Forgets the records before a number, and returns how many it forgot. The rest keep their numbers. |
| `batches`, `first_kept()`, `record_count()` | Give the batches with the open one last, the first kept record, and the number of records ever added. |
| `to_bytes()`, `Index.from_bytes(saved)` | Save and load the whole index. Loading fails with `Damaged` if the bytes were changed. |

The settings are `signature_bits` (32,768 by default), `bits_per_term` (8) and `max_fill_percent` (50). With those, a batch takes 4 KiB and holds about 2,800 different terms, and a term that it lacks seems to be there once in 256 times.

A signature can't tell whether two terms were in the same record, so a search for one host's errors returns nearly every batch. To narrow it, mark the error status. A record that has a marked term also adds a *pair* of it with each of its other terms. A batch is *paired* for a term if the term was marked for all of its kept records, and a search then skips it if it lacks the pairs that a match would have added. A new mark helps from the next batch on.

## Limits
- **`false_leads` is only a guide.** No single search has a bound, beyond being from zero to the number of spans. It runs low for a rare term, and can be far off either way for a very long query or for crowded batches, most of all with pairs. It doesn't count a batch that has the terms in different records, unless that batch is paired for one of them. Without pairs, the order of overlapping groups may shift it a little.
- **Mark only rare terms.** Marking one that's in nearly every record doubles the index and its false leads. A query with many marked alternatives against many others can take seconds or minutes, and a record needs 8 bytes for each of its pairs while it's added.
- **Seal a stream that only repeats itself,** since it never fills a batch.
- **Seal where you'll later forget,** and don't combine across that point. A partly forgotten batch keeps its whole signature, so forgotten terms still lead to the rest of it, and `false_leads` doesn't count that. It's never combined.
- **Forget and combine now and then,** and not for each record. Forgetting takes time for every kept batch, and combining for every batch from `from` on.
- **The index is in memory,** and its saved bytes are as large again. Saving also needs room for a copy of its marks. Only forgetting shrinks its history of marks. With very large signatures, leave room for about 2,100 more of them.
- **Use only input that you trust.** Chosen terms can cause false leads. The checksum is only for accidents, and forged bytes can cause misses or stop the program.

[FIGURES.md](FIGURES.md) has measurements of accuracy, speed and memory.

## What's proved
These hold for any settings and records, and any order of calls. The claims are in batchsig.stet and proved.stet.

- Once a record is added, every query that it matches returns a span that holds it, until it's forgotten. After that, no span holds it.
- A search returns exactly the batches that have records and whose signatures fit the query, with the pairs that they need. They're whole, in order and once each.
- `false_leads` is from zero to the number of spans, because every search caps it there.
- The batches cover the kept records with no gaps or overlaps. A signature has just the bits of its own records, though the oldest may keep those of forgotten ones.
- No batch is fuller than the settings or a call of `combine` allowed, unless it has just one record. `add` seals a batch only when it has to for that.
- `combine` changes only sealed batches within its range, and never adds to a partly forgotten one. Apart from that one, it leaves no two neighbors there that would fit together.
- `forget` drops just the batches that are wholly forgotten, and `mark` and `unmark` change no batch. `marked_terms` lists just the terms that are marked.
- What `to_bytes` returns always loads, with the same settings, batches, signatures and marks. Other bytes that load give batches with no gaps or overlaps, but their signatures, marks and crowding are taken on trust.
- The package's own code never reads out of range or overflows. It does check as it runs, and panics, if there are more than 2^56 records, batches or terms of a query, or the saved bytes wouldn't fit in a list.

## What's only tested
`stet test --scripts` runs the tests, many of which compare the index with a plain model that keeps every record.

- Tests compare `false_leads` with the truth, and show that a group which adds nothing leaves it alone.
- The proofs would hold for any choice of bits. Tests show that false leads are rare, and that the bits of a term or a pair never change.
- Tests show that damaged bytes are refused, and that every earlier format is still read and written.
- Tests show that `combine` goes from the oldest batch.
- Nothing is proved of time or memory. Tests limit both for long queries and records, and for saving many marks. They also show that a saved index stops growing if it keeps a fixed number of records. That its memory does too was measured by hand.
