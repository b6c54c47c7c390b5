# batchsig
Which batches might have it? This package summarizes an endless stream of records, such as log lines or shipments, as one small signature (a Bloom filter) per batch. The signatures are stored sideways, as rows of bits across batches, so one search checks thousands of batches together. It answers with the spans of records that are worth reading. You keep the records, and read only those.

Add it to your program with `stet add PATH/TO/batchsig local/batchsig`.

```stet
import fnv
import local/batchsig { Index, Query }

fn term(word: Str) -> u64 { fnv.hash_64(word) }

fn terms_of(line: Str) -> List<u64> { line.words().map(word => term(word)) }

fn main() {
  log: List<Text> = ["info web started", "error db timeout", "info db started", "error web crashed"]
  var index = Index.new()
  for line in log { index.add(terms_of(line)) }

  // error AND (db OR cache)
  query = Query { required: [term("error")], alternatives: [[term("db"), term("cache")]] }
  for span in index.search(query).spans {
    for line in log[span.start..span.end] {
      if query.matches(terms_of(line)) { Console.print(line) }  // error db timeout
    }
  }
}
```

A term is any u64, such as a word's hash or an id. Records are numbered from 0. For a fuller example, build and run the demo: `stet build demo/main.stet -o tmp/demo && tmp/demo`.

| Call | What it does |
|-|-|
| `Index.new(settings)` | Makes an empty index. The settings are optional. |
| `add(terms)` | Adds a record and returns its number. A record that would overcrowd the open batch starts a new one. |
| `seal()` | Ends the open batch early, as at the end of a file. A stream that only repeats itself never crowds a batch, so use this to keep its spans short. |
| `mark(term)`, `unmark(term)` | Start and stop keeping what comes with a term, from the next record. See "Marking a term". |
| `marked_terms()` | Lists the terms that are marked now, in ascending order. |
| `search(query)` | Returns `spans`, one for each batch that might hold a match, and `false_leads`, an estimate. The open batch is searched too. |
| `combine(before, from, max_fill_percent)` | Joins sparse sealed neighbors that lie wholly within records `from..before`, and returns how many batches that saved. It leaves a partly forgotten batch alone. Only `before` is needed. |
| `forget(before)` | Forgets the records before a number, and returns how many weren't forgotten already. See "Forgetting old records". |
| `first_kept()` | Returns the number of the first record that's kept, which is 0 until you forget some. |
| `batches`, `record_count()` | Show the batches, with the open one last, and the number of records, forgotten ones included. |
| `to_bytes()`, `Index.from_bytes(saved)` | Save and load the index, with its marks and what it has forgotten. Loading fails with `Damaged` if the bytes were changed. |
| `query.matches(terms)` | Tests one record exactly. It needs every required term, and one from each group of alternatives. |

| Setting | Default | What it does |
|-|-|-|
| `signature_bits` | 32,768 | The size of a batch's signature. A larger one makes longer batches. |
| `bits_per_term` | 8 | How many bits a term sets. More give fewer false leads, and shorter batches. |
| `max_fill_percent` | 50 | How much of a signature may be set. |

With the defaults, a batch takes 4 KiB and holds about 2,800 different terms, and a term that it lacks seems to be there once in 256 times.

## Forgetting old records
When you delete old records, forget them too. No search leads to them again, and an index that keeps a fixed number of records stops growing. The rest keep their numbers, and marked terms stay marked.

```stet
import local/batchsig { Index, Query }

fn main() {
  var index = Index.new(), day_starts = List<Size>()
  for day in 0..100 {
    day_starts.push(index.record_count())
    for n in 0..1000 { index.add([u64(day * 1000 + n)]) }
    index.seal()
    if day >= 30 { index.forget(before: day_starts[day - 29]) }  // This keeps 30 days.
  }

  Console.print("{index.first_kept()}..{index.record_count()}")  // 70000..100000
  Console.print("{index.search(Query { required: [500] }).spans.size}")  // 0
}
```

A number at or below `first_kept()` does nothing, and one past the end forgets every record so far. A batch whose records are all forgotten is gone, along with what was kept of the marks on them. Keeping the last 10 of 100 days, with 100,000 ids a day, leaves 360 sealed batches and 1.6 MB of saved bytes, in place of 3,600 and 15 MB (test/recent_days.stet).

**It takes time for every batch that's kept,** however few records you forget, since their signatures all move. So call it now and then, and not for each record. That's about half as long as combining the whole index: 10 ms for 4,300 batches, and 0.7 s for 420,000 (bench/forgetting.stet). It needs no more extra memory than `combine` does. Keeping 30 days, the peak was 35 MB after 40 days, and the same after 1,000.

**Seal where you'll later forget,** as at the end of each day, and don't combine across that point if you can help it. A batch that's only partly forgotten starts at the first kept record, but keeps its whole signature. Until the rest of it goes, a term that only its forgotten records had still leads to that rest, and `false_leads` doesn't count it. Only the oldest batch is ever like that.

`combine` leaves that batch alone, so it does go in the end. If you add 100 ids a day, and each night combine everything to 100% and keep 30 days, then after a year 8% of the forgotten ids still return a span, and under 1% of those that you never added (test/nightly.stet). An index that was saved by a version without this rule doesn't know that its oldest batch is partly forgotten, until you next forget part of it.

## Marking a term
Nearly every batch of a log has a given host, and has some error, so a search for that host's errors returns nearly all of them. Mark the error status, and the index keeps what came with it. Queries stay as they are.

```stet
import fnv
import local/batchsig { Index, Query }

fn term(word: Str) -> u64 { fnv.hash_64(word) }

fn main() {
  var index = Index.new()
  index.mark(term("error"))
  for day in [["error db", "info web"], ["error web", "info db"]] {
    for line in day { index.add(line.words().map(word => term(word))) }
    index.seal()
  }

  // Both days have an error and the db, but only the first has them in one record.
  for span in index.search(Query { required: [term("error"), term("db")] }).spans {
    Console.print("{span.start}..{span.end}")  // 0..2
  }
}
```

A record that has a marked term also adds a *pair* of it with each of its other terms. A batch is *paired* for a term if the term was marked when each of its kept records was added. A search passes over a paired batch that lacks the pairs that a match would have added. Other batches are searched by their terms alone, so you can mark and unmark at any point, and miss nothing. A new mark helps from the next batch on, so call `seal()` too if it should help at once. Combining a paired batch with one that isn't makes one that isn't.

**Mark rare terms, since a common one costs room and time.** A pair crowds a signature as much as a term does. A term that's in nearly every record adds a pair for nearly every other term, so marking it about doubles the number of batches. The index is then twice as large, a search has twice as many false leads, and adding takes three to four times as long. Each further common term adds as much again. These figures are for 2 million records, each with an id, one of 200 hosts and a status, where one in 499 is an error (test/host_errors.stet).

| Marked | Batches | Spans for all 200 hosts' errors | Those with a match |
|-|-|-|-|
| Nothing | 759 | 151,800 | 4,009 |
| The error status | 762 | 4,634 | 4,009 |
| The other status | 1,639 | 327,800 | 4,009 |

## False leads
`false_leads` estimates how many spans lack the query's terms, or a pair that a paired batch needs, and came up only because others set the same bits. It goes by the batches that nearly passed, and how crowded they are. So it holds up whether a term is mostly in crowded batches or in sparse ones, however they came to differ.

With the older half of a stream combined to 80% full, its total over 100 searches is within 30% of the truth for a term that's only in the old batches, only in the new ones, in one record or in none (test/periods.stet). That doesn't cover a batch that would pass anyway (see below). **No single search has a bound,** beyond being from zero to the number of spans.

**It runs low for a rare term,** most of all when a search has few leads, since a lone lead looks like a real one. With the defaults, a full batch gives a false lead once in 256 searches for a term that it lacks, and this is how much of that the estimate reports, over 2,000 searches (test/accuracy.stet).

| Batches | False leads for one id | An id that's absent | An id in one batch | Any of ten absent ids |
|-|-|-|-|-|
| 30 | 0.12 | 10% (11%) | 95% (102%) | 61% (64%) |
| 475 | 1.9 | 63% (71%) | 88% (95%) | 86% (91%) |
| 4,000 | 16 | 73% (90%) | 78% (93%) | 90% (97%) |

The first figures are for the log of bench/main.stet, and those in parentheses are for a stream of nothing but ids. The log does worse because some of its terms are in every batch. An id that shares a bit with one passes more often, and so seems real. More batches don't cure that: at 40,000, the estimate for one id is still about 75% of the truth.

Other streams and queries can be much further off (test/accuracy.stet):
- If half of a batch's terms are in every batch, the estimate for one id in 4,000 batches is about 40% of the truth.
- Few leads run low after combining too. With the older half 80% full, an absent id gets 69% of the truth in 55 batches, and 93% in 1,084.
- A batch that would pass anyway, because it's so crowded or is asked for so many alternatives, says nothing, so it's taken to be like the others. **The estimate has no bound there, high or low,** and the promise about terms of one period doesn't cover such batches. For a term that's in every recent batch and no old one, the estimate is 99% of the truth if the old ones are combined to 80% full, but 0% if they're combined to 100%.
- A very long query may run high. A group of 5,000 alternatives passes any full batch, so half of its spans count as false even if all are real. A real lead for 1,000 required terms does count as real.

With 1,024 bits and 3 to a term, where a search has more false leads, the total for simple queries is within 20% of the truth. For every query of three unrelated terms, including those whose groups share a term, it's within 40% and half a lead for each search (estimate.tests).

Pairs have the same limits. In the table under "Marking a term", 625 spans are false leads, and the estimates add up to 578. With 4,096 bits and 4 to a term, the total over 20 searches is within 30% and 25 leads for each of 20 shapes of query, whether the marks cover the old batches, the new ones or all, and before and after combining (paired_estimate.tests). **With pairs and crowded batches, even a short query's estimate has no bound.** It can be half the truth, or over twice it.

A group that holds every term of another adds nothing, so it's left out, and changes neither the spans nor the estimate (wider_groups.tests). Of two groups with the same terms, the first is kept. That can matter, since with three or more overlapping groups and no pairs, their order can shift the estimate by a few percent.

**It doesn't count a batch that has the terms in different records,** unless the batch is paired for one of them. Without a mark, a signature can't tell those from a match.

## Only for input that you trust
The package isn't built to withstand hostile terms or saved bytes.

- **Chosen terms can cause false leads.** There's no secret key, and which bits a term sets never changes, so anyone can pick terms that seem to be in many batches. They can't cause a miss.
- **Forged bytes can cause misses, or stop the program.** The checksum is there for accidents, and anyone can make a good one. Load only what you saved yourself.

## Speed
These times are from a shared AMD EPYC with four cores, where they vary by about a quarter from run to run. Saving and loading use every core, and everything else uses one.

bench/service_log.stet runs a service log of 100 million records, with 5 to 10 terms each. That makes 83,202 batches, and 341 MB of signatures.

| Adding and sealing | 40,000 searches | 20 combines | 4 saves and loads | In all | Peak memory |
|-|-|-|-|-|-|
| 3.3 s | 1.5 s | 0.4 s | 0.5 s | 5.7 s | 1,036 MB |

bench/main.stet indexes a made-up log with five terms to a record.

| Records | Batches | Adding them | Finding one id | Combining all | Signatures |
|-|-|-|-|-|-|
| 10 million | 4,257 | 0.21 s | under 2 µs | 0.01 s | 17 MB |
| 1 billion | 425,657 | 21 s | 70 µs | 0.6 s | 1.7 GB |

bench/marks.stet times marks, on 10 million records of five terms. With 1,000 marks on rare terms, adding takes up to a third longer than with none. A search for a host's errors takes 6 µs with the mark, and 4 µs without.

Marks cost more in a long query or record:
- **Many marked alternatives against many others take time for every batch,** since a search looks up the pair of each marked term with each different term of the other groups. 1,000 against 1,000 take about 3 s at 10 million records, and 30 s at 100 million.
- Repeating terms in many groups costs little. Any of ten combinations of a marked user and a host, written as 1,024 groups, takes about 40 ms, and so do any two of 100 marked users (test/many_groups.stet). A mark with 50,000 required terms takes 0.2 s.
- A long group of unmarked alternatives takes no memory for each of them in each batch. Requiring a marked error with any of 100,000 ids, in 100 million records, takes about 7 s and peaks at 184 MiB, nearly all of which is the index (slow/failed_ids.stet). A search does keep a few bits in each batch for each group and each term that was ever marked, and more if it has many of both.
- A record takes time and 8 bytes for each of its different pairs while it's added. Repeating a term costs little, so a million words, 1,000 of them different and 200 of those marked, take about 40 ms (test/documents.stet).

A large index takes little more memory than its signatures, even during `combine`. The extra is room for about 80 signatures, and for 2,048 more while a block of them is packed or unpacked. That's 8 MiB with the defaults, but 1 GiB with signatures of 4 million bits. Its saved bytes are as large again, in steps of 64 signatures, and so is an index that's loaded from them. The peak above is all three at once, so drop the old index before you load if memory is short. The index also keeps when each term was marked: an entry for the term, and up to about one span for each batch that it was marked in, however often you mark and unmark it. **Combining doesn't shrink that,** so it goes by the batches as they were before. Only forgetting does.

Signatures are kept in blocks of 2,048 batches, and `combine` repacks every block from the one that has `from`. With the defaults, that takes a few milliseconds for each, so combine many batches at a time. bench/unusual.stet times that, along with tiny indexes and odd settings.

## What's proved
These hold for any settings and records, and any order of adding, marking, unmarking, sealing, combining, forgetting, saving and loading. The laws about whole runs are in proved.stet, and the claims on each call are in batchsig.stet.

**Searching**
- Once a record is added, every query that it matches returns a span that holds it, at once and until it's forgotten.
- Once a record is forgotten, no search returns a span that holds it.
- A search returns exactly the batches that have records and whose signatures fit the query, whole, in order and once each. A signature fits if it seems to have a term from each group, where a required term is a group of one.
- In a batch that's paired for some of the query's terms, each group's term must also go together with one from each other group. Two different terms go together unless the batch is paired for one of them, and its signature lacks their pair. So requiring both never leads to such a batch.
- `false_leads` is from zero to the number of spans, because every search caps it there. How near it is to the truth is only tested.

**Batches**
- The batches run from the first kept record to the last, with no gaps or overlaps, so no record is split. Only the open batch can be empty.
- A batch's signature has just the bits of its own records' terms and pairs, and `set_bits` is their number. The exception is the oldest batch, which may keep bits of forgotten records, so their terms can still lead to it.
- No batch is fuller than `max_fill_percent`, pairs included, unless it has just one record. For a batch that `combine` made, the limit is that of the call.
- `add` seals the open batch only if the record and its pairs don't fit in it. It seals the record's own batch only if the record alone overcrowds it.
- `combine` leaves the open batch alone, and any batch that isn't wholly within its range. Within the range, it leaves no two neighbors that would fit together, unless one is partly forgotten.
- Once a batch has lost some of its records, even while it was open, `combine` never adds to it.

**Marking, forgetting and saving**
- `marked_terms` lists just the terms that were marked and not unmarked since, in ascending order. `mark` and `unmark` change no batch or signature.
- `forget` moves the first kept record up to the number that you give, but never past the end, and never back. No other call moves it. It returns how many records it forgot, and changes nothing if that's 0.
- `forget` drops just the sealed batches that are wholly forgotten, and empties the open batch if all of its records are. The others keep their ends and their signatures, and marked terms stay marked.
- What `to_bytes` returns always loads, with the same settings, batches, signatures and marks, and with each batch paired, and partly forgotten or not, as it was.

The package's own code never reads out of range or overflows, with two exceptions that are checked as it runs. It panics at more than 2^56 records, batches or terms of a query, or if the saved bytes wouldn't fit in a list.

The proofs say nothing of time or memory, which the scripts in test/ and slow/ limit for the long queries and records above. Nor do the proofs vouch for bytes that this version didn't save. If those load, their batches have no gaps or overlaps, and `set_bits` is right. But their signatures, their marks and the crowding of their sealed batches are taken on trust.

These are only tested, mostly against a plain model that keeps every record:
- That an index stops growing when it keeps a fixed number of records. What's proved is much less: there are no more sealed batches than kept records, and forgetting records also drops the marks that ended before the first kept one. The saved size is tested, with marks coming and going, and only grows by a few bytes for each record number as those get large. Memory was measured by hand.
- That `combine` goes from the oldest, when a batch would fit with either neighbor.
- The value of `false_leads`. It's compared with the truth, and for a search that uses no pairs, it must also equal a plain version's answer exactly.
- That a group which holds all of another's terms leaves the estimate as it was.
- That the bits which a term or a pair sets are spread evenly, and never change. The proofs would hold for any choice of bits, so they don't show that false leads are rare.
- That damaged bytes are refused, that older saved indexes load, and that an index which has forgotten nothing is saved in the format that it always was.
- That saving takes its fast path. Each save reads its own header back, and would use a plain, slower encoder if that were wrong.
