# Figures
These are the measurements behind the limits in [README.md](README.md). They're for the default settings unless they say otherwise, and each names the script, test or benchmark that it comes from.

## Marking
**Mark rare terms, since a common one costs room and time.** A pair crowds a signature as much as a term does. A term that's in nearly every record adds a pair for nearly every other term, so marking it about doubles the number of batches. The index is then twice as large, a search has twice as many false leads, and adding takes three to four times as long. Each further common term adds as much again. These figures are for 2 million records, each with an id, one of 200 hosts and a status, where one in 499 is an error (test/host_errors.stet).

| Marked | Batches | Spans for all 200 hosts' errors | Those with a match |
|-|-|-|-|
| Nothing | 759 | 151,800 | 4,009 |
| The error status | 762 | 4,634 | 4,009 |
| The other status | 1,639 | 327,800 | 4,009 |

## Forgetting
Keeping the last 10 of 100 days, with 100,000 ids a day, leaves 360 sealed batches and 1.6 MB of saved bytes, in place of 3,600 and 15 MB (test/recent_days.stet).

Forgetting takes about half as long as combining the whole index: 10 ms for 4,300 batches, and 0.7 s for 420,000 (bench/forgetting.stet). It needs no more extra memory than `combine` does. Keeping 30 days, the peak was 35 MB after 40 days, and the same after 1,000.

A partly forgotten batch keeps its signature until the rest of it goes. If you add 100 ids a day, and each night combine everything to 100% and keep 30 days, then after a year 8% of the forgotten ids still return a span, and under 1% of those that you never added (test/nightly.stet).

## False leads
`false_leads` estimates how many spans lack the query's terms, or a pair that a paired batch needs, and came up only because others set the same bits. It goes by the batches that nearly passed, and how crowded they are. So it holds up whether a term is mostly in crowded batches or in sparse ones, however they came to differ.

With the older half of a stream combined to 80% full, its total over 100 searches is within 30% of the truth for a term that's only in the old batches, only in the new ones, in one record or in none (test/periods.stet). That doesn't cover a batch that would pass anyway (see below). **No single search has a bound,** beyond being from zero to the number of spans.

**It runs low for a rare term,** most of all when a search has few leads, since a lone lead looks like a real one. With the defaults, a full batch gives a false lead once in 256 searches for a term that it lacks, and this is how much of that the estimate reports, over 2,000 searches (test/accuracy.stet).

| Batches | False leads for one id | An id that's absent | An id in one batch | Any of ten absent ids |
|-|-|-|-|-|
| 30 | 0.12 | 10% (11%) | 95% (102%) | 61% (64%) |
| 475 | 1.9 | 63% (71%) | 88% (95%) | 86% (91%) |
| 4,000 | 16 | 73% (90%) | 78% (93%) | 90% (97%) |

The first figures are for the log of test/request_log.stet, and those in parentheses are for a stream of nothing but ids. The log does worse because some of its terms are in every batch. An id that shares a bit with one passes more often, and so seems real. More batches don't cure that: at 40,000, the estimate for one id is still about 75% of the truth.

Other streams and queries can be much further off (test/accuracy.stet):
- If half of a batch's terms are in every batch, the estimate for one id in 4,000 batches is about 40% of the truth.
- Few leads run low after combining too. With the older half 80% full, an absent id gets 69% of the truth in 55 batches, and 93% in 1,084.
- A batch that would pass anyway, because it's so crowded or is asked for so many alternatives, says nothing, so it's taken to be like the others. **The estimate has no bound there, high or low,** and the promise about terms of one period doesn't cover such batches. For a term that's in every recent batch and no old one, the estimate is 99% of the truth if the old ones are combined to 80% full, but 0% if they're combined to 100%.
- A very long query may run high. A group of 5,000 alternatives passes any full batch, so half of its spans count as false even if all are real. A real lead for 1,000 required terms does count as real.

With 1,024 bits and 3 to a term, where a search has more false leads, the total for simple queries is within 20% of the truth. For every query of three unrelated terms, including those whose groups share a term, it's within 40% and half a lead for each search (estimate.tests).

Pairs have the same limits. In the table under "Marking", 625 spans are false leads, and the estimates add up to 578. With 4,096 bits and 4 to a term, the total over 20 searches is within 30% and 25 leads for each of 20 shapes of query, whether the marks cover the old batches, the new ones or all, and before and after combining (paired_estimate.tests). **With pairs and crowded batches, even a short query's estimate has no bound.** It can be half the truth, or over twice it.

With three or more overlapping groups and no pairs, their order can shift the estimate by a few percent.

## Speed
These times are from a shared AMD EPYC with four cores, where they vary by about a quarter from run to run. Saving and loading use every core, and everything else uses one.

bench/service_log.stet runs a service log of 100 million records, with 5 to 10 terms each. That makes 83,202 batches, and 341 MB of signatures.

| Adding and sealing | 40,000 searches | 20 combines | 4 saves and loads | In all | Peak memory |
|-|-|-|-|-|-|
| 3.3 s | 1.5 s | 0.4 s | 0.5 s | 5.7 s | 1,036 MB |

bench/main.stet indexes a made-up log with five terms to a record.

| Records | Batches | Adding them | Finding one id | Combining all | Signatures |
|-|-|-|-|-|-|
| 10 million | 4,257 | 0.21 s | under 2 µs | 0.01 s | 17 MB |
| 1 billion | 425,657 | 21 s | 70 µs | 0.6 s | 1.7 GB |

bench/marks.stet times marks, on 10 million records of five terms. With 1,000 marks on rare terms, adding takes up to a third longer than with none. A search for a host's errors takes 6 µs with the mark, and 4 µs without.

Marks cost more in a long query or record:
- **Many marked alternatives against many others take time for every batch,** since a search looks up the pair of each marked term with each different term of the other groups. 1,000 against 1,000 take about 3 s at 10 million records, and 30 s at 100 million.
- Repeating terms in many groups costs little. Any of ten combinations of a marked user and a host, written as 1,024 groups, takes about 40 ms, and so do any two of 100 marked users (test/many_groups.stet). A mark with 50,000 required terms takes 0.2 s.
- A long group of unmarked alternatives takes no memory for each of them in each batch. Requiring a marked error with any of 100,000 ids, in 100 million records, takes about 7 s and peaks at 184 MiB, nearly all of which is the index (slow/failed_ids.stet). A search does keep a few bits in each batch for each group and each term that was ever marked, and more if it has many of both.
- A record takes time and 8 bytes for each of its different pairs while it's added. Repeating a term costs little, so a million words, 1,000 of them different and 200 of those marked, take about 40 ms (test/documents.stet).

A large index takes little more memory than its signatures, even during `combine`. The extra is room for about 80 signatures, and for 2,048 more while a block of them is packed or unpacked. That's 8 MiB with the defaults, but 1 GiB with signatures of 4 million bits. Its saved bytes are as large again, in steps of 64 signatures, and so is an index that's loaded from them. The peak above is all three at once, so drop the old index before you load if memory is short. The index also keeps when each term was marked: an entry for the term, and up to about one span for each batch that it was marked in, however often you mark and unmark it. **Combining doesn't shrink that,** so it goes by the batches as they were before. Only forgetting does.

Saving reads its own bytes back, so it briefly takes room for another copy of the marks, and for their bytes twice (test/saving_memory.stet). That copy can have as much spare room again. With 1,000 terms that were each marked 5,000 times, the index saves as 30 MB and the run peaks at about 260 MiB. Saving a million marked terms and loading a copy peaks at about 254 MiB (test/many_marks.stet).

Signatures are kept in blocks of 2,048 batches, and `combine` repacks every block from the one that has `from`. With the defaults, that takes a few milliseconds for each, so combine many batches at a time. bench/unusual.stet times that, along with tiny indexes and odd settings.
