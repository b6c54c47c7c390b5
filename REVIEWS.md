# Reviews

## 2027-01-09, of 597fe5b
I found no missed record, lost data or panic. There's one small bug, which is a slow search.

### Bug: one marked term makes a very long list of required terms take minutes
- **Input:** At the default settings, mark 0, and add one record with the terms 0 to 199,999, as for a large document. Then search with all of them required.
- **Right answer:** The span 0..1, in about a second. README.md says that a search looks up a pair for each marked term and each term of the other groups, which is 199,999 pairs. With 0 required and the rest as one group of alternatives, that many take 0.25 s.
- **What it did:** It gave the right span after 273 s. Without the mark it takes 34 ms. With the mark, 10,000 terms take 0.3 s, 50,000 take 19 s and 100,000 take 75 s, so only an unusually long query is hurt.

### For the owner to decide
README.md or NOTES.md names each of these gaps, but they could hurt a user.

1. **Combining and forgetting every night keeps forgotten terms in the index, and at 100% it keeps them for ever.** Add 100 new ids a day for a year. Each night, seal, combine everything, and forget all but 30 days. The oldest batch keeps taking in new days, so "the rest of it" is slow to go, or never does. No span held a forgotten record, but at 100% every search returns the whole month. Should `combine` leave a partly forgotten batch alone?

   | Combined to | Of 33,500 forgotten ids, those that return a span | Their estimates, in all | Of 1,000 ids never added, those that return a span |
   |-|-|-|-|
   | Not combined | 0 | 0 | 0 |
   | 50% (the default) | 2,904 | 10 | 8 |
   | 80% | 1,486 | 0 | 25 |
   | 100% | 33,500 | 16,701 | 1,000 |

2. **Many marked alternatives take minutes in a large index.** README.md's "seconds" is for 10 million records (2.8 s). On bench/marks.stet's log, any of 1,000 marked users with any of 1,000 ids takes 42 s at 100 million records, against 8 ms with no marks. Those users with any of 200 hosts take 91 s at 1 billion records, against 90 ms.
3. **With pairs, a short query is enough for a combined batch to pass anyway, where the estimate has no bound.** Take 4 million records, with the older half combined to 80%. Forty searches for any of 5 marked statuses on any of 10 hosts gave 23,229 false leads, and the estimates added up to 12,309. Before combining, they were 11,038 and 11,040.

### What I tried
- 3,000 random runs of every call, against a model of my own. They had signatures of 1 to 20,011 bits, 1 to 64 bits to a term, fills of 0 to 100%, and up to thousands of batches. Nothing was missed, no span held a forgotten record, and reloading changed no answer. Where chance could play no part, the spans were exactly the model's.
- The estimate against the truth, after forgetting, for 12 shapes of query. The marks covered none, half or all of the stream, before and after combining. Apart from item 3, every total of over 100 false leads was within 30%.
- Peak memory when keeping 30 days, at three sizes. It was the same after 40 days as after 200 to 20,000.
- Every cut and every flipped bit of a saved index, blank bytes, and the same bytes twice. All were refused. A saved index of 4.6 GB loaded and answered rightly.
- The version from before forgetting. With marks coming and going, it gave the same spans and estimates, and each version read the other's bytes.
- A million marks, a record of 10 million terms, and README.md's three examples.

## 2027-01-09, of 1204dc0
A second look at the same code, where the review above didn't look. I found no missed record, lost data or panic. There are three bugs: two in what a search costs when a term is marked, and a small one in the estimate. All use the default settings, and the first two use bench/marks.stet's log.

### Bug 1: with a marked term, a search for a list of ids takes 25 times the index's memory
- **Input:** Mark `error`, and add 100 million records. Require `error`, with one group of 100,000 ids, `term(5, k * 997)`. That asks which of a list of ids had an error.
- **Right answer:** 33,050 spans, in little more than the index's 174 MB. README.md says that a large index takes little more memory than its signatures, and warns only of a search's time. The same ids in 100 searches of 1,000 give as many spans, and peak at 216 MB. With no mark, the one search peaks at 186 MB.
- **What it did:** It gave 33,050 spans, and peaked at 4.4 GB. The extra is about 8 bits for each id in each batch. At 1 billion records, just 10,000 ids peak at 5.8 GB, against 1.7 GB with no mark. At that rate 100,000 would need over 40 GB, which I didn't run.

### Bug 2: with marked terms, a query that repeats a few terms in many groups takes minutes
- **Input:** Mark the ten users `term(4, k * 100)`, for k from 0 to 9, and add 10 million records. Ask for (user 0 and host 0) or … or (user 9 and host 9). As one query, that's 1,024 groups, one for each way to pick either the user or the host for every k.
- **Right answer:** 49 spans, in well under a second. The query has only 20 different terms, and so 145 pairs with a marked term. With no marks it takes 3 ms. Ten separate searches give the same 49 spans in 0.1 ms.
- **What it did:** It gave the right spans after 90 s. With eight users it takes 3 s. "Any two of 100 marked users", as 100 groups that each leave one out, takes 65 s, against 3 ms with no marks. Unlike the first review's slow search, these have few different terms.

### Bug 3: after combining, a group that adds nothing to a query can nearly double its estimate
- **Input:** Add a million records `[n]`, seal, and add a million more `[n, a, a + 1]`, where a is 10,000,000 + n % 100 * 10. Combine the first million to 80%. For each of the 100 values of a, search with the alternatives `[[a], [a + 1], [a, a + 2]]`.
- **Right answer:** Estimates that add up to within 30% of the 181 false leads. The terms are only in the new batches (rule 7), and no batch would pass anyway. A required term counts as a group of one, and with a and a + 1 required, the same searches give 180.
- **What it did:** The estimates added up to 325, and to 352 with the group `[a + 1, a + 3]` as well. The number of spans was the same each way. At the default fill there's one false lead, and each form estimates 1.

### For the owner to decide
1. **A short query's estimate can run high in crowded batches.** README.md only warns of that for a very long query, or a batch that would pass anyway. With half of the batches 80% full, and some terms marked, a few queries of three or four groups of one or two terms came out at 2 to 2.5 times the truth. One gave 895 for 396 false leads, over 60 searches. Should there be a bound, or a warning?
2. **A record pays for its pairs again each time that a term repeats.** Take a document of a million words, 1,000 of them different, with 200 of those marked. Adding it takes 3.6 s and 1.6 GB, though it has only 179,900 different pairs. Without the repeats it takes 4 ms and 4 MB. README.md's "8 bytes for each of its pairs" doesn't say that repeats count.
3. **Combining doesn't shrink the marks' histories.** Mark 1,000 terms for every other one of 10,000 small batches, and combine them into one. The saved index is still 30 MB, of which the signatures are 0.3 MB. README.md's "one span for each batch that it was marked in" goes by the batches before combining.

### What I tried
- The estimate against the truth, for 30,000 random queries of up to four groups, each totaled over 60 searches. They ran on 500 streams, where how common each term is changed halfway, and often the marks and the crowding too. Of the totals over 100, 97% were within 30%. The lowest was 43% of the truth, for a search with few leads, as README.md warns. Reversing a query's groups and terms never changed its spans.
- Up to 200 marked alternatives against one or three hosts, with true matches in none, some or all of the batches. All 96 totals were within 30% and 25 leads.
- Searching, saving and loading one index from several threads at once, and loading its bytes from the middle of a larger buffer, at 16 offsets. The answers and the bytes were the same.
- Combining and forgetting in a copy of an index, with the largest and smallest Int as the limits. The original didn't change.
- Marking, saving, unmarking and forgetting a million terms that differ only in their high bits. It was about as fast as with plain numbers.
