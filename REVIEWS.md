# Reviews

## 2027-01-09, of 597fe5b
I found no missed record, lost data or panic. There's one small bug, which is a slow search.

### Bug: one marked term makes a very long list of required terms take minutes
- **Input:** At the default settings, mark 0, and add one record with the terms 0 to 199,999, as for a large document. Then search with all of them required.
- **Right answer:** The span 0..1, in about a second. README.md says that a search looks up a pair for each marked term and each term of the other groups, which is 199,999 pairs. With 0 required and the rest as one group of alternatives, that many take 0.25 s.
- **What it did:** It gave the right span after 273 s. Without the mark it takes 34 ms. With the mark, 10,000 terms take 0.3 s, 50,000 take 19 s and 100,000 take 75 s, so only an unusually long query is hurt.

### For the owner to decide
README.md or NOTES.md names each of these gaps, but they could hurt a user.

1. **Combining and forgetting every night keeps forgotten terms in the index, and at 100% it keeps them for ever.** Add 100 new ids a day for a year. Each night, seal, combine everything, and forget all but 30 days. The oldest batch keeps taking in new days, so "the rest of it" is slow to go, or never does. No span held a forgotten record, but at 100% every search returns the whole month. Should `combine` leave a partly forgotten batch alone?

   | Combined to | Of 33,500 forgotten ids, those that return a span | Their estimates, in all | Of 1,000 ids never added, those that return a span |
   |-|-|-|-|
   | Not combined | 0 | 0 | 0 |
   | 50% (the default) | 2,904 | 10 | 8 |
   | 80% | 1,486 | 0 | 25 |
   | 100% | 33,500 | 16,701 | 1,000 |

2. **Many marked alternatives take minutes in a large index.** README.md's "seconds" is for 10 million records (2.8 s). On bench/marks.stet's log, any of 1,000 marked users with any of 1,000 ids takes 42 s at 100 million records, against 8 ms with no marks. Those users with any of 200 hosts take 91 s at 1 billion records, against 90 ms.
3. **With pairs, a short query is enough for a combined batch to pass anyway, where the estimate has no bound.** Take 4 million records, with the older half combined to 80%. Forty searches for any of 5 marked statuses on any of 10 hosts gave 23,229 false leads, and the estimates added up to 12,309. Before combining, they were 11,038 and 11,040.

### What I tried
- 3,000 random runs of every call, against a model of my own. They had signatures of 1 to 20,011 bits, 1 to 64 bits to a term, fills of 0 to 100%, and up to thousands of batches. Nothing was missed, no span held a forgotten record, and reloading changed no answer. Where chance could play no part, the spans were exactly the model's.
- The estimate against the truth, after forgetting, for 12 shapes of query. The marks covered none, half or all of the stream, before and after combining. Apart from item 3, every total of over 100 false leads was within 30%.
- Peak memory when keeping 30 days, at three sizes. It was the same after 40 days as after 200 to 20,000.
- Every cut and every flipped bit of a saved index, blank bytes, and the same bytes twice. All were refused. A saved index of 4.6 GB loaded and answered rightly.
- The version from before forgetting. With marks coming and going, it gave the same spans and estimates, and each version read the other's bytes.
- A million marks, a record of 10 million terms, and README.md's three examples.
