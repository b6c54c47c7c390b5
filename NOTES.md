# Notes

## Open questions
- **What counts as a false lead?** Here it's a span that was returned only because other terms happened to set the same bits. A batch that has two required terms in different records is returned too, and isn't counted, since a signature doesn't say which record a term came from. So for a query with several conditions, more spans than the estimate may hold no match: in the demo, 5 of the 8 spans for pianos to Busan or Santos hold none, and the estimate is 0.00.
- **How do alternatives combine?** Here a query has any number of groups of them, and a record needs every required term and one term of each group.
- **How close does the estimate have to be?** The spec doesn't say. With the defaults it runs low, and far too low for a search that has only a lead or two, for a stream whose batches share most of their terms, and for a new term when the old batches are more crowded (README.md has the figures). In the first two, a false lead looks just like a real one, so the choice is which way to be wrong: calling every lead false would be exact for an absent id, and ten times too high for one that's in one batch of 30. The third could be mended by going by the crowding of the batches that failed, which would change the estimate for nearly every search. It has been left as it is.

## Rules that must always hold
1. A search never misses a record: every record that matches lies inside a returned span.
2. Every record is in exactly one batch, whole. Batches follow each other with no gap or overlap.
3. A record can be found as soon as it's added, before its batch is sealed.
4. Combining batches loses no record, and changes no record's number.
5. No batch is more crowded than I allowed, unless one record alone makes it so.
6. I'm only sent to batches whose signatures fit my query, and the estimate of false leads is never below zero or above the number of spans.

## Other rules
- A record may have no terms, or the same term twice. It gets a number like any other.
- A record that overcrowds a batch all by itself gets a batch of its own, which is sealed at once.
- The empty query matches every record. An empty group of alternatives matches none.
- Neighboring spans aren't joined, so each span is one batch. An empty open batch is never returned.
- `combine` goes from the oldest batch, and joins each to the one before it if the two fit together. It only runs when it's called.
- Loading refuses an open batch that breaks rule 5, or that has bits and no records, even if the checksum is good.
- Nothing is ever forgotten, so an index grows with its stream.
- Saved indexes depend on which bits a term sets, so that choice must never change. It has no secret key, so someone who chooses terms can cause false leads, though never a miss.
