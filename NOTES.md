# Notes

## Open questions
- **What should the estimate say of a batch that would pass anyway?** One that's combined to 100% full, or asked for hundreds of alternatives, looks the same whether it has the terms or not. Here it's taken to be like the batches that do say something. So rule 7 can't hold for it: it's called real for a term that's only in the new batches, and false for one that's only in the old.

## Rules that must always hold
1. A search never misses a record: every record that matches lies inside a returned span.
2. Every record is in exactly one batch, whole. Batches follow each other with no gap or overlap.
3. A record can be found as soon as it's added, before its batch is sealed.
4. Combining batches loses no record, and changes no record's number.
5. No batch is more crowded than I allowed, unless one record alone makes it so.
6. I'm only sent to batches whose signatures fit my query, and the estimate of false leads is never below zero or above the number of spans.
7. Combining old batches doesn't make the estimate mislead me about a term that's only in the old ones, or only in the new ones. Nor does sealing early.
8. An index that I saved before still loads, and a search of it returns the same spans.

## Other rules
- A false lead is a span that lacks the query's terms. One that has them in different records isn't counted.
- A record needs every required term, and one term from each group of alternatives.
- The estimates add up to within 30% of the truth in each case of test/periods.stet. No single search has a bound beyond rule 6. The estimate may run low where a false lead looks just like a real one (a lone lead, or batches that share most of their terms), and high for a very long query.
- An index gives the same estimates after it's saved and loaded.
- Terms and saved bytes are trusted, and the checksum is only for accidents. Chosen terms can cause false leads, and forged bytes can cause misses or stop the program.
- A record may have no terms, or the same term twice. It gets a number like any other.
- A record that overcrowds a batch all by itself gets a batch of its own, which is sealed at once.
- The empty query matches every record. An empty group of alternatives matches none.
- Neighboring spans aren't joined, so each span is one batch. An empty open batch is never returned.
- `combine` goes from the oldest batch, and joins each to the one before it if the two fit together. It only runs when it's called.
- Loading refuses an open batch that breaks rule 5, or that has bits and no records, even if the checksum is good.
- Nothing is ever forgotten, so an index grows with its stream.
- Saved indexes depend on which bits a term sets, so that choice must never change.
