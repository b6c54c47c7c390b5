# Notes

## Rules that must always hold
1. A search never misses a record: every kept record that matches lies inside a returned span, from the moment that it's added, whatever I mark, unmark, combine, save or load, or forget before it.
2. Every kept record is in exactly one batch, whole. Batches follow each other from the first kept record, with no gap or overlap.
3. I'm only sent to batches whose signatures fit my query.
4. A record's number never changes, whatever I combine or forget.
5. No batch is more crowded than I allowed, unless one record alone makes it so. Pairs count toward that as terms do.
6. The estimate of false leads is never below zero or above the number of spans.
7. Combining old batches doesn't make the estimate mislead me about a term that's only in the old ones, or only in the new ones. Nor does sealing early. This doesn't cover a batch that would pass anyway.
8. An index that I saved before still loads, and a search of it returns the same spans. So which bits a term or a pair sets must never change.
9. If I require two terms, I'm never sent to a batch that's paired for one of them and whose signature lacks their pair.
10. A search never sends me to a record that I've forgotten, whatever I add, combine, save or load afterwards.
11. If I keep only a fixed number of recent records, the index stops growing, in memory and when it's saved.
12. Combining never adds to a partly forgotten batch, whatever I save or load.
13. Repeating a term in a record, or adding a group that holds all of another group's terms, changes no answer, but for rounding in the estimate. Without pairs, though, the order of overlapping groups may shift the estimate a little, and of two groups with the same terms, the first is the one that counts.
14. A long group of unmarked alternatives doesn't take memory for each of them in each batch.
15. Saving takes room for its bytes twice, and for just one more copy of the marks, whatever has been forgotten.

## Other rules
**Records and searches**
- A record may have no terms. It gets a number like any other.
- A record that overcrowds a batch all by itself gets a batch of its own, which is sealed at once.
- The empty query matches every record, and an empty group of alternatives matches none.

**Marking**
- Marking or unmarking a term twice does nothing more.
- A pair is of two different terms, has no order, and sets as many bits as a term.
- The open batch and combined ones can be paired too, and forgetting a batch's first records can make it paired.
- Two terms go together in a batch unless they differ, the batch is paired for one of them, and its signature lacks their pair. A required term counts as a group of one. A signature fits a query just when every group has a term that seems to be in it, and that goes together with a term from each other group that also seems to be in it.
- With 1,000 marks on terms that few records have, adding takes no more than about twice as long as with none.

**Combining and forgetting**
- `combine` only runs when it's called. Going from the oldest batch, it joins each to the one before it if the two fit together, whatever they're paired for.
- Forgetting before a number at or below the first kept record does nothing, and a number past the end counts as the number of records so far. It seals nothing, leaves terms marked, and may take as long as combining the whole index.
- A batch whose records are all forgotten isn't listed, combined or saved, and plays no part in the estimate. If it was the open one, an empty batch takes its place.
- A batch is partly forgotten once it has lost some of its records but not all, even if it was open then. An open one goes on filling.

**The estimate**
- A false lead is a span that's returned only because other bits happen to cover a term, or a pair in a paired batch.
- The estimates add up to within 30% of the truth in each case of test/periods.stet. A batch that would pass anyway is taken to be like the others, and there's no bound there.
- With pairs, a query whose groups overlap in more than about a thousand different ways has some of its unmarked terms estimated as if no other group had them, to keep to rule 14. Its spans are exact.

**Saving**
- A loaded index gives the same estimates as the one that was saved. It remembers what was forgotten, what each batch is paired for, and whether the oldest is partly forgotten.
- An index is saved in the earliest format that can hold it, and a version from before that format can't load it. The later formats added marks and their histories, then forgetting, and then the partly forgotten batch.
- An index that an earlier version saved loads with none of what that version lacked. So its oldest batch may not count as partly forgotten until part of it is next forgotten. A version from before there was forgetting didn't save a mark that began and ended within one batch, so such a mark pairs nothing.
- Loading refuses an open batch that breaks rule 5, or that has bits and no records, an oldest batch that ends before the first kept record, and a mark on records that haven't come yet, even if the checksum is good.
