# Notes

## Rules that must always hold
1. A search never misses a record: every kept record that matches lies inside a returned span, whenever I marked or unmarked a term, and whatever I combined, saved or loaded since, or forgot before it.
2. Every kept record is in exactly one batch, whole. Batches follow each other from the first kept record, with no gap or overlap.
3. A record can be found as soon as it's added, before its batch is sealed.
4. Combining batches loses no record, and changes no record's number.
5. No batch is more crowded than I allowed, unless one record alone makes it so. Pairs count toward that as terms do.
6. I'm only sent to batches whose signatures fit my query, and the estimate of false leads is never below zero or above the number of spans.
7. Combining old batches doesn't make the estimate mislead me about a term that's only in the old ones, or only in the new ones. Nor does sealing early. This doesn't cover a batch that would pass anyway.
8. An index that I saved before still loads, and a search of it returns the same spans.
9. If I require two terms, I'm never sent to a batch that's paired for one of them and whose signature lacks their pair.
10. A search never sends me to a record that I've forgotten, whatever I add, combine, save or load afterwards.
11. If I keep only a fixed number of recent records, the index stops growing, in memory and when it's saved.
12. Combining never adds to a partly forgotten batch, whatever I save or load.
13. Repeating a term in a record, or adding a group that holds all of another group's terms, changes no answer, but for rounding in the estimate. Without pairs, though, the order of overlapping groups may shift the estimate a little, and of two groups with the same terms, the first is the one that counts.
14. A long group of unmarked alternatives doesn't take memory for each of them in each batch.

## Other rules
- Forgetting drops the records before a number, and returns how many of them weren't forgotten already. A number at or below the first kept record does nothing, and one past the end counts as the number of records so far.
- The first kept record is 0 until some are forgotten. Records keep their numbers, the count of records includes the forgotten ones, and marked terms stay marked.
- A batch whose records are all forgotten is gone. It isn't listed, combined or saved, and plays no part in the estimate. If it was the open one, an empty batch takes its place. Forgetting seals nothing.
- A batch is partly forgotten once it has lost some of its records but not all, even if it was open then. An open one goes on filling.
- A saved index remembers what was forgotten, and whether its oldest batch is partly forgotten. One from before there was forgetting loads with nothing forgotten. In one from before the second was kept, no batch counts as partly forgotten until part of it is next forgotten.
- Forgetting may take as long as combining the whole index. An index that never forgets gives the same answers as before there was forgetting, about as fast.
- Marking or unmarking a term takes effect from the next record. Neither seals a batch or changes a signature, and doing either twice does nothing more.
- A record that has a marked term also adds a pair of that term with each of its other, different terms. A pair has no order, and sets as many bits as a term.
- A batch is paired for a term if that term was marked when each of its kept records was added. That goes for the open batch and for combined ones, and forgetting a batch's first records can make it paired. (A version from before there was forgetting didn't save a mark that began and ended within one batch, so such a mark pairs nothing.) Pairing has no say in which neighbors are combined.
- Two terms go together in a batch unless they differ, the batch is paired for one of them, and its signature lacks their pair. A required term counts as a group of one. A batch is returned just when every group has a term that seems to be in it, and that goes together with a term from each other group that also seems to be in it.
- A saved index keeps its marks, and what each batch is paired for. One from before there were marks loads with none.
- An index that never had a mark, and never forgot, gives the same batches, spans, estimates and saved bytes as before there were marks, about as fast. The exception is the estimate for a query with a group that rule 13 now leaves out. With 1,000 marks on terms that few records have, adding takes no more than about twice as long as with none.
- A false lead is a span that's returned only because other bits happen to cover a term, or a pair in a paired batch. One that has the terms in different records isn't counted, unless it needed such a pair.
- A batch that would pass anyway is taken to be like the others, and the estimate has no bound there, high or low.
- A record needs every required term, and one term from each group of alternatives.
- The estimates add up to within 30% of the truth in each case of test/periods.stet. No single search has a bound beyond rule 6. The estimate may run low where a false lead looks just like a real one (a lone lead, or batches that share most of their terms), and high for a very long query.
- With pairs, a query whose groups overlap in more than about a thousand different ways has some of its unmarked terms estimated as if no other group had them, to keep to rule 14. Its spans are exact.
- An index gives the same estimates after it's saved and loaded.
- Terms and saved bytes are trusted, and the checksum is only for accidents. Chosen terms can cause false leads, and forged bytes can cause misses or stop the program.
- A record may have no terms, or the same term twice. It gets a number like any other.
- A record that overcrowds a batch all by itself gets a batch of its own, which is sealed at once.
- The empty query matches every record. An empty group of alternatives matches none.
- Neighboring spans aren't joined, so each span is one batch. An empty open batch is never returned.
- `combine` goes from the oldest batch, and joins each to the one before it if the two fit together, and that one isn't partly forgotten. It only runs when it's called.
- Loading refuses an open batch that breaks rule 5, or that has bits and no records, an oldest batch that ends before the first kept record, and a mark on records that haven't come yet, even if the checksum is good.
- An index that was saved with marks or their histories can't be loaded by a version from before there were marks. Nor can one that has forgotten records be loaded by a version from before there was forgetting, or one with a partly forgotten batch by a version from before that was kept.
- Saved indexes depend on which bits a term or a pair sets, so that choice must never change.
