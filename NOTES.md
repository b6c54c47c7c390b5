# Notes

## Open questions
- **What counts as a false lead?** Here it's a span that was returned only because other terms happened to set the same bits. A batch that has two required terms in different records is returned too, and isn't counted, since a signature doesn't say which record a term came from. So for a query with several conditions, more spans than the estimate may hold no match.
- **How do alternatives combine?** Here a query has any number of groups of them, and a record needs every required term and one term of each group.

## Rules that must always hold
1. A search never misses a record: every record that matches lies inside a returned span.
2. Every record is in exactly one batch, whole. Batches follow each other with no gap or overlap.
3. A record can be found as soon as it's added, before its batch is sealed.
4. Combining batches loses no record, and changes no record's number.
5. No batch is more crowded than I allowed, unless one record alone makes it so.
6. I'm only sent to batches whose signatures fit my query, and the estimate of false leads is never below zero or above the number of spans.
