# batchsig
Summarizes an endless stream of records as one small signature per batch, and says which batches might have what you're looking for.
