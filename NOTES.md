# Notes

## Open questions
- **What is a "changed share" a share of?** SPEC.md doesn't say. Here it's the edits since the last
  sample, divided by the rows that the table had at that sample. So it can pass 100%, and an edited
  table that has never been sampled, or was empty then, comes before all the others.
- **Who starts a refresh?** Here the `refresh` command does, by hand or from a timer. An edit never
  waits for a sample to be taken on its behalf.

## Rules that must always hold
1. A column's common values, missing values and range buckets add up to exactly the sampled rows.
2. A column's range buckets hold equal numbers of rows, give or take one.
3. Every estimate lies between zero and the table's size.
4. The table with the largest changed share is refreshed first.
5. A kill never erases an edit count: if a row's change was kept, it was counted, and only new
   statistics set the count back to zero.
6. New statistics replace the old ones all at once. Nobody sees a mixture, or none.
7. An edit that was reported is kept, and one that was cut short happened entirely or not at all.
