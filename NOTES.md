# Notes

## Open questions
None.

## Rules that must always hold
1. A column's common values, missing values and range buckets add up to exactly the sampled rows.
2. A column's range buckets hold equal numbers of rows, give or take one.
3. Every estimate lies between zero and the table's size.
4. The table with the largest changed share is refreshed first.
5. A table's columns, rows, edit count, kept edits and statistics change together or not at all. A
   reader sees, and a kill leaves, a working table with all of the old ones or all of the new, and a
   change that was reported is kept. So every changed row is counted, and only new statistics set
   the count back to zero.
6. Tests of two columns joined by `and` are never estimated above either test alone.
7. The setting for pairs never changes a single column's statistics.
8. Kept edits are real ones made since the table's current sample, each kept once, and as many as
   the edit count or the edit limit, whichever is smaller. A table that was sampled before edits
   were kept has none until its next sample.
9. A test of one column that was estimated exactly from sampled rows stays exact while every edit
   is kept.
10. Adding a column changes no value in any other column, and leaves the rows in their order.
11. A command never changes another database, even one that takes its folder's name or shares its
    files by hard links.
12. No command lets more people read or write a table's rows, even briefly.
13. With no edits since the sample, taking values out of one column's range by `!=` or `not in`
    never raises its estimate.

## Other rules that a user would notice

### Names, rows and conditions
- Names are letters, digits and `_`, with no digit first. Their case matters, and `not` can't be
  one.
- Texts have to be UTF-8, in CSV and on the command line, and are compared by their bytes.
- A CSV header may name its columns in any order, and those that it leaves out are missing. One bad
  row refuses the whole insert. Blank lines are skipped, unless the header has one column, when each
  is a missing value. In an `int` column, `""` is missing too.
- An option that's given twice is a wrong command line. Join two conditions with `and`.
- A condition can nest 1,000 levels deep, counting its innermost test.

### Edits and refreshes
- An update that leaves a row as it was isn't an edit, and isn't in the number that `update` prints.
- The changed share can pass 100%. An edited table that has never been sampled, or was empty then,
  comes before the others, and a table with no edits is never due.
- `refresh` reports a table whose file is damaged or can't be opened or read, goes on to the others,
  and exits with 3. Each table is its own commit, and edits wait until the whole refresh ends.
- A table that has never been sampled keeps no edits. One that was empty when it was sampled keeps
  them, though its estimates don't use them.
- Which edits are kept depends only on how many samples the table has had, its edit limit, and each
  edit's place in the count.

### Files
- A command keeps to the folder that it opened. If that's moved or replaced meanwhile, the command
  finishes in the old one, or exits with 3.
- What an unfinished command wrote stays on the disk, unused, until the next change to that table
  while its file has no other hard link. A dropped or moved table's old file that couldn't be
  removed stays until the next commit. A kept edit that a later one has replaced counts as used
  space until the table moves or is sampled.
- A table's next file gets the last one's mode, ACL, group and, if root runs the command, owner. If
  the user can't give it that group, its mode is narrowed so that nobody gains by the change.
- A table's file is copied before anything is added to it, if it has another hard link, or another
  program has it locked with `flock`. `add-column`, and an edit of no rows, add nothing.
- Commands that need damaged kept edits exit with 3, and so do edits and `add-column` if the table's
  file has been cut short. `analyze`, or a `refresh` for which it's due, reads every row of a short
  file before it mends it.

### Samples
- A sample is random, but the same history of commands gives the same one.
- A value is common only if it was seen often enough to trust, unless there's room for every value
  and the sample is complete or saw each twice.
- A value may be split between neighboring buckets, to keep their rows equal. A pair is never split
  between joint buckets, so those are only about equal.

### Estimates
- Without statistics, a value is guessed to match one row in 200, and a range one in 3.
- Each value in an `=`, `!=` or `in` gets an average value's rows in its bucket, even if they're
  consecutive. Those that touch a range in the same condition count as part of that range.
- A range gets at least one value's rows in each bucket that it reaches. That's once for the range,
  however `!=` or `not in` cuts it up, so long as it has a value left there that isn't common.
- Joint statistics are for pairs of columns. Tests of three or more are chained through pairs, and
  a nested group over several columns is taken as independent of its neighbors.
- A pair of values that a condition names is assumed to occur if a joint bucket covers it. `!=` is
  taken as independent within a joint bucket.
- When estimates follow the edits, a group's parts are the steps that `explain` shows under it,
  after they've been moved themselves. Tests of one column are one step, with no parts. Gains and
  losses that come to half a row are rounded up, and "where independence would give" ignores them.

### A town with a range of its codes
- Where each town's codes lie together, a condition that names towns and gives a range of codes
  counts all of those towns' estimated rows in each joint bucket that the range reaches. Common
  pairs count exactly, and the total is moved to agree with each column's own estimate.
- `=` and `in` name towns, and a range of towns names none, even if it holds just one. `between`,
  `not between`, `<`, `<=`, `>` and `>=` give a range, even with a code taken out by `!=`.
- Any two columns, `int` or `text`, can be the codes and the towns, if the codes predict the towns
  by their values. So a column that never repeats has no such rule, and a pair that's shown as
  "moves with" has it if its values predict too. Statistics from before this rule get it at their
  next sample.
- The codes lie together if, with the different sampled codes in order, neighbors differ in town at
  most half as often as they would by chance. A code's town is the one with over half of its sampled
  rows, and rows that lack either don't count.
- One stray row in a hundred is allowed for: codes that miss that cutoff are tried again without the
  rarest, up to one row in 50.
