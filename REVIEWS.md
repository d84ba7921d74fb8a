# Reviews

## 2027-01-07, at 45ccdbf

Two bugs. Neither loses a row or gives a wrong one.

### 1. An edit can make a private table readable by everyone

With the usual umask of 022:

```sh
statcat db create t id:int
{ echo id; seq 100000; } | statcat db insert t
chmod 600 db/*
statcat db delete t --where 'id > 10'
ls -l db
```

**Right answer:** the table's rows are still in a file that only its owner can read. Deleting rows
shouldn't change who may read the others, and the catalog does keep its mode.

**What it did:** `catalog` is still `-rw-------`, but the rows are now in `table-2.blocks`, which is
`-rw-r--r--`. Nothing is printed about it. Small edits do it too, at a moment that a user can't
foresee: after `chmod 660`, the 18th one-row update left the file at 644, which also takes away the
group's right to write. A private folder or a strict umask would keep the rows hidden.

### 2. `analyze` doesn't mend kept edits that were cut short, and the table can't be changed again

```sh
statcat db create t id:int
printf 'id\n1\n2\n' | statcat db insert t
statcat db analyze t
printf 'id\n3\n' | statcat db insert t
truncate -s -1 db/table-1.blocks
statcat db analyze t
```

**Right answer:** `t: sampled 3 of 3 rows`, and a table that works again. Only the kept edits are
damaged: `select` prints all three rows, `stats` works, and `edits` exits with 3. NOTES.md says "If
a table's kept edits are damaged, commands that need them exit with 3, and `analyze` mends it." It
does if that last byte is changed instead of cut off.

**What it did:** `db/table-1.blocks has been cut short`, with exit code 3. So do `refresh`, `insert`,
`update`, `delete` and `add-column`. The way out is to print the rows, drop the table and create it
again, which loses its settings.

### For the owner to decide

README.md or NOTES.md names these gaps, and each could hurt a user. `people` is README.md's table,
just after its `refresh`.

- **One edit too many turns an exact estimate into its opposite.** Add `age:int` to `people`, and
  set it to 0 in every row: `age = 0` gets 100,000, which is right. Change one more row, and it gets
  0 for a true 99,999, while `age is null` gets 100,000 for a true 0. `explain` doesn't say that it
  has stopped following the edits, though `status` shows the table as due. Filling in a new column
  always brings a sampled table to this edge. Deleting over half of a table does the same: with
  `id > 49000` deleted, that condition gets 25,063.
- **A town with codes that aren't its own gets rows.** `town = 'town70' and code between 140 and
  159` gets 125, `town = 'town8' and code = 159` gets 50, and `town != 'town7' and code = 141` gets
  27. No row matches any of them.
- **A narrow condition can miss its edited rows.** After README.md's delete, set five rows to a new
  code, and that code gets 0.
- **Deleted rows can still be read,** whole, in `edits`, until the next sample.
- **An insert whose feeder writes to the same database hangs,** and holds up every other writer.
- **Sampling can be costly by default.** 400 columns took 46 s and 1 GB, with all edits waiting.
  `--pairs 0` took 1.5 s, and still 640 MB. 30,000 texts of 10 KB took 1.5 GB.

These aren't named anywhere, but an owner could fairly accept them:

- **Short ranges of dates written as text are often far out.** With 100,000 times such as
  `2024-01-01T00:15:00`, one every 15 minutes, every day has 96 rows. For `at >= '2024-02-01' and
  at < '2024-02-02'` the estimate is 1. Over 2024's days it runs from 1 to 810, and 116 get under 10.
- **One long text swells `stats TABLE COLUMN`,** since every line is padded to its width. A thousand
  short texts and one of 1 MB printed 103 MB. One of 5 MB printed 515 MB, and took 1 GB of memory.
- **The build before `add-column` opens a table that has gained a column.** It prints short CSV lines
  with no warning, and panics on a condition that tests the column.
- **Putting back an older `catalog` alone loses the newer tables.** The next commit removes their
  files, with no warning.

### What else was tried, and held

- About 140,000 random commands against a separate model, with added columns, extreme integers, odd
  texts and extreme `analyze` settings. It checked the rows and their order, `select` fed to `insert`,
  true counts, edit counts, kept edits, and NOTES.md's rules 3, 8 and 11.
- Three writers and a reader at once, with about 1,300 real kills and nearly 1,000 moves.
- Databases written by two older builds, which then gained a column, were edited and moved.
- A table piped into itself, a database reached through a link, a table's file linked from outside
  (refused), damaged blocks, closed standard streams, and malformed CSV and command lines.
- Ten million rows, 5,000 columns, a text of 200 MB, an unclosed quote before three million lines,
  a condition 1,000 levels deep, and a list of 20,000 values.
- Estimates on 300,000 rows of dates, ids, e-mail addresses, Cyrillic words and skewed numbers.
