# Reviews

## 2027-01-07, at 45ccdbf

Two bugs. Neither loses a row or gives a wrong one.

### 1. An edit can make a private table readable by everyone

With the usual umask of 022:

```sh
statcat db create t id:int
{ echo id; seq 100000; } | statcat db insert t
chmod 600 db/*
statcat db delete t --where 'id > 10'
ls -l db
```

**Right answer:** the table's rows are still in a file that only its owner can read. Deleting rows
shouldn't change who may read the others, and the catalog does keep its mode.

**What it did:** `catalog` is still `-rw-------`, but the rows are now in `table-2.blocks`, which is
`-rw-r--r--`. Nothing is printed about it. Small edits do it too, at a moment that a user can't
foresee: after `chmod 660`, the 18th one-row update left the file at 644, which also takes away the
group's right to write. A private folder or a strict umask would keep the rows hidden.

### 2. `analyze` doesn't mend kept edits that were cut short, and the table can't be changed again

```sh
statcat db create t id:int
printf 'id\n1\n2\n' | statcat db insert t
statcat db analyze t
printf 'id\n3\n' | statcat db insert t
truncate -s -1 db/table-1.blocks
statcat db analyze t
```

**Right answer:** `t: sampled 3 of 3 rows`, and a table that works again. Only the kept edits are
damaged: `select` prints all three rows, `stats` works, and `edits` exits with 3. NOTES.md says "If
a table's kept edits are damaged, commands that need them exit with 3, and `analyze` mends it." It
does if that last byte is changed instead of cut off.

**What it did:** `db/table-1.blocks has been cut short`, with exit code 3. So do `refresh`, `insert`,
`update`, `delete` and `add-column`. The way out is to print the rows, drop the table and create it
again, which loses its settings.

### For the owner to decide

README.md or NOTES.md names these gaps, and each could hurt a user. `people` is README.md's table,
just after its `refresh`.

- **One edit too many turns an exact estimate into its opposite.** Add `age:int` to `people`, and
  set it to 0 in every row: `age = 0` gets 100,000, which is right. Change one more row, and it gets
  0 for a true 99,999, while `age is null` gets 100,000 for a true 0. `explain` doesn't say that it
  has stopped following the edits, though `status` shows the table as due. Filling in a new column
  always brings a sampled table to this edge. Deleting over half of a table does the same: with
  `id > 49000` deleted, that condition gets 25,063.
- **A town with codes that aren't its own gets rows.** `town = 'town70' and code between 140 and
  159` gets 125, `town = 'town8' and code = 159` gets 50, and `town != 'town7' and code = 141` gets
  27. No row matches any of them.
- **A narrow condition can miss its edited rows.** After README.md's delete, set five rows to a new
  code, and that code gets 0.
- **Deleted rows can still be read,** whole, in `edits`, until the next sample.
- **An insert whose feeder writes to the same database hangs,** and holds up every other writer.
- **Sampling can be costly by default.** 400 columns took 46 s and 1 GB, with all edits waiting.
  `--pairs 0` took 1.5 s, and still 640 MB. 30,000 texts of 10 KB took 1.5 GB.

These aren't named anywhere, but an owner could fairly accept them:

- **Short ranges of dates written as text are often far out.** With 100,000 times such as
  `2024-01-01T00:15:00`, one every 15 minutes, every day has 96 rows. For `at >= '2024-02-01' and
  at < '2024-02-02'` the estimate is 1. Over 2024's days it runs from 1 to 810, and 116 get under 10.
- **One long text swells `stats TABLE COLUMN`,** since every line is padded to its width. A thousand
  short texts and one of 1 MB printed 103 MB. One of 5 MB printed 515 MB, and took 1 GB of memory.
- **The build before `add-column` opens a table that has gained a column.** It prints short CSV lines
  with no warning, and panics on a condition that tests the column.
- **Putting back an older `catalog` alone loses the newer tables.** The next commit removes their
  files, with no warning.

### What else was tried, and held

- About 140,000 random commands against a separate model, with added columns, extreme integers, odd
  texts and extreme `analyze` settings. It checked the rows and their order, `select` fed to `insert`,
  true counts, edit counts, kept edits, and NOTES.md's rules 3, 8 and 11.
- Three writers and a reader at once, with about 1,300 real kills and nearly 1,000 moves.
- Databases written by two older builds, which then gained a column, were edited and moved.
- A table piped into itself, a database reached through a link, a table's file linked from outside
  (refused), damaged blocks, closed standard streams, and malformed CSV and command lines.
- Ten million rows, 5,000 columns, a text of 200 MB, an unclosed quote before three million lines,
  a condition 1,000 levels deep, and a list of 20,000 values.
- Estimates on 300,000 rows of dates, ids, e-mail addresses, Cyrillic words and skewed numbers.

## 2027-01-07, second review, at a23a6f2

Three more bugs, and the first loses data. The program hasn't changed since the review above, so
its two bugs still stand.

### 1. If the folder is replaced during a write, the database that took its place is destroyed

Here a link is switched from one database to another while an insert runs:

```sh
statcat v1 create t id:int
statcat v2 create a id:int
statcat v2 create b id:int
printf 'id\n8\n' | statcat v2 insert b
ln -s v1 db
{ echo id; sleep 2; echo 1; } | statcat db insert t &
sleep 1; ln -sfn v2 db; wait
```

**Right answer:** the row goes into `v1`, or the insert fails. Either way, `v2` keeps `a` and `b`,
since nobody dropped them. Rule 7 in NOTES.md says that an edit that was reported is kept.

**What it did:** it printed `inserted 1 row` and exited with 0, with no warning. `v2` has lost both
tables, and the file that held `b`'s row has been removed. It lists only `t`, and `select t` there
exits with 3: `v2/table-1.blocks has been cut short`. The new row isn't in `v1` either.

It needs no link: `mv db old; mv backup db` during an insert destroys the restored backup in the
same way. Nor does it need slow input. A switch 0.2 s into a `refresh` of 200,000 rows also took
away all of `v2`'s tables, with exit code 0, so a timer's refresh can do it unseen.

### 2. Taking a value out of a narrow range raises its estimate

```sh
statcat db create t pence:int
{ echo pence; seq 100000 | awk '{ print $1 % 1000 * 100 }'; } | statcat db insert t
statcat db analyze t
statcat db explain t 'pence between 4950 and 5050'
statcat db explain t 'pence between 4950 and 5050 and pence != 5000'
```

**Right answer:** the second estimate is no higher than the first, since `and` can only take rows
away. The true counts are 100 and 0. Rule 8 covers only tests of two columns, but NOTES.md says that
a `!=` value that touches a range counts as part of that range.

**What it did:** 97, and then 194. With `and pence not in (4975, 5000, 5025)` it's 388. On other
data, 76 of 500 random narrow ranges rose when a value was taken out, though by 22 rows at most.

### 3. A database whose path ends in `/.` can be read, but not changed

```sh
statcat db create t id:int
statcat db/. tables
statcat db/. add-column t pence:int
```

**Right answer:** `added pence to t`. It's the same folder, and `db/`, `db/./` and `.` all work.

**What it did:** `tables` and `select` work, but `add-column` exits with 3, the code for a damaged
or unwritable file. It prints `"(an invalid path, such as one with a name that's empty, . or .., or
contains a slash)": the path or the operation is invalid`. So do `create`, `insert`, `delete`,
`analyze`, `refresh` and `drop`. Nothing is lost.

### For the owner to decide

None of these is named in README.md or NOTES.md, but an owner could fairly accept them.

- **A command on a hard-linked copy cuts rows off the live database.** Run `cp -al db snap`, and
  insert a row into `db`. Then even a refused `statcat snap delete t --where 'nope = 1'` leaves
  `db`'s table cut short. After a one-row insert into `snap`, `db` printed that row in place of its
  own, with no warning. Copying in a table's file from another copy of the database did that too.
- **"Only the newest rows are open" isn't learned.** With ids 1 to 100,000, and `state = 'open'` in
  just the last 2,000, the columns are taken as independent. `state = 'open' and id > 98000` gets 39
  for a true 2,000, and with `id <= 98000` it gets 1,938 for a true 0. It's the same with 3% open.
- **A long `or` is slow.** On two million rows, 2,000 tests such as `code = 20` joined by `or` took
  30 s in `explain`, and as long in `delete`, which holds up other writers.

### What else was tried, and held

- 4,060 runs of eleven commands, with an I/O error, a full disk, an interruption or a kill forced at
  each system call in turn, apart from those for memory and signals. Each left the old state or the
  new, none reported a false success, and the next commit cleared away what a kill had left.
- Ctrl-C, SIGTERM and SIGHUP during an insert, non-blocking input, named pipes, and a full output.
- 46 odd CSV inputs: byte order marks, lone CRs, zero bytes, stray quotes and unusual numbers.
  Control characters in `stats` and `explain`.
- About 40 other spellings of the folder, including one that isn't UTF-8, and one database inside
  another. A folder that's only moved away during an insert, or a table's file that's replaced
  during one: the insert fails, and the old rows stay.
- 3,000 random conditions on 200,000 rows of 18 skewed and related columns. Tests of one column
  were within 1% of the table's size, of two within 4%, and of three within 8%.
- `refresh` among eight busy writers, 3,000 tables (13 s to refresh them all), and a complete sample
  of two million rows with 100,000 common values and 10,000 buckets (10 s to explain a pair).
