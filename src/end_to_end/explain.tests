// What `explain` prints, going by the statistics.
import server/scenarios
import ../main { with_tool }
import ./databases { people, with_addresses, with_depots, with_people }
import ./helpers { explained, figures_for, output }

test "explain shows each step's reasoning beside its true count" with scenarios {
  with_people(() => {
    expect explained("people", "id > 1") == """
      people: 4 rows; never sampled

      estimate    actual  condition
             1         3  id > 1
                          | no rows have been sampled, so this is a fixed guess: 33.33%

      """

    _ = output("analyze people --common 1 --buckets 2")
    expect explained("people", "id > 1 and (town = 'Leeds' or town is null)") == """
      people: 4 rows; sampled 4 of 4 rows, 0 edits ago

      estimate    actual  condition
             2         2  id > 1 and (town = 'Leeds' or town is null)
                          | taken as independent: 75% x 75% = 56.25%
             3         3    id > 1
                            | 2 in 1 bucket + about 1 in part of 1 bucket, of 4 sampled rows: 75%
             3         3    town = 'Leeds' or town is null
                            | 1 missing + 2 in 1 common value, of 4 sampled rows: 75%

      """
  })
}

test "explain shows how related columns are looked up together" with scenarios {
  with_addresses(() => {
    expect explained("addresses", "town = 'Leeds' and code = 7") == """
      addresses: 200 rows; sampled 200 of 200 rows, 0 edits ago

      estimate    actual  condition
            10        10  town = 'Leeds' and code = 7
                          | code predicts town, so they're looked up together:
                          |   10 in 1 common pair, of 200 sampled rows: 5%
                          |   so of the rows that pass on town, 25% pass on code
                          | 20% x 25% = 5%, where independence would give 2 rows
            40        40    town = 'Leeds'
                            | 40 in 1 common value, of 200 sampled rows: 20%
            10        10    code = 7
                            | 10 in 1 common value, of 200 sampled rows: 5%

      """

    either = explained("addresses", "town = 'Leeds' or code = 8")
    expect either.contains("so of the rows that fail on town, 6.25% pass on code\n")
    expect either.contains("| 100% - (100% - 20%) x (100% - 6.25%) = 25%, where")
  })
}

test "a range of a town's codes gets the town's rows in the buckets it reaches" with scenarios {
  with_depots(() => {
    expect explained("people", "town = 'York' and code between 1 and 4") == """
      people: 80 rows; sampled 80 of 80 rows, 0 edits ago

      estimate    actual  condition
             8         8  town = 'York' and code between 1 and 4
                          | code predicts town, so they're looked up together:
                          |   about 10 in part of 1 joint bucket, of 80 sampled rows: 12.5%
                          |   moved to 10%, to agree with each column's own estimate
                          |   so of the rows that pass on town, 80% pass on code
                          | 12.5% x 80% = 10%, where independence would give 1 row
            10        10    town = 'York'
                            | about 10 in part of 1 bucket, of 80 sampled rows: 12.5%
             8         8    code between 1 and 4
                            | about 8 in part of 1 bucket, of 80 sampled rows: 10%

      """
  })
}

test "a range that reaches none of a town's buckets gets no rows" with scenarios {
  with_depots(() => {
    expect explained("people", "town = 'York' and code between 31 and 34") == """
      people: 80 rows; sampled 80 of 80 rows, 0 edits ago

      estimate    actual  condition
             0         0  town = 'York' and code between 31 and 34
                          | code predicts town, so they're looked up together:
                          |   none, of 80 sampled rows: 0%
                          |   so of the rows that pass on town, 0% pass on code
                          | 12.5% x 0% = 0%, where independence would give 1 row
            10        10    town = 'York'
                            | about 10 in part of 1 bucket, of 80 sampled rows: 12.5%
             8         8    code between 31 and 34
                            | about 8 in part of 1 bucket, of 80 sampled rows: 10%

      """
  })
}

test "a range of scattered codes gets only its share of a depot's rows" with scenarios {
  with_depots(() => {
    expect explained("people", "depot = 1 and code between 5 and 8") == """
      people: 80 rows; sampled 80 of 80 rows, 0 edits ago

      estimate    actual  condition
             2         2  depot = 1 and code between 5 and 8
                          | code predicts depot, so they're looked up together:
                          |   about 2 in part of 1 joint bucket, of 80 sampled rows: 2.5%
                          |   so of the rows that pass on depot, 10% pass on code
                          | 25% x 10% = 2.5%, where independence would give 2 rows
            20        20    depot = 1
                            | about 20 in part of 1 bucket, of 80 sampled rows: 25%
             8         8    code between 5 and 8
                            | about 8 in part of 1 bucket, of 80 sampled rows: 10%

      """
  })
}

test "taking values out of a narrow range leaves it one value's rows" with scenarios {
  (condition, actual) = each(
    ("pence between 480 and 520", 2),
    ("pence between 480 and 520 and pence != 500", 0),
    ("pence between 480 and 520 and not pence in (490, 500, 510)", 0),
    ("item between 'fa' and 'fq' and item != 'fm'", 0),
  )

  rows = List.filled_by(40, row => "{row / 2 * 100},{Char(u8(97 + row / 2))}m\n")
  with_tool(() => {
    _ = output("create t pence:int item:text")
    _ = output("insert t", "pence,item\n{rows.join("")}")
    _ = output("analyze t --common 0 --buckets 1 --pairs 0")
    expect explained("t", condition.replace("not pence in", "pence not in")) == """
      t: 40 rows; sampled 40 of 40 rows, 0 edits ago

      estimate    actual  condition
             2         {actual}  {condition}
                          | about 2 in part of 1 bucket, of 40 sampled rows: 5%

      """
    expect figures_for("t", "pence in (400, 500, 600)") == [(6, 6)]
  })
}

test "a stale estimate stays within the table that's left" with scenarios {
  with_people(() => {
    _ = output("analyze people {each("", "--edits 3", "--edits 0")}")
    _ = output(`delete people --where "id > 1"`)
    expect explained("people", "id > 0").contains("\n       1         1  id > 0\n")
    _ = output("delete people")
    expect explained("people", "id > 0").contains("\n       0         0  id > 0\n")
  })
}

type RowsPerValue = Int where 0 <= it <= 30

// The two columns are equal, so that they're related once there are enough rows.
fn insert_twins(count: Size) {
  _ = output(
    "insert twins",
    "a,b\n{List.filled_by(count, row => "{row % 3},{row % 3}\n").join("")}",
  )
}

test "explain's estimates follow a table that has grown or shrunk" (
  sampled: RowsPerValue,
  is_emptied: Bool,
  added: RowsPerValue,
  keeps_edits: Bool,
) with scenarios {
  with_tool(() => {
    _ = output("create twins a:int b:int")
    insert_twins(3 * (sampled + 10))
    _ = output("analyze twins {if keeps_edits { "" } else { "--edits 0" }}")
    if is_emptied { _ = output("delete twins") }
    insert_twins(3 * added)

    third = added + if is_emptied { 0 } else { sampled + 10 }
    condition = "a < 2 and b >= 0"
    printed = explained("twins", condition)
    expect printed.starts_with("twins: {3 * third} rows; sampled {3 * (sampled + 10)} of ")
    expect printed.contains("independence would give {(2 * third).with_noun("row", "rows")}\n")
    expect figures_for("twins", condition)
      == [2, 2, 3].map(thirds => (thirds * third, thirds * third))
  })
}
