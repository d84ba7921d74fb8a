// The databases that tests of several subjects start from, and the commands that they try on them.
import server/scenarios { read_file_bytes, write_file }
import ../main { with_tool }
import ./helpers { insert_ids, long_text, output }

pub const people = "id,town\n1,Leeds\n2,York\n3,\n4,Leeds\n"

// Runs the scene on a database that has the table people. more.csv has more rows for it.
pub fn with_people(scene: fn()) {
  with_tool(() => {
    _ = output("create people id:int town:text")
    _ = output("insert people", people)
    write_file("more.csv", "id,town\n5,Hull\n6,York\n")
    scene()
  })
}

// The table has statistics, and an edit that they don't know of.
pub fn with_stale_people(scene: fn()) {
  with_people(() => {
    _ = output("analyze people")
    _ = output("insert people", "id,town\n8,Bath\n")
    scene()
  })
}

// Makes a table that was sampled with `rows` rows, and has had `edit_count` more since.
pub fn add_edited_table(name: Str, rows: Size, edit_count: Size) {
  _ = output("create {name} id:int")
  insert_ids(name, rows)
  _ = output("analyze {name}")
  insert_ids(name, edit_count)
}

// Each of 20 postal codes has 10 rows, and each of 5 towns has 4 of the codes.
pub fn with_addresses(scene: fn()) {
  towns = ["Bath", "Hull", "Leeds", "Wells", "York"]
  with_tool(() => {
    _ = output("create addresses town:text code:int")
    rows = List.filled_by(200, row => "{towns[row % 5]},{row % 20}\n")
    _ = output("insert addresses", "town,code\n{rows.join("")}")
    _ = output("analyze addresses")
    scene()
  })
}

// Each of 8 towns has 5 codes in a row, and each code has 2 rows. The 4 depots take codes in turn.
pub fn with_depots(scene: fn()) {
  towns = ["York", "Bath", "Leeds", "Derby", "Wells", "Ely", "Ripon", "Hull"]
  rows = List.filled_by(80, row => "{towns[row / 10]},{(row / 2 + 1) % 4},{row / 2 + 1}\n")
  with_tool(() => {
    _ = output("create people town:text depot:int code:int")
    _ = output("insert people", "town,depot,code\n{rows.join("")}")
    _ = output("analyze people --common 0 --buckets 1")
    scene()
  })
}

// The table wide has never been sampled, and has a long row between two short ones.
pub fn with_wide_table(scene: fn()) {
  with_tool(() => {
    _ = output("create wide id:int pad:text")
    _ = output("insert wide", "id,pad\n1,a\n0,{long_text()}\n2,b\n")
    scene()
  })
}

// The table wide has been sampled and edited. It moves if it loses the long text in its last row.
pub fn with_long_row(scene: fn()) {
  with_tool(() => {
    _ = output("create wide id:int pad:text")
    _ = output("insert wide", "id,pad\n1,a\n2,b\n")

    // The long row's space would still be in use if its edits were kept, so others outnumber them.
    _ = output("analyze wide --edits 2")
    _ = output("insert wide", "id\n{List.filled_by(20, id => "{id + 3}\n").join("")}")
    _ = output("insert wide", "id,pad\n0,{long_text()}\n")
    expect read_file_bytes("db/table-2.blocks") is none
    scene()
  })
}

// The long row is gone, but a bucket has its text at both ends. That keeps most of the file in use
// until the next sample, which moves the table.
fn with_long_bucket(scene: fn()) {
  with_long_row(() => {
    _ = output("analyze wide --common 0")
    _ = output(`delete wide --where "id = 0 or id > 2"`)
    expect read_file_bytes("db/table-2.blocks") is none
    scene()
  })
}

// This leaves so much of the file unused that the table wide is moved to a new one.
pub const moving_delete = "db delete wide --where id=0"

pub type Setup = stale_people | long_row | long_bucket

// A command, with the database that it's tried on.
pub data Trial {
  command: Text,
  setup: Setup = :stale_people,
  // A file that can't be removed stays until the next commit. These are those that the command
  // stops using, if running it again would commit nothing.
  leftovers: List<Text> = [],
}

pub fn Trial.with_database(self, scene: fn()) {
  match @setup {
    :stale_people => with_stale_people(scene)
    :long_row => with_long_row(scene)
    :long_bucket => with_long_bucket(scene)
  }
}

// The commands that change the table people, and leave it there.
pub const changes: List<Trial> = [
  Trial { command: "db insert people more.csv" },
  Trial { command: "db update people --set id=7 --where id=2" },
  Trial { command: `db delete people --where "id > 2"` },
  Trial { command: "db refresh" },
  Trial { command: "db analyze people --common 1" },
  Trial { command: "db add-column people age:int" },
]

pub const writes: List<Trial> =
  changes + [Trial { command: "db drop people", leftovers: ["db/table-1.blocks"] }]

// Between them, these show all that the writes change.
pub const reads: List<Text> = [
  "db select people",
  "db stats people town",
  "db status",
  "db edits people",
]

// Each of these moves a table that has statistics, and edits that they don't know of.
pub const moves: List<Trial> = [
  Trial { command: moving_delete, setup: :long_row },
  Trial { command: "db update wide --set pad=null", setup: :long_row },
  Trial { command: "db refresh", setup: :long_bucket, leftovers: ["db/table-1.blocks"] },
]
