// A database that was written before edits were kept, or columns could be added.
import codec
import server/scenarios { read_file_bytes, write_file }
import ../main { with_tool }
import ./databases { people }
import ./helpers { explained, long_text, output }

// A version that kept no edits sampled the rows 1,Leeds and 2,York, and then inserted 3,York.
const old_catalog = [
  "824d2f5795a1080e13df30333d2f3ea07c8f90c0d6eeec83a038fcbeb7f282c5022f4918641864181e1930754670",
  "656f706c6501a1026e56af9982ad42fcfa187718380318afa202df30503b426964c0b7eb44746f776ec0d8f30183",
  "766b37a14edf0182ad42fcfa182718500202ce4b054d",
]

const old_blocks = [
  "1181f81262c1b7eb01c1d8f3454c656564731081f81262c1b7eb02c1d8f344596f726bd59c35c583ea41ba618f90",
  "82df934edf020260a205c5022f49df93f3b46db660a202af99deac01c1b7eb0101c1b7eb0202000260a202af99de",
  "ac01c1d8f3454c6565647301c1d8f344596f726b02000289e634641181f81262c1b7eb01c1d8f3454c6565647310",
  "81f81262c1b7eb02c1d8f344596f726b1081f81262c1b7eb03c1d8f344596f726b80d7c963",
]

fn with_old_database(scene: fn()) {
  with_tool(() => {
    _ = output("create people id:int town:text")
    write_file("db/catalog", codec.from_hex(old_catalog.join("")) else panic("it's hex"))
    write_file("db/table-1.blocks", codec.from_hex(old_blocks.join("")) else panic("it's hex"))
    scene()
  })
}

test "an older database's table starts keeping edits at its next sample" with scenarios {
  with_old_database(() => {
    // This moves the table, too.
    _ = output("insert people", "id,town\n4,Hull\n0,{long_text()}\n")
    _ = output("delete people --where id=0")
    expect read_file_bytes("db/table-1.blocks") is none
    _ = output("update people --set id=5 --where id=4")
    expect output("edits people") == "edit,id,town\n"
    expect explained("people", "town = 'Leeds'") == """
      people: 4 rows; sampled 2 of 2 rows, 5 edits ago

      estimate    actual  condition
             2         1  town = 'Leeds'
                          | 1 in 1 common value, of 2 sampled rows: 50%

      """

    _ = output("refresh")
    _ = output("delete people --where id=1")
    expect output("edits people") == "edit,id,town\ndeleted,1,Leeds\n"
  })
}

test "a column can be added to an older database's table" with scenarios {
  with_old_database(() => {
    _ = output("add-column people age:int")
    _ = output("update people --set age=30 --where id=2")
    expect output("select people") == "id,town,age\n1,Leeds,\n2,York,30\n3,York,\n"
    expect explained("people", "age is null").contains("\n       3         2  age is null\n")
    _ = output("refresh")
    expect explained("people", "age is null").contains("\n       2         2  age is null\n")
  })
}
