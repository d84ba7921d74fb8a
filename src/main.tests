// The command line as a whole. The tests in end_to_end/ take the commands subject by subject. All
// of them run the real main on a simulated machine.
import server/scenarios { run_command }
import ./end_to_end/databases { people, with_people }
import ./end_to_end/helpers { output }

pub fn with_tool(scene: fn()) { scenarios.run(main, autostart: false, scene) }

test "an option that's given twice is refused, and neither is dropped" with scenarios {
  (command, option) = each(
    (`delete people --where id=1 --where "town = 'Leeds'"`, "--where"),
    (`update people --set id=9 --where id=1 --where "town = 'Leeds'"`, "--where"),
    (`select people --where id=1 --where "town = 'Leeds'"`, "--where"),
    ("update people --set id=9 --set town=null", "--set"),
  )

  with_people(() => {
    outcome = run_command("db {command}")
    expect output("select people") == people
    expect outcome.exit_code == 2 and outcome.stderr.contains("{option} was given twice")
  })
}

test "--help lists add-column" with scenarios {
  with_tool(() => {
    expect run_command("--help").stdout.contains("add-column TABLE COLUMN")
  })
}

test "a session with two tables, from their creation to a drop" with scenarios {
  with_tool(() => {
    expect output("create pets id:int name:text") == "created pets\n"
    expect output("create visits pet:int day:text") == "created visits\n"
    pets = "name,id\nO'Malley,1\nRex,2\n,3\nRex,4\n\"\",5\nO'Malley,6\nRex,7\n"
    expect output("insert pets", pets) == "inserted 7 rows\n"

    refused = run_command(`db delete pets --where "id = 1" --where "id = 2"`)
    expect (refused.exit_code, refused.stdout) == (2, "") and refused.stderr.contains("twice")

    expect output("refresh --threshold 0") == "pets: sampled 7 of 7 rows\n"
    expect output("stats pets name") == """
      pets: 7 rows; sampled 7 of 7 rows, 0 edits ago

      kind     values       sampled  distinct
      missing                     1
      common   'Rex'              3
      common   'O''Malley'        2
      common   ''                 1
      total                       7         3

      """

    expect output("drop pets") == "dropped pets\n"
    expect output("tables") == "visits pet:int day:text\n"
  })
}
