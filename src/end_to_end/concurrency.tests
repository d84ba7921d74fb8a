// Commands that run at the same time.
import server/scenarios { check_concurrent }
import ../main { with_tool }
import ./databases { moving_delete, reads, with_stale_people, with_wide_table, writes }
import ./helpers { link_files }

test "two tables can be created at once" with scenarios {
  with_tool(() => check_concurrent("db create a id:int", "db create b id:int", reads: [
    "db tables",
  ]))
}

test "two commands at once act as if one ran after the other" with scenarios {
  commands = writes.map(write => write.command)
  first = each(commands + reads)
  second = each(commands)
  with_stale_people(() => check_concurrent(first, second, reads: reads))
}

test "two columns can be added at once, and an edit of one waits or is refused" with scenarios {
  other = each("db add-column people pet:text", "db update people --set age=30 --where id=2")
  with_stale_people(() => check_concurrent("db add-column people age:int", other, reads: reads))
}

test "a table can be read while it's moved" with scenarios {
  with_wide_table(() => check_concurrent("db select wide", moving_delete))
}

test "a database and its linked copy can be used at once" with scenarios {
  first = each("db insert people more.csv", "db select people")
  second = each("snap update people --set id=7", "db delete people --where id=1")
  with_stale_people(() => {
    link_files("db", "snap")
    check_concurrent(first, second, reads: reads + ["snap select people"])
  })
}
