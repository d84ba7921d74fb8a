// Who may read and write a table's rows, when they go to another file.
import file_details
import io
import server/scenarios { main_host, run_command, write_file }
import ./databases { moves, moving_delete, with_people, with_wide_table }
import ./helpers { files_in, interrupt_each_operation, link_files, output, put_files }

data Access { mode: Int, user: Int, group: Int }

// Whether it lets in nobody that `limit` keeps out, apart from root, who runs the commands.
fn Access.is_within(self, limit: Access) -> Bool {
  others_may = if @group == limit.group { limit.mode & 0o77 } else { 0 }
  (@user == 0 or @user == limit.user) and @mode & 0o77 & ~others_may == 0
}

fn access_to(path: Path) -> Access? {
  found = try file_details.metadata(path, true)
  Access { mode: found.mode, user: found.user, group: found.group }
}

// The access to each file but the catalog, whose own hidden drafts hold no rows either.
fn access_to_rows() -> List<Access> {
  io.list_names("db")
    .filter(name => not name.contains("catalog"))
    .filter_map(name => access_to("db/{name}"))
}

fn set_access(path: Path, access: Access) {
  file_details.chown(path, access.user, access.group)
  file_details.chmod(path, access.mode)
}

const accesses = [
  Access { mode: 0o600, user: 0, group: 0 },
  Access { mode: 0o660, user: 7, group: 8 },
  Access { mode: 0o606, user: 0, group: 8 },
]

// Checks the files at each of the command's operations. `prepare` makes the database.
fn check_access_is_kept(command: Str, access: Access, prepare: fn()) {
  interrupt_each_operation(
    command,
    () => {
      prepare()
      set_access("db/table-1.blocks", access)
    },
    () => {
      expect access_to_rows().all(found => found.is_within(access))
    },
    outcome => {
      expect outcome.exit_code == 0 and access_to_rows() == [access]
    },
  )
}

test "a private table stays private when it's moved" with scenarios {
  with_wide_table(() => {
    file_details.chmod("db/table-1.blocks", 0o600)
    expect run_command(moving_delete).exit_code == 0
    expect access_to("db/table-2.blocks")?.mode == 0o600
  })
}

test "a table that's moved keeps its access, and never has more" with scenarios {
  (move, access) = (each(moves), each(accesses))
  move.with_database(() => {
    files = files_in("db")
    check_access_is_kept(move.command, access, () => put_files("db", files))
  })
}

test "a linked file's copy keeps its access, and never has more" with scenarios {
  access = each(accesses)
  with_people(() => {
    io.rename("db", "snap")
    check_access_is_kept("db insert people more.csv", access, () => link_files("snap", "db"))
  })
}

test "a file that a killed command left lends no access to a table" with scenarios {
  with_wide_table(() => {
    write_file("db/table-2.blocks", "unfinished")
    set_access("db/table-2.blocks", Access { mode: 0o666, user: 7, group: 8 })
    held_open = io.open("db/table-2.blocks")
    if each(false, true) {
      _ = output("create pets id:int")
    } else {
      expect run_command(moving_delete).exit_code == 0
    }

    expect access_to("db/table-2.blocks") == Access { mode: 0o644, user: 0, group: 0 }
    expect held_open.read_all() == "unfinished".bytes
  })
}

test "a user who can't keep a table's owner or group lets nobody new in" with scenarios {
  (mode, narrowed) = each((0o666, 0o666), (0o606, 0o600), (0o676, 0o666))
  with_wide_table(() => {
    file_details.chown("db", 5, 5)
    file_details.chown("db/catalog", 5, 5)
    set_access("db/table-1.blocks", Access { mode, user: 7, group: 8 })
    main_host().edit_disk(disk => { (disk.user, disk.group) = (5, 5) })
    expect run_command(moving_delete).exit_code == 0
    expect access_to_rows() == [Access { mode: narrowed, user: 5, group: 5 }]
  })
}
