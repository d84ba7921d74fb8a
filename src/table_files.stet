// Each table has a file of blocks. Blocks are only ever added, so a kill can't harm those that the
// catalog points to, and a reader can go on with the ones that it started from.
import io
import ./checksums
import ./folders { Folder }
import ./problems { Problem }

// Where a block is in its file.
pub data Block { at: Size, size: Size }

pub type TableFile { file: io.File, pub readonly number: Int, pub readonly end: Size }

fn file_name(number: Int) -> Text { "table-{number}.blocks" }

fn open(folder: Folder, number: Int) -> io.File {
  folder.opened.open(folder.locate(file_name(number)))
}

// Returns the numbers of the table files in the folder, and ignores any other files.
pub fn list(folder: Folder) -> List<Int> {
  folder.opened.list_names().filter_map(name => {
    number = try name.trim_prefix("table-").trim_suffix(".blocks").to_int()
    if name == file_name(number) { number } else { none }
  })
}

pub fn is_empty(folder: Folder, number: Int) -> Bool { open(folder, number).size() == 0 }

pub fn remove(folder: Folder, number: Int) { folder.opened.remove(file_name(number)) }

// `end` is where the committed blocks end.
pub fn open_to_read(folder: Folder, number: Int, end: Size) -> TableFile {
  TableFile { file: open(folder, number), number, end }
}

// Drops whatever an unfinished command left after the committed blocks.
pub fn open_to_write(folder: Folder, number: Int, end: Size) -> TableFile {
  claim if succeeds { result.number == number and result.end == end }
  claim before Folder.locate(_, name) { name == file_name(number) }
  claim before io.Folder.open_to_write(_, name, _, _, _) {
    last Folder.locate returned located and name == located
  }

  claim if succeeds {
    any io.Folder.open_to_write returned opened { result.file.name == opened.name }
  }

  claim before io.File.resize(_, size) { size == end }

  {
    file = folder.opened.open_to_write(folder.locate(file_name(number)), create: false)
    size = file.size()
    if size < end { fail cut_short(file) }
    if size > end { file.resize(end) }
    TableFile { file, number, end }
  } catch io.Error(error) {
    fail unusable(error)
  }
}

// The number mustn't be one that the catalog uses. If the file is to take over a table's rows,
// `replacing` is the number of the one that has them, whose permissions, owner and group it gets.
pub fn create(folder: Folder, number: Int, replacing: Int?) -> TableFile {
  claim if succeeds { result.number == number and result.end == 0 }
  claim if succeeds {
    any io.Folder.create_new(_, name, _, _, _) returned made {
      name == file_name(number) and result.file.name == made.name
    }
  }

  // The file's name has to outlast a power cut, as well as its blocks.
  claim if succeeds {
    after io.Folder.create_new returned _ { io.Folder.sync returned _ }
  }

  // What a killed command left under this name may be open to others, so it isn't used again.
  folder.opened.remove(file_name(number), durable: false)
  file = if replacing is some(former) {
    // The mode only counts if the former file has disappeared.
    folder.opened.create_new(file_name(number), folder.locate(file_name(former)), mode: 0o600)
  } else {
    folder.opened.create_new(file_name(number), none)
  }

  folder.opened.sync()
  TableFile { file, number, end: 0 }
}

// A file that can't be opened or read counts as damaged, since that's only its own table's trouble.
fn unusable(error: io.Error) -> Problem { Problem.damaged("{error}") }

fn cut_short(file: io.File) -> Problem { Problem.damaged("{file.name} has been cut short") }

pub fn TableFile.damage_at(self, block: Block) -> Problem {
  Problem.damaged("{@file.name} is damaged in the block at byte {block.at}")
}

pub fn TableFile.read(self, block: Block) -> List<u8> {
  found = @file.read_exact(block.at, block.size) catch error { fail unusable(error) }
  var stored = found else fail cut_short(@file)
  payload_size = checksums.verified(stored)?.size else fail @damage_at(block)
  stored.truncate(payload_size)
  stored
}

pub fn TableFile.append(edit self, take payload: List<u8>) -> Block {
  // A block goes after all the others, and the file's end covers it.
  claim before io.File.write_at(file, at, _) { file.name == old @file.name and at == old @end }
  claim if succeeds { result.at == old @end and @end == result.at + result.size }
  claim @number == old @number and @file.name == old @file.name

  stored = checksums.with_checksum(payload)
  block = Block { at: @end, size: stored.size }
  @file.write_at(block.at, stored)
  @end += stored.size
  block
}

pub fn TableFile.sync(self) {
  claim if succeeds {
    any io.File.sync(file) returned _ { file.name == @file.name }
  }

  @file.sync()
}
