// Each table has a file of blocks. Blocks are only ever added, so a kill can't harm those that the
// catalog points to, and a reader can go on with the ones that it started from.
import file_details
import io
import ./checksums
import ./folders { Folder }
import ./problems { Problem }

// Where a block is in its file.
pub data Block { at: Size, size: Size }

pub type TableFile {
  folder: read Folder,
  file: io.File,
  pub readonly number: Int,
  pub readonly end: Size,
  is_locked: Bool = false,
  // Whether it stopped before `end` when it was opened to write.
  pub readonly was_cut_short: Bool = false,
}

// A catalog's numbers start at 1, so a file with this one is removed by the next commit.
const draft_number = 0

fn file_name(number: Int) -> Text { "table-{number}.blocks" }

// Returns the numbers of the table files in the folder, and ignores any other files.
pub fn list(folder: Folder) -> List<Int> {
  folder.list_names().filter_map(name => {
    number = try name.trim_prefix("table-").trim_suffix(".blocks").to_int()
    if name == file_name(number) { number } else { none }
  })
}

pub fn is_empty(folder: Folder, number: Int) -> Bool { folder.open(file_name(number)).size() == 0 }

pub fn remove(folder: Folder, number: Int) { folder.remove(file_name(number)) }

// `end` is where the committed blocks end.
pub fn open_to_read(folder: Folder, number: Int, end: Size) -> TableFile {
  from folder

  TableFile { folder, file: folder.open(file_name(number)), number, end }
}

// Drops whatever an unfinished command left after the committed blocks, unless the file is shared,
// when those bytes may be another database's.
pub fn open_to_write(folder: Folder, number: Int, end: Size) -> TableFile {
  from folder
  claim if succeeds { result.number == number and result.end == end }
  claim before Folder.locate(_, name) { name == file_name(number) }
  claim before io.Folder.open_to_write(_, name, _, _, _) {
    last Folder.locate returned located and name == located
  }

  claim if succeeds {
    any io.Folder.open_to_write returned opened { result.file.name == opened.name }
  }

  claim before io.File.resize(_, size) { size == end and last TableFile.is_own returned true }

  {
    file = folder.open_to_write(file_name(number))
    size = file.size()
    is_locked = try_to_lock(file)
    opened = TableFile { folder, file, number, end, is_locked, was_cut_short: size < end }
    if size > end and opened.is_own() { opened.file.resize(end) }
    opened
  } catch io.Error(error) {
    fail unusable(error)
  }
}

fn try_to_lock(file: io.File) -> Bool {
  file.lock(wait: 0s) catch io.Error { reason: :busy, .. } { return false }
  true
}

// The number mustn't be one that the catalog uses. If the file is to take over a table's rows,
// `replacing` is the number of the one that has them, whose permissions, owner and group it gets.
pub fn create(folder: Folder, number: Int, replacing: Int?) -> TableFile {
  from folder
  claim if succeeds { result.number == number and result.end == 0 }
  claim if succeeds {
    any io.Folder.create_new(_, name, _, _, _) returned made {
      name == file_name(number) and result.file.name == made.name
    }
  }

  // The file's name has to outlast a power cut, as well as its blocks.
  claim if succeeds {
    after io.Folder.create_new returned _ { io.Folder.sync returned _ }
  }

  // What a killed command left under this name may be open to others, so it isn't used again.
  folder.remove(file_name(number), durable: false)
  file = folder.create_new(file_name(number), replacing.map(former => file_name(former)))
  file.lock(wait: 0s)
  folder.sync()
  TableFile { folder, file, number, end: 0, is_locked: true }
}

// A file that can't be opened or read counts as damaged, since that's only its own table's trouble.
fn unusable(error: io.Error) -> Problem { Problem.damaged("{error}") }

pub fn TableFile.cut_short(self) -> Problem { Problem.damaged("{@file.name} has been cut short") }

pub fn TableFile.damage_at(self, block: Block) -> Problem {
  Problem.damaged("{@file.name} is damaged in the block at byte {block.at}")
}

pub fn TableFile.read(self, block: Block) -> List<u8> {
  found = @file.read_exact(block.at, block.size) catch error { fail unusable(error) }
  var stored = found else fail @cut_short()
  payload_size = checksums.verified(stored)?.size else fail @damage_at(block)
  stored.truncate(payload_size)
  stored
}

pub fn TableFile.append(edit self, take payload: List<u8>) -> Block {
  claim if succeeds { result.at == old @end and @end == result.at + result.size }
  claim @number == old @number and @file.name == old @file.name

  // Rule 11: a block never goes into a file that was found to be shared.
  claim before TableFile.write_at_end(_, _) {
    TableFile.is_own returned true or TableFile.replace_with_copy returned _
  }

  claim never uses files except [files.read, TableFile.replace_with_copy, TableFile.write_at_end]

  stored = checksums.with_checksum(payload)

  // A block that's written past a gap could be lost for good, once a sync has failed there.
  if @was_cut_short or not @is_own() { @replace_with_copy() }
  @write_at_end(stored)
}

fn TableFile.write_at_end(edit self, stored: [u8]) -> Block {
  // A block goes after all the others, and the file's end covers it.
  claim before io.File.write_at(file, at, _) { file.name == old @file.name and at == old @end }
  claim if succeeds { result.at == old @end and @end == result.at + result.size }
  claim @number == old @number and @file.name == old @file.name

  block = Block { at: @end, size: stored.size }
  @file.write_at(block.at, stored)
  @end += stored.size
  block
}

// Whether the file is this database's alone. A hard link to it can be made at any time, so this is
// asked before each write. Counting links would miss a command that's still writing to it, for a
// database that has just been removed, but that command has the lock.
fn TableFile.is_own(self) -> Bool {
  named = @folder.metadata(file_name(@number)) else fail @file.error(:missing)
  if not named.is_same_file(file_details.metadata_of(@file)) { fail @file.error(:changed) }
  named.links == 1 and @is_locked
}

const copy_chunk_bytes = 1024 * 1024

// Puts a copy of the file in its place, with zeros for whatever was cut off, and leaves the
// original to those that share it. The blocks are where they were, so this needs no commit, and a
// reader can use either.
fn TableFile.replace_with_copy(edit self) {
  claim @number == old @number and @end == old @end and @file.name == old @file.name

  // Only the new file is written, and it's on the disk before it takes the name.
  claim before io.File.write_at(file, _, _) {
    any create returned made { file.name == made.file.name }
  }

  claim before io.Folder.rename(_, _, _, durable, _) {
    durable and after io.File.write_at returned _ { io.File.sync returned _ }
  }

  draft = create(@folder, draft_number, replacing: @number)
  for at in 0..@end by copy_chunk_bytes {
    var chunk = List.filled(min(copy_chunk_bytes, @end - at), u8(0))
    _ = @file.read_at(at, edit chunk) catch error { fail unusable(error) }
    draft.file.write_at(at, chunk)
  }

  draft.file.sync()
  @folder.rename(file_name(draft_number), file_name(@number))
  (@is_locked, @was_cut_short) = (draft.is_locked, false)
  @file = io.File.of((take draft.file).into_handle(), @file.name)
}

pub fn TableFile.sync(self) {
  claim if succeeds {
    any io.File.sync(file) returned _ { file.name == @file.name }
  }

  @file.sync()
}
