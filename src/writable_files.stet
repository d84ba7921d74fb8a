// Adding blocks to a table's file, which is copied first if it's shared or has to be mended.
part of table_files

pub type WritableFile {
  folder: read Folder,
  pub readonly contents: TableFile,
  pub readonly number: Int,
  pub readonly end: Size,  // Where the next block goes.
  is_locked: Bool,
  must_copy: Bool = false,  // Whether the next block goes into a copy, even if it isn't shared.
}

// A catalog's numbers start at 1, so a file with this one is removed by the next commit.
const draft_number = 0

// `end` is where the committed blocks end. Fails if the file has been cut short of that.
pub fn open_to_write(folder: Folder, number: Int, end: Size) -> WritableFile {
  from folder
  claim if succeeds { was_opened_as(result, number, end) }

  (file, is_short) = open_as_found(folder, number, end)
  if is_short { fail file.contents.cut_short() }
  file
}

// The same, but a file that has been cut short is accepted if the `needed` blocks are all whole.
// The caller has to replace the others. The first block that it adds mends the file.
pub fn open_to_mend(folder: Folder, number: Int, end: Size, needed: [Block]) -> WritableFile {
  from folder
  claim if succeeds { was_opened_as(result, number, end) }

  (file, is_short) = open_as_found(folder, number, end)
  if not is_short { return file }
  for block in needed { _ = file.contents.read(block) }

  // A block that's written past a gap could be lost for good, once a sync has failed there. A copy
  // has zeros in place of the gap.
  WritableFile { ..file, must_copy: true }
}

spec fn was_opened_as(file: WritableFile, number: Int, end: Size) -> Bool {
  file.number == number
    and file.end == end
    and any io.Folder.open_to_write returned opened { file.contents.file.name == opened.name }
}

// Also returns whether the file stops short of `end`. Whatever an unfinished command left after
// that is dropped, unless the file is shared, when those bytes may be another database's.
fn open_as_found(folder: Folder, number: Int, end: Size) -> (WritableFile, Bool) {
  from folder
  claim if succeeds { was_opened_as(result.0, number, end) }
  claim before Folder.locate(_, name) { name == file_name(number) }
  claim before io.Folder.open_to_write(_, name, _, _, _) {
    last Folder.locate returned located and name == located
  }

  claim before io.File.resize(_, size) { size == end and last WritableFile.is_own returned true }

  {
    file = folder.open_to_write(file_name(number))
    size = file.size()
    is_locked = try_to_lock(file)
    opened = WritableFile { folder, contents: TableFile { file }, number, end, is_locked }
    if size > end and opened.is_own() { opened.contents.file.resize(end) }
    (opened, size < end)
  } catch io.Error(error) {
    fail unusable(error)
  }
}

// The folder's lock only keeps out this database's other writers. A copy that's made with hard
// links has a folder of its own, so its writers can only be noticed by a lock on the file itself.
// There's no need to wait for them, since a file that's locked can be copied instead.
fn try_to_lock(file: io.File) -> Bool {
  file.lock(wait: 0s) catch io.Error { reason: :busy, .. } { return false }
  true
}

// The number mustn't be one that the catalog uses. If the file is to take over a table's rows,
// `replacing` is the number of the one that has them, whose permissions, owner and group it gets.
pub fn create(folder: Folder, number: Int, replacing: Int?) -> WritableFile {
  from folder
  claim if succeeds { result.number == number and result.end == 0 }
  claim if succeeds {
    any io.Folder.create_new(_, name, _, _, _) returned made {
      name == file_name(number) and result.contents.file.name == made.name
    }
  }

  // The file's name has to outlast a power cut, as well as its blocks.
  claim if succeeds {
    after io.Folder.create_new returned _ { io.Folder.sync returned _ }
  }

  // What a killed command left under this name may be open to others, so it isn't used again.
  folder.remove(file_name(number), durable: false)
  file = folder.create_new(file_name(number), replacing.map(former => file_name(former)))
  file.lock(wait: 0s)
  folder.sync()
  WritableFile { folder, contents: TableFile { file }, number, end: 0, is_locked: true }
}

pub fn WritableFile.append(edit self, take payload: List<u8>) -> Block {
  claim if succeeds { result.at == old @end and @end == result.at + result.size }
  claim @number == old @number and @contents.file.name == old @contents.file.name

  // Rule 11: a block never goes into a file that was found to be shared.
  claim before WritableFile.write_at_end(_, _) {
    WritableFile.is_own returned true or WritableFile.replace_with_copy returned _
  }

  claim never uses files except [
    files.read,
    WritableFile.replace_with_copy,
    WritableFile.write_at_end,
  ]

  stored = checksums.with_checksum(payload)
  if @must_copy or not @is_own() { @replace_with_copy() }
  @write_at_end(stored)
}

fn WritableFile.write_at_end(edit self, stored: [u8]) -> Block {
  // A block goes after all the others, and the file's end covers it.
  claim before io.File.write_at(file, at, _) {
    file.name == old @contents.file.name and at == old @end
  }

  claim if succeeds { result.at == old @end and @end == result.at + result.size }
  claim @number == old @number and @contents.file.name == old @contents.file.name

  block = Block { at: @end, size: stored.size }
  @contents.file.write_at(block.at, stored)
  @end += stored.size
  block
}

// Whether the file is this database's alone. A hard link to it can be made at any time, so this is
// asked before each write. Counting links would miss a command that's still writing to it, for a
// database that has just been removed, but that command has the lock.
fn WritableFile.is_own(self) -> Bool {
  named = @folder.metadata(file_name(@number)) else fail @contents.file.error(:missing)
  if not named.is_same_file(file_details.metadata_of(@contents.file)) {
    fail @contents.file.error(:changed)
  }

  named.links == 1 and @is_locked
}

const copy_chunk_bytes = 1024 * 1024

// Puts a copy of the file in its place, with zeros for whatever was cut off, and leaves the
// original to those that share it. The blocks are where they were, so this needs no commit, and a
// reader can use either.
fn WritableFile.replace_with_copy(edit self) {
  claim @number == old @number
    and @end == old @end
    and @contents.file.name == old @contents.file.name

  // Only the new file is written, and it's on the disk before it takes the name.
  claim before io.File.write_at(file, _, _) {
    any create returned made { file.name == made.contents.file.name }
  }

  claim before io.Folder.rename(_, _, _, durable, _) {
    durable and after io.File.write_at returned _ { io.File.sync returned _ }
  }

  draft = create(@folder, draft_number, replacing: @number)
  for at in 0..@end by copy_chunk_bytes {
    var chunk = List.filled(min(copy_chunk_bytes, @end - at), u8(0))
    _ = @contents.file.read_at(at, edit chunk) catch error { fail unusable(error) }
    draft.contents.file.write_at(at, chunk)
  }

  draft.contents.file.sync()
  @folder.rename(file_name(draft_number), file_name(@number))
  (@is_locked, @must_copy) = (draft.is_locked, false)
  @contents.file = io.File.of((take draft.contents.file).into_handle(), @contents.file.name)
}

pub fn WritableFile.sync(self) {
  claim if succeeds {
    any io.File.sync(file) returned _ { file.name == @contents.file.name }
  }

  @contents.file.sync()
}
