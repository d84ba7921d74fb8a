// Each table has a file of blocks. Blocks are only ever added, so a kill can't harm those that the
// catalog points to, and a reader can go on with the ones that it started from.
part writable_files

import file_details
import io
import ./checksums
import ./folders { Folder }
import ./problems { Problem }

// Where a block is in its file.
pub data Block { at: Size, size: Size }

// A file that's open to read its blocks.
pub type TableFile { file: io.File }

fn file_name(number: Int) -> Text { "table-{number}.blocks" }

// Returns the numbers of the table files in the folder, and ignores any other files.
pub fn list(folder: Folder) -> List<Int> {
  folder.list_names().filter_map(name => {
    number = try name.trim_prefix("table-").trim_suffix(".blocks").to_int()
    if name == file_name(number) { number } else { none }
  })
}

pub fn is_empty(folder: Folder, number: Int) -> Bool { folder.open(file_name(number)).size() == 0 }

pub fn remove(folder: Folder, number: Int) { folder.remove(file_name(number)) }

pub fn open_to_read(folder: Folder, number: Int) -> TableFile {
  TableFile { file: folder.open(file_name(number)) }
}

// A file that can't be opened or read counts as damaged, since that's only its own table's trouble.
fn unusable(error: io.Error) -> Problem { Problem.damaged("{error}") }

fn TableFile.cut_short(self) -> Problem { Problem.damaged("{@file.name} has been cut short") }

pub fn TableFile.damage_at(self, block: Block) -> Problem {
  Problem.damaged("{@file.name} is damaged in the block at byte {block.at}")
}

pub fn TableFile.read(self, block: Block) -> List<u8> {
  found = @file.read_exact(block.at, block.size) catch error { fail unusable(error) }
  var stored = found else fail @cut_short()
  payload_size = checksums.verified(stored)?.size else fail @damage_at(block)
  stored.truncate(payload_size)
  stored
}
