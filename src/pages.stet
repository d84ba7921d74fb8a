// A page is a block that holds rows, which are a table's own or those of its edit log. Each row has
// its size before it, so it can be skipped without being decoded.
import bytes { Anywhere, Bytes }
import cursor
import ./table_files { Block, TableFile, WritableFile }
import ./values { Row }

// A page is closed once it has this many bytes.
const full_page_bytes = 64 * 1024

pub data Page { block: Block, rows: Size }

// `width` is how many columns the table has now.
pub fn Page.read_rows(self, file: TableFile, width: Size) -> List<Row> {
  claim if succeeds { result.size == @rows }

  widened(@read_as<Row>(file), width)
}

fn widened(take rows: List<Row>, width: Size) -> List<Row> {
  // Rule 10: no row is lost, or changes its place.
  claim result.size == (old rows).size
  claim every at, row in result { values.is_widened((old rows)[at], row, width) }

  for edit row in rows { row.widen(width) }
  rows
}

pub fn Page.read_as<T: Bytes<Anywhere> + Owned>(self, file: TableFile) -> List<T> {
  claim if succeeds { result.size == @rows }

  payload = file.read(@block)
  split_rows(file, self, payload).map(encoded => decode_row<T>(file, self, encoded))
}

// Returns the rows at these positions in the page.
pub fn Page.read_chosen_rows(self, file: TableFile, width: Size, positions: [Int]) -> List<Row> {
  payload = file.read(@block)
  encoded = split_rows(file, self, payload)
  widened(positions.map(position => decode_row<Row>(file, self, encoded[position])), width)
}

fn split_rows(file: TableFile, page: Page, payload: [u8]) -> List<[u8]> {
  from payload

  var input = cursor.new(payload), rows = List<[u8]>()
  while not input.is_at_end() {
    rows.push(input.length_prefixed() catch _ { fail file.damage_at(page.block) })
  }

  if rows.size != page.rows { fail file.damage_at(page.block) }
  rows
}

fn decode_row<T: Bytes<Anywhere>>(file: TableFile, page: Page, encoded: [u8]) -> T {
  bytes.try_decode<T>(encoded) else fail file.damage_at(page.block)
}

// Packs rows into new pages at the end of a file.
pub type Packer { pages: List<Page> = [], payload: List<u8> = [], rows: Size = 0 }

// Starts after these pages. If the last has room, it's written again with the new rows, so that
// small inserts don't each leave a page.
pub fn Packer.after(file: WritableFile, pages: [Page]) -> Packer {
  if pages.last() is some(last) and last.block.size < full_page_bytes {
    return Packer {
      pages: pages[..pages.size - 1],
      payload: file.contents.read(last.block),
      rows: last.rows,
    }
  }

  Packer { pages }
}

pub fn Packer.add<T: Bytes<Anywhere>>(edit self, edit file: WritableFile, row: T) {
  @add_encoded(edit file, bytes.encode(row))
}

fn Packer.add_encoded(edit self, edit file: WritableFile, encoded: [u8]) {
  cursor.put_length_prefixed(edit @payload, encoded)
  @rows += 1
  if @payload.size >= full_page_bytes { @close_page(edit file) }
}

// Adds a page that's already in the file.
pub fn Packer.keep(edit self, edit file: WritableFile, page: Page) {
  @close_page(edit file)
  @pages.push(page)
}

fn Packer.close_page(edit self, edit file: WritableFile) {
  if @rows == 0 { return }
  @pages.push(Page { block: file.append(replace(edit @payload, [])), rows: @rows })
  @rows = 0
}

// Returns all of the table's pages.
pub fn Packer.finish(take self, edit file: WritableFile) -> List<Page> {
  @close_page(edit file)
  @pages
}

// Copies the rows of these pages into full pages of another file.
pub fn repack(source: TableFile, pages: [Page], edit target: WritableFile) -> List<Page> {
  var packer = Packer {}
  for page in pages {
    payload = source.read(page.block)
    for encoded in split_rows(source, page, payload) { packer.add_encoded(edit target, encoded) }
  }

  packer.finish(edit target)
}
