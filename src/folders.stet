// A command opens its database's folder once, and reaches every file through that. So it keeps to
// one database, even if another takes the folder's name.
import file_details
import io
import unix { Metadata }

pub type Folder { path: Path, opened: io.Folder }

pub fn open_to_read(path: Path) -> Folder { Folder { path, opened: io.Folder.open_to_read(path) } }

pub fn open_to_edit(path: Path) -> Folder { Folder { path, opened: io.Folder.open_to_edit(path) } }

pub fn open_or_create(path: Path) -> Folder {
  Folder { path, opened: io.Folder.open_or_create(path) }
}

// Waits until no other command has the folder locked.
pub fn Folder.lock(self) -> io.Lock { @opened.lock() }

// Makes the folder's names outlast a power cut.
pub fn Folder.sync(self) { @opened.sync() }

pub fn Folder.list_names(self) -> List<Text> { @opened.list_names() }

pub fn Folder.read(self, name: Str) -> List<u8> { @opened.read(@locate(name)) }

pub fn Folder.save(self, name: Str, contents: [u8]) { @opened.save(@locate(name), contents) }

pub fn Folder.open(self, name: Str) -> io.File { @opened.open(@locate(name)) }

// The file has to exist.
pub fn Folder.open_to_write(self, name: Str) -> io.File {
  @opened.open_to_write(@locate(name), create: false)
}

pub fn Folder.metadata(self, name: Str) -> Metadata? {
  file_details.metadata_in(@opened, @locate(name))
}

// The name has to be free. The file gets the permissions, owner and group of the one that it's
// `replacing`, if any.
pub fn Folder.create_new(self, name: Str, replacing: Str?) -> io.File {
  former = replacing else return @opened.create_new(name, none)

  // The mode only counts if the former file has disappeared.
  @opened.create_new(name, @locate(former), mode: 0o600)
}

// These two act on the name itself, even if it's a symbolic link.
pub fn Folder.remove(self, name: Str, durable: Bool = true) { @opened.remove(name, durable) }

pub fn Folder.rename(self, from: Str, to: Str) { @opened.rename(from, to) }

// Returns where a file is below the folder. `opened` follows no symbolic link, but the file may
// have been put in a subfolder, with a link to it.
fn Folder.locate(self, name: Str) -> Text {
  if @opened.stat(name)?.kind != some(:link) { return name }

  // Links can only be resolved by path, so that has to lead to this folder still.
  target = file_details.resolve_inside_text(@path, name, :follow)
  @check_in_place()
  target
}

// Fails if the folder has been moved, replaced or removed since it was opened.
pub fn Folder.check_in_place(self) {
  is_in_place =
    io.stat(@path) is some(named) and @opened.stat() is some(own) and named.is_same_file(own)
  if not is_in_place { fail io.error(@path, :changed) }
}
