// A command opens its database's folder once, and reaches every file through that. So it keeps to
// one database, even if another takes the folder's name.
import file_details
import io

pub type Folder { path: Path, pub readonly opened: io.Folder }

pub fn open_to_read(path: Path) -> Folder { Folder { path, opened: io.Folder.open_to_read(path) } }

pub fn open_to_edit(path: Path) -> Folder { Folder { path, opened: io.Folder.open_to_edit(path) } }

pub fn open_or_create(path: Path) -> Folder {
  Folder { path, opened: io.Folder.open_or_create(path) }
}

// Returns where a file is below the folder. `opened` follows no symbolic link, but the file may
// have been put in a subfolder, with a link to it.
pub fn Folder.locate(self, name: Str) -> Text {
  if @opened.stat(name)?.kind != some(:link) { return name }

  // Links can only be resolved by path, so that has to lead to this folder still.
  target = file_details.resolve_inside_text(@path, name, :follow)
  @check_in_place()
  target
}

// Fails if the folder has been moved, replaced or removed since it was opened.
pub fn Folder.check_in_place(self) {
  is_in_place =
    io.stat(@path) is some(named) and @opened.stat() is some(own) and named.is_same_file(own)
  if not is_in_place { fail io.error(@path, :changed) }
}
