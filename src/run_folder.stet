// A run's folder, which is held open. Its path may be given to another run at any time, and even be
// given back, so only this module has it.
import file_details
import io

pub type RunFolder { held: io.Folder, path: Path }

// A file couldn't be reached in the folder, since another has taken its place.
pub data Changed {}

pub fn RunFolder.open(path: Path) -> RunFolder fails io.Error {
  // The check against the program's limits denies a link that's pointed elsewhere at that instant.
  held = io.Folder.open_to_read(path) catch io.Error { reason: :denied, .. } {
    io.Folder.open_to_read(path)
  }

  RunFolder { held, path }
}

pub fn RunFolder.list_names(self) -> List<Text> fails io.Error {
  claim if succeeds {
    any io.Folder.list_names(from, below) returned names {
      identical(from, @held) and below == "" and result == names
    }
  }

  @held.list_names()
}

// A link to a folder doesn't count.
pub fn RunFolder.has_subfolder(self, name: Str) -> Bool fails io.Error {
  @held.stat(name)?.kind == :folder
}

pub fn RunFolder.name_of(self, name: Str) -> Text { @held.name_of(name) }

// Opens one of the folder's files, or the one that a link leads to within the folder.
pub fn RunFolder.open_file(self, name: Str) -> io.File fails io.Error | Changed {
  claim if succeeds { result.name == @name_of(name) }

  // The file was opened in the held folder, or else it's the same file as one that was found there.
  claim before io.Folder.open(from, opened) { identical(from, @held) and opened == name }
  claim before io.Folder.stat(from, _) { identical(from, @held) }
  claim if succeeds {
    io.Folder.open returned _ or any io.File.stat returned opened {
      any io.Folder.stat returned found { found is some(file) and file.is_same_file(opened) }
    }
  }

  (@held.open(name) catch io.Error { reason: :link, .. } { @open_link(name) }) catch io.Error(e) {
    if not @is_in_place() { fail Changed {} }
    fail e
  }
}

// An open folder follows no link, so this has to go by the path. It then makes sure that the file
// is the one that the held folder has, where the link ends.
fn RunFolder.open_link(self, name: Str) -> io.File fails io.Error | Changed {
  file = io.open("{@path}/{name}")
  if not @is_in_place() { fail Changed {} }
  target = file_details.resolve_inside_text(@path, name, :follow)
  if not are_same_file(@held.stat(target), file.stat()) { fail Changed {} }
  io.File.of(file.into_handle(), @name_of(name))
}

// Whether the path still leads to the held folder.
fn RunFolder.is_in_place(self) -> Bool fails io.Error {
  are_same_file(io.stat(@path), @held.stat())
}

fn are_same_file(first: io.Stat?, second: io.Stat?) -> Bool {
  first is some(a) and second is some(b) and a.is_same_file(b)
}
