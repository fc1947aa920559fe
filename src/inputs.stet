// Reads the rail specification and the captures from their files.
import io
import ./capture { Damaged }
import ./design { Design }
import ./format { is_capture }
import ./reader { Reader }
import ./run_folder { RunFolder }

// The message names the file, and says what's wrong with it.
pub data Unreadable { message: Text }

// Returns the design without the rails in `left_out`. Unless that's refused, `warn` gets a message
// for each of them.
pub fn read_design(path: Path, shown_as: Str, left_out: [Text], warn: fn(Str)) -> Design
    fails Unreadable {
  claim if succeeds { result.has_none_of(left_out) and result.rails.size > 0 }
  claim if succeeds {
    any design.parse returned whole {
      result.is_remainder_of(whole, left_out)
        and (left_out.size > 0 or result == whole)
        and every name in left_out {
          any rail in whole.rails { rail.name == name }
        }
    }
  }

  text = io.read_text(path) catch e { fail Unreadable { message: "{e.unquoted()}" } }
  whole = design.parse(text) catch e { fail Unreadable { message: "{shown_as}: {e}" } }
  for name in left_out {
    if not whole.rails.any(rail => rail.name == name) {
      fail Unreadable { message: "{shown_as}: there's no rail named {name} to leave out" }
    }
  }

  remainder = whole.without(left_out)
  if remainder.rails.is_empty() {
    fail Unreadable { message: "{shown_as}: every rail is left out" }
  }

  for rail in whole.rails {
    if left_out.has(rail.name) { warn("{rail.name}: rail left out") }
  }

  remainder
}

pub fn open_folder(path: Path) -> RunFolder fails Unreadable {
  RunFolder.open(path) catch e { fail Unreadable { message: "{e.unquoted()}" } }
}

// Returns the names of the folder's captures, in order. A folder with none is more likely a mistake
// than a good run, so it's refused. Before that, `warn` gets a message for each subfolder.
pub fn list_captures(folder: RunFolder, shown_as: Str, warn: fn(Str)) -> List<Text>
    fails Unreadable {
  claim if succeeds { result.size > 0 }
  claim if succeeds {
    any RunFolder.list_names(listed) returned all {
      identical(listed, folder)
        and result == all.filter(name => name.bytes.ends_with_no_case_ascii(".csv"))
    }
  }

  var names = folder.list_names() catch e { fail Unreadable { message: "{e.unquoted()}" } }
  for name in names {
    if not is_capture_name(name) { warn_if_subfolder(folder, name, warn) }
  }

  names.retain(name => is_capture_name(name))
  if names.is_empty() {
    fail Unreadable { message: "{shown_as}: there are no .csv files" }
  }

  names
}

fn is_capture_name(name: Str) -> Bool { name.bytes.ends_with_no_case_ascii(".csv") }

// A name that can't be looked up may be a subfolder's, so it gets a warning too.
fn warn_if_subfolder(folder: RunFolder, name: Str, warn: fn(Str)) {
  is_subfolder = folder.has_subfolder(name) catch e {
    warn("{e.unquoted()}")
    return
  }

  if is_subfolder { warn("{name}: subfolder left out") }
}

// Whether every read of this capture so far has agreed with `contents`.
pub spec fn holds(folder: RunFolder, name: Str, contents: [u8]) -> Bool {
  io.holds(folder.name_of(name), contents)
}

pub spec fn has_failed_to_read() -> Bool {
  RunFolder.open_file failed _ or read_file failed io.Error(_)
}

// Leaves the capture in `reader.capture`.
pub fn read_capture(folder: RunFolder, name: Str, edit reader: Reader) fails Unreadable {
  claim reader.capture.rails.size == old reader.capture.rails.size
  claim if succeeds { reader.capture.times.size > 0 }
  claim reader.names == old reader.names and reader.floors == old reader.floors
  claim every contents: List<u8> {
    if succeeds and holds(folder, name, contents) { reader.capture.is_from(contents, reader.names) }
  }

  // What's read is the file that this folder has, and not another that has the same path.
  claim before read_file(file, _) {
    any RunFolder.open_file(from, wanted) returned opened {
      identical(from, folder) and wanted == name and identical(opened, file)
    }
  }

  // A good capture is only refused if its file couldn't be opened or read.
  claim every contents: List<u8> {
    if fails and holds(folder, name, contents) and is_capture(contents, reader.names) {
      has_failed_to_read()
    }
  }

  read_file(folder.open_file(name), edit reader) catch failure {
    match failure {
      io.Error(e) => fail Unreadable { message: "{e.unquoted()}" }
      Damaged(e) => fail Unreadable { message: "{name}: {e}" }
      run_folder.Changed(_) => fail Unreadable {
        message: "{name}: the run changed while it was read",
      }
    }
  }
}

fn read_file(file: io.File, edit reader: Reader) fails io.Error | Damaged {
  claim never uses files except [files.read]
  claim every contents: List<u8> {
    if succeeds and io.holds(file.name, contents) { reader.capture.is_from(contents, reader.names) }
  }

  claim every contents: List<u8> {
    if fails Damaged and io.holds(file.name, contents) { not is_capture(contents, reader.names) }
  }

  // If the file is seen to change, nothing is left of the first attempt.
  claim if succeeds {
    io.File.fail_if_changed returned _
      or any io.File.read_all returned bytes { reader.capture.is_from(bytes, reader.names) }
  }

  claim if fails Damaged(_) {
    io.File.fail_if_changed returned _
      or any io.File.read_all returned bytes { not is_capture(bytes, reader.names) }
  }

  // Damage only counts once the file is known not to have changed.
  damage: Damaged? = file.fail_if_changed(() => {
    reader.read(file) catch Damaged(e) { return some(e) }
    none
  }) catch _ {
    // This copes with a file that's being written, and reports any other failure again.
    reader.read_whole(file.read_all())
    none
  }

  if damage is some(e) { fail e }
}
