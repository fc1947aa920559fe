// Reads the rail specification and the captures from their files.
import io
import ./capture { Capture }
import ./design { Design }

// The message names the file, and says what's wrong with it.
pub data Unreadable { message: Text }

pub fn read_design(path: Path, shown_as: Str) -> Design fails Unreadable {
  text = io.read_text(path) catch e { fail Unreadable { message: "{e.unquoted()}" } }
  design.parse(text) catch e { fail Unreadable { message: "{shown_as}: {e}" } }
}

// Returns the names of the folder's captures, in order. A folder with none is more likely a mistake
// than a good run, so it's refused.
pub fn list_captures(folder: Path, shown_as: Str) -> List<Text> fails Unreadable {
  claim if succeeds { result.size > 0 }

  var names = io.list_names(folder) catch e { fail Unreadable { message: "{e.unquoted()}" } }
  names.retain(name => name.bytes.ends_with_no_case_ascii(".csv"))
  if names.is_empty() {
    fail Unreadable { message: "{shown_as}: there are no .csv files" }
  }

  names
}

pub fn read_capture(folder: Path, name: Str, design: Design) -> Capture fails Unreadable {
  claim if succeeds {
    result.rails.size == design.rails.size and result.times.size > 0
  }

  bytes = io.read("{folder}/{name}") catch e { fail Unreadable { message: "{e.unquoted()}" } }
  capture.parse(bytes, design.rails.map(rail => rail.name)) catch e {
    fail Unreadable { message: "{name}: {e}" }
  }
}
