// Reads the rail specification and the captures from their files.
import io
import ./capture { Damaged }
import ./design { Design }
import ./reader { Reader }

// The message names the file, and says what's wrong with it.
pub data Unreadable { message: Text }

pub fn read_design(path: Path, shown_as: Str) -> Design fails Unreadable {
  text = io.read_text(path) catch e { fail Unreadable { message: "{e.unquoted()}" } }
  design.parse(text) catch e { fail Unreadable { message: "{shown_as}: {e}" } }
}

// Returns the names of the folder's captures, in order. A folder with none is more likely a mistake
// than a good run, so it's refused.
pub fn list_captures(folder: Path, shown_as: Str) -> List<Text> fails Unreadable {
  claim if succeeds { result.size > 0 }

  var names = io.list_names(folder) catch e { fail Unreadable { message: "{e.unquoted()}" } }
  names.retain(name => name.bytes.ends_with_no_case_ascii(".csv"))
  if names.is_empty() {
    fail Unreadable { message: "{shown_as}: there are no .csv files" }
  }

  names
}

// Leaves the capture in `reader.capture`.
pub fn read_capture(folder: Path, name: Str, edit reader: Reader) fails Unreadable {
  claim reader.capture.rails.size == old reader.capture.rails.size
  claim if succeeds { reader.capture.times.size > 0 }

  read_file(io.open("{folder}/{name}"), edit reader) catch failure {
    match failure {
      io.Error(e) => fail Unreadable { message: "{e.unquoted()}" }
      Damaged(e) => fail Unreadable { message: "{name}: {e}" }
    }
  }
}

fn read_file(file: io.File, edit reader: Reader) fails io.Error | Damaged {
  // Damage only counts once the file is known not to have changed.
  damage: Damaged? = file.fail_if_changed(() => {
    reader.read((at, edit into) => file.read_at(at, edit into)) catch Damaged(e) { return some(e) }
    none
  }) catch _ {
    // This copes with a file that's being written, and reports any other failure again.
    reader.read_whole(file.read_all())
    none
  }

  if damage is some(e) { fail e }
}
