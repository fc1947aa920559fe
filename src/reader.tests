import random
import sim

const two_rails: List<Text> = ["A", "B"]

fn shown(read: Capture) -> Text { "{read.times} {read.rails}" }

fn Reader.outcome(edit self, text: [u8]) -> Text {
  @read((at, edit into) => {
    part = text[at..].first_items(into.size)
    into[..part.size].copy_from(part)
    part.size
  }) catch e {
    return e.text()
  }

  shown(@capture)
}

fn plain_outcome(text: [u8], names: [Text]) -> Text {
  shown(capture.parse(text, names) catch e { return e.text() })
}

test "a file reads the same wherever its pieces end" {
  texts = [
    "",
    "\n",
    "time_us,A,B",
    "time_us,A,B\n",
    "time_us,A,B\n1,2,3",
    "time_us,A,B\n1,2,3\n1,2,3\n",
    "\u{feff}time_us, B,note,A\r\n0, +1,a long note, 2\r\n\r\n 7 ,3,,4\r\n8,-5,,6",
    "time_us,A,B\n1,2,3\n\n\n2,3,4\n3,4\n",
  ]

  piece_size = each(1..40)
  var reader = Reader.new(two_rails, piece_size)
  for text in texts {
    expect reader.outcome(text) == plain_outcome(text, two_rails)
  }
}

// Writes a capture in one of many styles, with levels that hold for a while and then jump.
fn any_capture(names: [Text], row_count: Int) -> List<u8> {
  (comma, ending) = (sim.one_of([",", ",", ", "]), sim.one_of(["\n", "\n", "\r\n"]))
  notes = sim.one_of(["", ",ok", ",1.5|,|,-|,{"long".repeat(16)}"]).split('|').map(note => "{note}")
  heading = if notes[0] == "" { "" } else { ",note" }
  var text = "time_us,{names.reversed().join(",")}{heading}{ending}"

  var time = sim.one_of([0, -300, 9900, 99_999_900, 1_700_000_000_000_000, 9_999_999_999_999_900])
  var levels = List.filled(names.size, 0), rng = random.new(Sim.below(1000))
  (noise, calm) = (sim.one_of([0, 4, 30]), sim.one_of([3, 50, 1000]))
  for _ in 0..row_count {
    if rng.below(calm) == 0 {
      levels[rng.below(names.size)] = sim.one_of([0, 600, 1000, 3300, -5000, 12_000, 100_000_000])
    }

    time += 1 + rng.below(3)
    cells = levels.map(level => "{comma}{level + rng.below(2 * noise + 1) - noise}")
    text.add("{time}{cells.join("")}{notes[rng.below(notes.size)]}{ending}")
  }

  var bytes = text.into_bytes()
  for _ in 0..sim.one_of([0, 0, 1, 2]) {
    bytes[rng.below(bytes.size)] = "09-+, \r\n./:\0".bytes[Sim.below(12)]
  }

  bytes.truncate(bytes.size - sim.one_of([0, 0, 1, 2]))
  bytes
}

test "generated captures read as the plain parser reads them" (size: u8) {
  names = List.filled_by(sim.one_of([1, 2, 6, 7, 14, 15]), r => "R{r}")
  var reader = Reader.new(names, sim.one_of([100, 5000, usual_piece_size]))
  for _ in 0..3 {
    text = any_capture(names, Int(size) * 3)
    expect reader.outcome(text) == plain_outcome(text, names)
  }
}
