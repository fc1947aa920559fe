import random
import sim
import system { FakeDisk }
import ./design
import ./violations

with Fs, Disk, FileInfo, FileControl = FakeDisk.new()

const two_rails: List<Text> = ["A", "B"]

fn shown(read: Capture) -> Text { "{read.times} {read.rails}" }

fn Reader.read_text(edit self, text: [u8]) {
  Fs.files["capture.csv"] = copy text
  @read(io.open("capture.csv")) catch io.Error(e) { panic("the fake disk failed: {e}") }
}

fn Reader.outcome(edit self, text: [u8]) -> Text {
  @read_text(text) catch e { return e.text() }
  shown(@capture)
}

fn plain_outcome(text: [u8], names: [Text]) -> Text {
  shown(capture.parse(text, names) catch e { return e.text() })
}

test "a file reads the same wherever its pieces end" {
  texts = [
    "",
    "\n",
    "time_us,A,B",
    "time_us,A,B\n",
    "time_us,A,B\n1,2,3",
    "time_us,A,B\n1,2,3\r",
    "time_us,A,B\n1,2,3\r\n \t ",
    "time_us,A,B\n1,2,3\n2,3,4                ",
    "time_us,A,B\n1,2,3\n1,2,3\n",
    "\u{feff}time_us, B,note,A\r\n0, +1,a long note, 2\r\n\r\n 7 ,3,,4\r\n8,-5,,6",
    "\u{feff}time_us, B,note,A\r\n0, +1,a long note, 2\r\n\r\n 7 ,3,,4\r\n8,-5,,6\r\n",
    "time_us,A,B\n1,2,3\n\n\n2,3,4\n3,4\n",
  ]

  piece_size = each(1..40)
  var reader = Reader.new(two_rails, piece_size: piece_size)
  for text in texts {
    expect reader.outcome(text) == plain_outcome(text, two_rails)
  }
}

// Writes a capture in one of many styles, with levels that hold for a while and then jump.
fn any_capture(names: [Text], row_count: Int) -> List<u8> {
  (comma, ending) = (sim.one_of([",", ",", ", "]), sim.one_of(["\n", "\n", "\r\n"]))
  notes = sim.one_of(["", ",ok", ",\"ok\"|,6\" lead", ",1.5|,|,-|,{"long".repeat(16)}"])
    .split('|')
    .map(note => "{note}")
  heading = if notes[0] == "" { "" } else { ",note" }
  var text = "time_us,{names.reversed().join(",")}{heading}{ending}"

  var time = sim.one_of([0, -300, 9900, 99_999_900, 1_700_000_000_000_000, 9_999_999_999_999_900])
  var levels = List.filled(names.size, 0), rng = random.new(Sim.below(1000))
  (noise, calm) = (sim.one_of([0, 4, 30]), sim.one_of([3, 50, 1000]))
  for _ in 0..row_count {
    if rng.below(calm) == 0 {
      levels[rng.below(names.size)] = sim.one_of([0, 600, 1000, 3300, -5000, 12_000, 100_000_000])
    }

    time += 1 + rng.below(3)
    cells = levels.map(level => "{comma}{level + rng.below(2 * noise + 1) - noise}")
    text.add("{time}{cells.join("")}{notes[rng.below(notes.size)]}{ending}")
  }

  var bytes = text.into_bytes()
  for _ in 0..sim.one_of([0, 0, 1, 2]) {
    bytes[rng.below(bytes.size)] = "09-+, \r\n./:\0\"".bytes[Sim.below(13)]
  }

  bytes.truncate(bytes.size - sim.one_of([0, 0, 1, 2]))
  bytes
}

test "generated captures read as the plain parser reads them" (size: u8) {
  names = List.filled_by(sim.one_of([1, 2, 6, 7, 14, 15]), r => "R{r}")
  var reader = Reader.new(names, piece_size: sim.one_of([100, 5000, usual_piece_size]))
  for _ in 0..3 {
    text = any_capture(names, Int(size) * 3)
    expect reader.outcome(text) == plain_outcome(text, names)
  }
}

// Two rails with floors of 900 and 11,000 mV. A's is its threshold, and B's its brownout level.
fn board(extra: Str = "") -> design.Design {
  limits = "ramp_from 100 mV\nmin_slope 0 mV/ms\nmax_slope 900000 mV/ms\nbrownout_duration 0 us"
  design.parse("""
    rail A
    threshold 900 mV
    brownout_level 800 mV
    {extra}
    {limits}
    rail B
    threshold 9000 mV
    brownout_level 11000 mV
    {extra}
    {limits}
    order A B
    """) catch _ {
    panic("the board is valid")
  }
}

// Checks that skipping rows changes nothing that's reported, and returns how many were kept.
fn check_thinned(rows: [Text], piece_size: Size = usual_piece_size) -> Size {
  (rules, text) = (board(), "time_us,A,B\n" + rows.join(""))
  var reader = Reader.new(two_rails, rules.rails.map(rail => rail.floor()), piece_size)
  whole = capture.parse(text, two_rails) catch e {
    expect reader.outcome(text) == e.text()
    return 0
  }

  reader.read_text(text)
  expect violations.find(rules, reader.capture) == violations.find(rules, whole)
  guarded = board("max_fallback 1 mV")
  expect violations.find(guarded, reader.capture) == violations.find(guarded, whole)
  reader.capture.times.size
}

// A power-on, and then rows that hold.
fn holding(count: Size, first_time: Int, a: Int = 950) -> List<Text> {
  List.filled_by(count, i => match i {
    0 => "{first_time},0,0\n"
    1 => "{first_time + 3},{a},0\n"
    else => "{first_time + 3 * i},{a + i % 5},{12_000 - i % 3}\n"
  })
}

const first_times = [10_000, 9000, -1500, 99_998_000, 1_700_000_099_998_000]

test "most of a settled board's rows are skipped" {
  expect check_thinned(holding(3000, each(first_times), each(950, 998))) < 300
}

test "a capture that's cut within a row is refused, even if the row is settled" {
  whole = "time_us,A,B\n" + holding(900, 10_000).join("")
  floors = board().rails.map(rail => rail.floor())
  var reader = Reader.new(two_rails, floors, each(700, usual_piece_size))
  for size in whole.size - 2000..whole.size {
    text = whole[..size]
    if text.ends_with("\n") {
      reader.read_text(text)
    } else {
      expect reader.outcome(text).starts_with("line {text.lines().size}: ")
    }
  }
}

test "one odd row among settled ones is never missed" (position: u16, style: u8) {
  first_time = first_times[style % first_times.size]
  var rows = holding(900, first_time)
  at = 2 + position % 898
  time = first_time + 3 * at
  odd_rows = [
    "{time},799,12000\n",
    "{time},900,11000\n",
    "{time},950,10999\n",
    "{time},-95,12000\n",
    "{time - 3},950,12000\n",
    "{time + 3},950,12000\n",
    "{time + 100_000_000},950,12000\n",
    "{time},9:0,12000\n",
    "{time},950;12000\n",
    "{time},950,12000,",
    "{time},95,012000\n",
    "\n",
  ]

  rows[at] = sim.one_of(odd_rows)
  _ = check_thinned(rows, sim.one_of([700, 6000, usual_piece_size]))
}

test "rails that rise and sag at random have the same violations" (seed: u32) {
  var rng = random.new(seed), a = 0, b = 0
  rows = List.filled_by(1500, i => {
    if rng.below(150) == 0 { a = [0, 799, 800, 899, 900, 950, 950, 1000][rng.below(8)] }
    if rng.below(150) == 0 { b = [0, 9000, 10_999, 11_000, 12_000, 19_999][rng.below(6)] }
    "{10_000 + i},{a + rng.below(2)},{b + rng.below(2)}\n"
  })

  _ = check_thinned(rows, sim.one_of([700, usual_piece_size]))
}

// Reads a line a byte at a time, and says whether it meets a comma or the end inside a quoted cell.
fn breaks_quoted_cell(line: Str) -> Bool {
  var has_begun = false, is_quoted = false, is_inside = false
  for byte in concat([line, ","]) {
    if byte == ',' {
      if is_inside { return true }
      (has_begun, is_quoted) = (false, false)
    } else if not byte.is_space() {
      if not has_begun { (has_begun, is_quoted) = (true, byte == '"') }
      if is_quoted and byte == '"' { is_inside = not is_inside }
    }
  }

  false
}

test "a spare cell is refused exactly if its quote is left open, in any line and column" (
  picks: List<u8>,
  is_last_column: Bool,
) {
  cell = picks.first_items(6).map(n => ["\"", "\"", "\"", " ", "\t", "x", "7"][n % 7]).join("")

  // The long one keeps its rows from the decoder.
  (usual, ending) = (sim.one_of(["7", `"ok"`, "x".repeat(60)]), sim.one_of(["\n", "\r\n"]))
  first_odd = sim.one_of([0, 1, 2, 700, 900])
  lines = (["time_us,A,B\n"] + holding(900, 10_000)).map(line => line.trim_end())
  text = List
    .filled_by(lines.size, i => {
      (start, rest) = lines[i].cut(',')
      spare = if i >= first_odd { cell } else { usual }
      if is_last_column {
        "{lines[i]},{spare}{ending}"
      } else {
        "{start},{spare},{rest else ""}{ending}"
      }
    })
    .join("")

  var reader = Reader.new(two_rails, board().rails.map(rail => rail.floor()))
  outcome = reader.outcome(text)
  if breaks_quoted_cell(cell) {
    expect outcome.starts_with("line {first_odd + 1}: cells can't be quoted")
  } else {
    expect outcome.starts_with("[10000, ")
  }
}
