// What the tests in end_to_end/ share. Those run the real main on a simulated machine, and have a
// file for each topic.
import server/scenarios { run_command, write_file }

// A rail's settings, in the specification's units. A test that needs other limits changes a field.
pub data Rail {
  name: Text,
  ramp_from: Int,
  threshold: Int,
  min_slope: Int,
  max_slope: Int,
  brownout_level: Int,
  brownout_duration: Int,
  max_step_slope: Int? = none,
  max_fallback: Int? = none,
}

pub const core_rail = Rail {
  name: "CORE",
  ramp_from: 90,
  threshold: 810,
  min_slope: 200,
  max_slope: 20_000,
  brownout_level: 760,
  brownout_duration: 50,
}

pub const io_rail = Rail {
  name: "IO",
  ramp_from: 330,
  threshold: 2970,
  min_slope: 500,
  max_slope: 40_000,
  brownout_level: 2800,
  brownout_duration: 100,
}

pub const aux_rail = Rail {
  name: "AUX",
  ramp_from: 180,
  threshold: 1620,
  min_slope: 500,
  max_slope: 40_000,
  brownout_level: 1500,
  brownout_duration: 100,
}

pub fn Rail.named(self, name: Str) -> Rail { Rail { ..self, name } }

// Seven lines, and one more for each optional setting.
pub fn Rail.text(self) -> Text {
  var text = """
    rail {@name}
      ramp_from {@ramp_from} mV
      threshold {@threshold} mV
      min_slope {@min_slope} mV/ms
      max_slope {@max_slope} mV/ms
      brownout_level {@brownout_level} mV
      brownout_duration {@brownout_duration} us

    """
  if @max_step_slope is some(limit) { text += "  max_step_slope {limit} mV/ms\n" }
  if @max_fallback is some(limit) { text += "  max_fallback {limit} mV\n" }
  text
}

pub fn specification(rails: [Rail], last_lines: Str = "") -> Text {
  rails.map(rail => rail.text()).join("") + last_lines
}

pub fn write_rails(rails: [Rail], last_lines: Str = "") {
  write_file("rails", specification(rails, last_lines))
}

// Returns a capture's text. `rows` has spaces between the rows, and `columns` follow the time's.
pub fn csv(rows: Str, columns: Str = "CORE,IO") -> Text {
  "time_us,{columns}\n{rows.replace(" ", "\n")}\n"
}

pub const good_rows = "0,0,0 500,810,0 1000,1000,3300"

// The machine starts with the specification `rails`, and the folder `run`, which has no captures.
pub fn with_tool(scene: fn()) {
  rails = specification([core_rail, io_rail], "order CORE IO")
  files: List<(Str, Str)> = [("rails", rails), ("run/notes.txt", "not a capture")]
  scenarios.run(main, autostart: false, files: files.map(x => (x.0, x.1.bytes)), scene)
}

// A capture that takes two pieces to read, with a brownout from one row to the next.
pub fn long_capture(sag_at: Int) -> Text {
  rows =
    List.filled_by(4500, i => " {100_000 + 100 * i},{if i == sag_at { 700 } else { 950 }},3300")
  csv(good_rows + rows.join(""))
}

// The lines that `worst` prints for one kind of figure.
pub fn worst_lines(title: Str) -> List<Text> {
  run_command("worst rails run").stdout
    .lines()
    .filter(line => line.contains(": {title}: "))
    .map(line => "{line}")
}
