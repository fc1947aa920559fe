import ./capture { Header }
import ./layouts { Layouts }

// Skims rows of one rail with a floor of 900 mV, by the first row's layout.
fn skim(rows: [Text]) -> Size {
  text = concat([rows.join(""), "0".repeat(window)])
  var table = Layouts.new(Header.parse("time_us,A", ["A"])) else panic("one rail fits")
  loop {
    search = table.search(window_at(text, 0), rows[0].size)
    if search is :widened { continue }
    :learned(index) = search else panic("it's an ordinary row")
    return count_settled(text, text.size - window, table.known[index], rows[0].size, table, [900])
  }
}

fn settled_rows(first_time: Int) -> List<Text> {
  List.filled_by(2 * run_size + 5, i => "{first_time + i},{900 + i % 7}\n")
}

test "settled rows are all passed over" {
  rows = settled_rows(each(19_900, -9000, 1_700_000_000_000_000))
  expect skim(rows) == rows.size
}

test "it stops before a row that sags, is damaged or isn't later, wherever that is" {
  first_time = 1_700_000_300_000_000
  for at in [1, 2, run_size - 1, run_size, run_size + 1, 2 * run_size + 4] {
    time = first_time + at
    odd_rows = [
      "{time},899\n",
      "{time},9:0\n",
      "{time}.900\n",
      "{time - 1},900\n",
      "{time - 100_000_000},900\n",
    ]
    for odd in odd_rows {
      var rows = settled_rows(first_time)
      rows[at] = odd
      expect skim(rows) == at.round_down(run_size)
    }
  }
}
