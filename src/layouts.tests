fn padded(row: [u8]) -> Window { window_at(concat([row, "7,".repeat(window)]), 0) }

fn two_rails() -> Layouts {
  Layouts.new(Header.parse("time_us,B,note,A", ["A", "B"])) else panic("two rails fit")
}

fn Layouts.layout_of(edit self, row: [u8]) -> Layout? {
  loop {
    match @search(padded(row), row.size) {
      :found(index) | :learned(index) => return @known[index]
      :widened => {}
      :unfit => return none
    }
  }
}

// Returns the time, A and B.
fn Layouts.numbers(self, layout: Layout, row: [u8]) -> List<Int> {
  pairs = layout.gather(padded(row))
  @fields.map(field => {
    var number = 0
    for limb in reverse field.limbs {
      number = number * 10_000 + Int(pairs[2 * limb]) * 100 + pairs[2 * limb + 1]
    }

    number
  })
}

test "a row's layout gathers its numbers" {
  rows = [
    ("5,-3,,12\n", [5, 12, -3]),
    (" -70 , +9999,n/a,\t0004\r\n", [-70, 4, 9999]),
    ("6,7, \"ok\",8\n", [6, 8, 7]),
    ("6,7,6\" lead,8\n", [6, 8, 7]),
    ("1700000000000001,12000,3.3,-99999999\n", [1_700_000_000_000_001, -99_999_999, 12_000]),
  ]

  var table = two_rails()
  for (row, numbers) in rows.repeat(2) {
    layout = table.layout_of(row) else panic("these are ordinary rows")
    expect table.numbers(layout, row) == numbers
  }
}

test "a row that's damaged or has too many digits gets no layout" {
  rows = [
    "\n", "1,2,3\n", "1,2,3,4,5\n", "1,,3,4\n", "1,-,3,4\n", "1,2,3,4 4\n", "1,- 2,3,4\n",
    "1,2x,3,4\n", "1,--2,3,4\n", "1,2.0,3,4\n", "1,123456789,3,4\n", "12345678901234567,2,3,4\n",
  ]

  for row in rows { expect two_rails().layout_of(row) is none }
  expect two_rails().layout_of("1,2,{"x".repeat(56)},4\n") is not none
  expect two_rails().layout_of("1,2,{"x".repeat(57)},4\n") is none
}

test "a row fits a layout only if its digits or an unused cell's letters differ" {
  row = "-10, 25,ok,+3\r\n"
  var table = two_rails()
  layout = table.layout_of(row) else panic("it's an ordinary row")
  for at, byte in row.bytes {
    for other in 0..256 {
      var changed = copy row.bytes
      changed[at] = u8(other)
      may_change = if byte.is_digit() {
        u8(other).is_digit()
      } else {
        byte.is_letter() and other >= 48
      }

      expect layout.fits(padded(changed)) == (other == byte or may_change)
    }
  }
}

test "a full table starts again" {
  var table = two_rails(), learned = 0
  for n in 0..most_layouts + 100 {
    row = "1,2,{n.to_radix(2, 13).replace("1", ".")},{n}\n"
    layout = table.layout_of(row) else continue
    expect table.numbers(layout, row) == [1, n, 2]
    learned += 1
  }

  expect learned > most_layouts and table.known.size <= 100
}
