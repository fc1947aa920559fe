const two_rails: List<Text> = ["A", "B"]

fn shown(read: Capture) -> Text { "{read.times} {read.rails}" }

fn Reader.outcome(edit self, text: [u8]) -> Text {
  @read((at, edit into) => {
    part = text[at..].first_items(into.size)
    into[..part.size].copy_from(part)
    part.size
  }) catch e {
    return e.text()
  }

  shown(@capture)
}

fn plain_outcome(text: [u8], names: [Text]) -> Text {
  shown(capture.parse(text, names) catch e { return e.text() })
}

test "a file reads the same wherever its pieces end" {
  texts = [
    "",
    "\n",
    "time_us,A,B",
    "time_us,A,B\n",
    "time_us,A,B\n1,2,3",
    "time_us,A,B\n1,2,3\n1,2,3\n",
    "\u{feff}time_us, B,note,A\r\n0, +1,a long note, 2\r\n\r\n 7 ,3,,4\r\n8,-5,,6",
    "time_us,A,B\n1,2,3\n\n\n2,3,4\n3,4\n",
  ]

  piece_size = each(1..40)
  var reader = Reader.new(two_rails, piece_size)
  for text in texts {
    expect reader.outcome(text) == plain_outcome(text, two_rails)
  }
}
