// That no name can disturb the output, and what happens if nobody reads it.
import system
import server/scenarios { run_command, start_command, write_file }
import ../main { core_rail, csv, good_rows, io_rail, with_tool, worst_lines, write_rails }

test "a file's name can't forge a line of the report" with scenarios {
  with_tool(() => {
    write_file("run/a\nb.csv", csv("0,0,0 500,900,2900"))
    expect run_command("check rails run").stdout.starts_with(`a\x0ab.csv: IO at 500 us`)
  })
}

test "a rail's name can't send commands to the terminal" with scenarios {
  with_tool(() => {
    write_rails([core_rail.named("C\u{1b}c"), io_rail.named("I\u{8}")], "order C\u{1b}c I\u{8}")
    write_file("run/a.csv", csv("0,0,0 500,900,3300", "C\u{1b}c,I\u{8}"))
    order = `out of order: crosses with 3300 mV, but must follow C\x1bc, which crosses at 500 us`
    expect run_command("check rails run").stdout.lines() == [`a.csv: I\x08 at 500 us: ` + order]
  })
}

// These names are in Latin-1, as they may be in a folder that came from a Windows machine.
test "names that aren't UTF-8 are told apart in the report, as they are in errors" with scenarios {
  with_tool(() => {
    for (unit, rows) in [
      (u8(0xb0), "0,0,0 500,900,2900"),
      (0xb5, "0,0,0 500,900,2900"),
      (0xb1, ""),
    ] {
      write_file("run/{system.decode_file_name(concat(["25", [unit], ".csv"]))}", csv(rows))
    }

    result = run_command("check rails run")
    expect result.stdout.lines().map(line => line.cut(':').0) == [`25\x{b0}.csv`, `25\x{b5}.csv`]
    expect result.stderr.starts_with(`railcheck: 25\x{b1}.csv: line 1`)
  })
}

test "a name can't forge a line of the worst figures" with scenarios {
  with_tool(() => {
    write_rails([core_rail.named("C\u{1b}c"), io_rail], "order C\u{1b}c IO")
    write_file("run/a\nb.csv", csv(good_rows, "C\u{1b}c,IO"))
    expect worst_lines("highest")[0] == `C\x1bc: highest: 1000 mV, in a\x0ab.csv at 1000 us`
  })
}

test "a reader that goes away ends the tool with 141" with scenarios {
  with_tool(() => {
    write_file("run/a.csv", csv("0,0,0"))
    process = start_command("{each("check", "worst")} rails run")
    process.close_output()
    expect process.wait_for_exit(1m) == 141
  })
}
