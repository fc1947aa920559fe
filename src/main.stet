// railcheck: checks captures of a board's supply rails against a rail specification.
import cli
import io
import ./commands/check { check }
import ./commands/time { time_searches }
import ./commands/worst { worst }
import ./inputs { Unreadable }
import ./report { complain }

// Checks recorded rail voltages for ramp slope, crossing order, delays and brownouts.
type Command =
  // list the violations in a folder of captures
  | check(rails: cli.File, folder: cli.File, Options)
  // show each figure's worst value in them
  | worst(rails: cli.File, folder: cli.File, Options)
  // time the linear scan against bisection on them
  | time(rails: cli.File, folder: cli.File, Options)

// A rail's name may start with a dash.
data Options {
  without: List<cli.AnyText>,  // leave out a rail that isn't fitted
}

Command is cli.Cli
Options is cli.Cli { without as "--without RAIL" }

fn Options.left_out(self) -> List<Text> { @without.map(name => name.text()) }

fn main() -> u8 {
  claim not (cli.read<Command> returned :check(_, _, _)) or check called
  claim every check returned code { result == code }
  claim if check failed _ { result == 2 }
  claim not (cli.read<Command> returned :worst(_, _, _)) or worst called
  claim every worst returned code { result == code }
  claim if worst failed _ { result == 2 }

  command = cli.read<Command>("railcheck") catch e { return cli.report(e) }
  match command {
    :check(rails, folder, options) => check(rails, folder, options.left_out())
    :worst(rails, folder, options) => worst(rails, folder, options.left_out())
    :time(rails, folder, options) => time_searches(rails, folder, options.left_out())
  } catch failure {
    match failure {
      Unreadable(e) => complain(e.message)
      io.Error(e) => complain("the output is incomplete: {e.unquoted()}")
    }

    2
  }
}
