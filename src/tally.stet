// Counts how a run's captures end, for its summary and its exit code.
import ./outcome { Outcome }
import ./report { complain }

pub data Tally { passed: Size = 0, failed: Size = 0, unreadable: Size = 0 }

// Counts a capture, and says why if it couldn't be read.
pub fn Tally.add<T>(edit self, outcome: Outcome<T>) {
  claim self == Tally {
    passed: old @passed + Int(outcome.has_passed()),
    failed: old @failed + Int(outcome.has_failed()),
    unreadable: old @unreadable + Int(outcome is :unreadable(_)),
  }

  match outcome {
    :read(true, _) => @passed += 1
    :read(false, _) => @failed += 1
    :unreadable(message) => {
      @unreadable += 1
      complain(message)
    }
  }
}

pub fn Tally.summary(self) -> Text {
  total = (@passed + @failed + @unreadable).with_noun("capture", "captures")
  checked = "{@passed.with_commas()} passed, {@failed.with_commas()} failed"
  "{total}: {checked}, {@unreadable.with_commas()} unreadable"
}

pub fn Tally.exit_code(self) -> u8 {
  if @unreadable > 0 { 2 } else if @failed > 0 { 1 } else { 0 }
}
