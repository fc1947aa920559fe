#!/bin/sh
# Runs the built program on README.md's example, and checks its output and exit codes.
set -eu
. "$(dirname "$0")/helpers.sh"

example=$(dirname "$0")/../example

expect_exit 1 "$PROGRAM" check "$example/board.rails" "$example/run"
diff - out <<'END'
002.csv: IO at 300 us: out of order: crosses with 3000 mV, but must follow CORE, which crosses at 400 us
002.csv: CORE at 600 us: brownout: below 760 mV for 100 us, lowest 720 mV, limit 50 us
003.csv: CORE at 100 us: ramp too steep: 8600 mV/ms (20 to 880 mV in 100 us), max 5000 mV/ms
END
echo '3 captures: 1 passed, 2 failed, 0 unreadable' | diff - err

expect_exit 1 "$PROGRAM" worst "$example/board.rails" "$example/run"
diff - out <<'END'
CORE: slowest ramp: 2733 mV/ms, min 200 mV/ms, in 002.csv at 100 us
CORE: steepest ramp: 8600 mV/ms, max 5000 mV/ms, in 003.csv at 100 us
CORE: longest sag: 100 us, limit 50 us, in 002.csv at 600 us
CORE: lowest dip: 720 mV, level 760 mV, in 002.csv at 600 us
CORE: highest: 905 mV, in 001.csv at 800 us
IO: slowest ramp: 13500 mV/ms, min 500 mV/ms, in 001.csv at 400 us
IO: steepest ramp: 13500 mV/ms, max 20000 mV/ms, in 001.csv at 400 us
IO: steepest step: 14000 mV/ms, max 30000 mV/ms, in 001.csv at 400 us
IO: longest sag: none
IO: lowest dip: none
IO: highest: 3300 mV, in 001.csv at 700 us
CORE to IO: shortest delay: -100 us, in 002.csv at 300 us
CORE to IO: longest delay: 400 us, in 003.csv at 600 us
END
echo '3 captures: 1 passed, 2 failed, 0 unreadable' | diff - err

expect_exit 0 "$PROGRAM" check "$example/board.rails" "$example/run" --without CORE
[ ! -s out ]
diff - err <<'END'
railcheck: CORE: rail left out
3 captures: 3 passed, 0 failed, 0 unreadable
END

mkdir good
cp "$example/run/001.csv" good
expect_exit 0 "$PROGRAM" check "$example/board.rails" good
expect_exit 2 "$PROGRAM" check "$example/board.rails" missing
expect_exit 0 "$PROGRAM" --help

# A subfolder is named. Links and pipes that aren't named as captures are passed over.
mkdir good/hot
ln -s hot good/inside
ln -s .. good/outside
ln -s nowhere good/dangling
ln -s loop good/loop
mkfifo good/pipe
expect_exit 0 timeout 20 "$PROGRAM" check "$example/board.rails" good
diff - err <<'END'
railcheck: hot: subfolder left out
1 capture: 1 passed, 0 failed, 0 unreadable
END

# A run may be a link, and so may a capture, as long as it stays inside the run.
mkdir -p linked/data/deeper
cp "$example/run/001.csv" linked/data/first
ln -s linked latest
ln -s data/deeper linked/shortcut
ln -s data/first linked/1.csv
ln -s 1.csv linked/2.csv
ln -s shortcut/../first linked/3.csv
ln -s "$(pwd -P)/linked/data/first" linked/4.csv
ln -s ../good/001.csv linked/5.csv
ln -s nowhere linked/6.csv
ln -s data linked/7.csv
expect_exit 2 "$PROGRAM" check "$example/board.rails" latest
grep -e '^railcheck' -e 'captures:' err > messages
diff - messages <<'END'
railcheck: data: subfolder left out
railcheck: latest/5.csv: access is denied
railcheck: latest/6.csv: no such file or folder
railcheck: latest/7.csv: it's a folder
7 captures: 4 passed, 0 failed, 3 unreadable
END

# A pipe is refused, and isn't waited for.
mkdir piped
mkfifo piped/001.csv
expect_exit 2 timeout 20 "$PROGRAM" check "$example/board.rails" piped
grep -q "001.csv: it's a pipe" err

# Two tables, each of which compares a search with the linear scan.
expect_exit 0 "$PROGRAM" time "$example/board.rails" "$example/run"
[ "$(grep -c 'against linear scan' out)" = 2 ]
grep -q '^bisection ' out
grep -q '^split, bisect ' out
