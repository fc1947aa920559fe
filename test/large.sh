#!/bin/sh
# Runs each command on a run of 5,000 noisy captures and one of two million samples, and checks that
# exactly the faults that were planted are reported, in order.
set -eu
. "$(dirname "$0")/helpers.sh"

rails=$(dirname "$0")/../example/board.rails

# Every seventh capture has a sag of exactly 50 us, and the others have one that's a sample shorter.
mkdir run
awk '
  function level(time, start, duration, top) {
    if (time <= start) return 0
    return time >= start + duration ? top : int((time - start) * top / duration)
  }
  function noise() { return int(rand() * 9) - 4 }
  function capture(name, rows, sag_start, sag,    file, i, time, core) {
    file = "run/" name
    print "time_us,CORE,IO" > file
    for (i = 0; i < rows; i++) {
      time = i * 5 - 100
      core = time >= sag_start && time < sag_start + sag ? 700 : level(time, 0, 400, 900) + noise()
      printf "%d,%d,%d\n", time, core, level(time, 500, 600, 3300) + noise() > file
    }
    close(file)
    if (sag >= 50) {
      printf "%s: CORE at %d us: brownout: below 760 mV for 50 us, lowest 700 mV, limit 50 us\n",
        name, sag_start
    }
  }
  BEGIN {
    for (n = 1; n <= 5000; n++) {
      capture(sprintf("%04d.csv", n), 400, 1200 + n % 100 * 5, n % 7 == 0 ? 50 : 45)
    }
    capture("long.csv", 2000000, 9999000, 50)
  }
' > expected

expect_exit 1 "$PROGRAM" check "$rails" run
diff expected out
echo '5,001 captures: 4,286 passed, 715 failed, 0 unreadable' | diff - err

# Only the figures that don't depend on the noise are compared. The rails cross about 680 us apart.
{ cat "$rails"; echo 'delay CORE IO min 660 us max 700 us'; } > timed.rails
expect_exit 1 "$PROGRAM" worst timed.rails run
echo '5,001 captures: 4,286 passed, 715 failed, 0 unreadable' | diff - err
[ "$(wc -l < out)" -eq 13 ]
grep -qx 'CORE: longest sag: 50 us, limit 50 us, in 0007.csv at 1235 us' out
grep -qx 'CORE: lowest dip: 700 mV, level 760 mV, in 0001.csv at 1205 us' out
grep -qx 'IO: longest sag: none' out

# Leaving out a rail between the two gives the answers of a specification that never had it.
cp out figures
{
  sed -n '/^rail CORE/,/^$/{s/CORE/AUX/;p;}' "$rails"
  sed 's/^order CORE IO/order CORE AUX IO/' timed.rails
  echo 'delay AUX IO max 0 us'
} > variant.rails
expect_exit 1 "$PROGRAM" check variant.rails run --without AUX
diff expected out
expect_exit 1 "$PROGRAM" worst variant.rails run --without AUX
diff figures out
expect_exit 0 "$PROGRAM" time variant.rails run --without AUX --without CORE
grep -q '5,001 rail traces' out

# The noise is 8 mV from peak to peak, so this limit changes nothing.
awk '{ print } /^rail / { print "max_fallback 8 mV" }' "$rails" > guarded.rails
expect_exit 1 "$PROGRAM" check guarded.rails run
diff expected out

# A rise of two million samples, which drains from 700 to 0 mV before it starts again.
mkdir slow
awk 'BEGIN {
  print "time_us,CORE,IO\n-1,0,0"
  for (i = 0; i < 2000000; i++) printf "%d,%d,0\n", i, 700 - int(i / 2855)
  print "2000400,900,0\n2001000,900,3300"
}' > slow/a.csv
expect_exit 1 "$PROGRAM" check guarded.rails slow
echo 'a.csv: CORE at 0 us: ramp falls back: 700 mV (700 to 0 mV in 1998500 us), max 8 mV' | diff - out

expect_exit 1 "$PROGRAM" worst guarded.rails slow
grep -qx 'CORE: deepest fall: 700 mV, max 8 mV, in a.csv at 0 us' out

expect_exit 0 "$PROGRAM" time "$rails" run
grep -q '10,002 rail traces' out
grep -q '^bisection ' out
