#!/bin/sh
# On noiseless captures each rail is one segment, so the linear scans in both of time's tables do the
# same work. They have to be within a factor of 1.5, or the first table misjudges bisection.
set -eu

rails=$(dirname "$0")/../example/board.rails

# Writes 50 captures of 10,000 rows, in which CORE ramps for this many rows, and then IO does.
write_run() {
  rm -rf run
  mkdir run
  awk -v ramp="$1" '
    function level(row, top) { return row <= 0 ? 0 : row >= ramp ? top : int(row * top / ramp) }
    BEGIN {
      for (n = 0; n < 50; n++) {
        file = "run/" n ".csv"
        print "time_us,CORE,IO" > file
        for (i = 0; i < 10000; i++) {
          printf "%d,%d,%d\n", i, level(i - n % 7, 900), level(i - n % 7 - ramp, 3300) > file
        }
        close(file)
      }
    }
  '
}

# Compares the best round of each scan.
scans_agree() {
  STET_CORES=1 "$PROGRAM" time "$rails" run > out
  awk '
    BEGIN { ns["ns"] = 1; ns["us"] = 1e3; ns["ms"] = 1e6; ns["s"] = 1e9 }
    /^linear scan / { best[++tables] = $5 * ns[$6] }
    END { exit !(tables == 2 && best[1] < 1.5 * best[2] && best[2] < 1.5 * best[1]) }
  ' out
}

# The limit is for an idle machine, and other scripts run beside this one. So it has several tries.
check_scans() {
  write_run "$1"
  for _ in $(seq 10); do
    if scans_agree; then return; fi
  done

  echo "With ramps of $1 rows, the linear scans differ by more than a factor of 1.5:"
  cat out
  return 1
}

for ramp in 50 300 2000 4900; do check_scans $ramp; done
