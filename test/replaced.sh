#!/bin/sh
# Checks a run whose link is pointed back and forth between two folders all the while. Each report
# has to be one folder's, or else part of one folder's, with an error that says the run changed.
set -eu
. "$(dirname "$0")/helpers.sh"

rails=$(dirname "$0")/../example/board.rails

# Every capture has a brownout, to 701 mV in A and to 702 mV in B.
mkdir A B
awk 'BEGIN {
  for (n = 1000; n < 4000; n++) {
    for (run = 1; run <= 2; run++) {
      file = (run == 1 ? "A/" : "B/") n ".csv"
      print "time_us,CORE,IO\n0,0,0\n200,900,0\n400,900,3300\n500," 700 + run ",3300\n600,900,3300" > file
      close(file)
    }
  }
}'

check_while_replaced() {
  for run in A B; do
    expect_exit 1 "$PROGRAM" check "$rails" $run
    mv out $run.out
  done

  ln -sfn A latest
  timeout 60 sh -c '
    while [ ! -e stop ]; do
      for run in B A; do ln -s $run next && mv -T next latest; done
    done
  ' &
  trap 'touch stop; wait' EXIT

  for _ in $(seq 40); do
    code=0
    "$PROGRAM" check "$rails" latest > out 2> err || code=$?
    if [ "$code" = 1 ]; then
      cmp -s A.out out || cmp B.out out
    else
      [ "$code" = 2 ]
      grep -q 'the run changed' err || { cat err; exit 1; }
      [ "$(grep -o 'lowest [0-9]*' out | sort -u | wc -l)" -le 1 ]
    fi
  done

  touch stop
  wait
  rm stop
}

check_while_replaced

# Again, with a link for each capture.
for run in A B; do
  mkdir $run/data
  mv $run/*.csv $run/data
  (cd $run && ln -s data/*.csv .)
done

check_while_replaced
