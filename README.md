# railcheck

Checks recorded supply rails for ramp slope, threshold crossing order and brownouts. It reads a rail specification and a folder with one capture for each power-on, and lists every violation.

    stet build -o tmp/railcheck
    tmp/railcheck check example/board.rails example/run

```
002.csv: IO at 300 us: out of order: crosses with 3000 mV, but must follow CORE, which crosses at 400 us
002.csv: CORE at 600 us: brownout: below 760 mV for 100 us, lowest 720 mV, limit 50 us
003.csv: CORE at 100 us: ramp too steep: 8600 mV/ms (20 to 880 mV in 100 us), max 5000 mV/ms
3 captures: 1 passed, 2 failed, 0 unreadable
```

The summary and any errors go to standard error. The exit code is 0 if every capture passed, 1 if there were violations, and 2 if anything couldn't be read or written. A damaged capture doesn't stop the others from being checked.

On four cores, 10,000 captures of 6 rails and 10,000 rows (3 GB, already cached) take about 0.3 s and 6 MB, or twice as long on a processor without AVX-512. That speed is for up to 14 rails, in rows of under 64 bytes. Other rows are read one number at a time, which is about eight times as slow.

## The rail specification
[example/board.rails](example/board.rails) is a whole one. `rail NAME` starts a rail, and its settings follow, one on each line, as whole numbers with these units. Only `max_step_slope` is optional. `#` starts a comment.

| Setting | Meaning |
|-|-|
| `threshold 810 mV` | The rail's *crossing* is its first sample at or above this. A rail that has none is a violation. |
| `ramp_from 90 mV` | The *ramp* runs from the last sample at or below this level to the crossing. A rail that has no such sample is a violation, since its slope is unknown. |
| `min_slope 200 mV/ms`, `max_slope 5000 mV/ms` | Limits on the ramp's mean slope. A slope that equals a limit passes. |
| `max_step_slope 30000 mV/ms` | A limit on the slope between neighboring samples of the ramp. Leave room for noise. |
| `brownout_level 760 mV`, `brownout_duration 50 us` | Staying below the level for at least this long is a brownout. It lasts from the first low sample to the first that has recovered, or else to the end of the capture. The time before the rail first reaches the level doesn't count, unless it never does. |

`order A B C` says that A has to cross in an earlier sample than B, and B than C. There may be any number of these lines.

## Captures
Each `.csv` file in the folder is a capture. The first column is `time_us`, in whole microseconds that increase and may be negative. Each rail has a column under its name, in whole millivolts. Other columns are ignored, and cells can't be quoted.

```
time_us,CORE,IO
0,0,0
100,80,0
```

## Timing the searches
`check` splits each rail into monotone segments, and bisects each in turn until it finds the crossing. To time that against a linear scan on your own captures:

    tmp/railcheck time example/board.rails example/run

One table has the two searches on segments that are already split, and the other includes the splitting. On the large run above, bisection was about 5 times as fast in the first, and about 2.5 times as slow in the second: splitting has to read every sample that a scan does. In the second, both searches use vector instructions.

A figure is what one core takes for the whole run. The run is timed in batches that fit in the processor's cache, on all cores at once, and the batches' times are added up. To time with the other cores idle, set `STET_CORES=1`. For 2,000 of those captures, `time` takes about 0.7 s and 14 MB, and most of that time is spent repeating the searches.

## What's proved
For every input:
- Bisection and the linear scan return the same index on any monotone segment, rising or falling, and bisection is only ever given such a segment.
- The crossing that's found is the first sample at or above the threshold, in its segment and in the whole capture.
- The brownout search returns exactly the stretches that the table above describes, each once.
- Slopes are compared with their limits exactly, and never overflow, for any 64-bit times and 32-bit voltages. Rounding one up or down to a whole number is exact too.
- The rows that the reader keeps of a capture have no violations exactly when every rail has a crossing, an allowed ramp and no brownout, and no rail comes up before, with or without one that it has to follow.
- No specification or capture can crash the code that parses and checks it, short of running out of memory.

## What's only tested
- That the specification and the captures are read as the right values. The fast reader of captures is compared with a careful one on generated and damaged input, and that with a plain model.
- That leaving rows out changes no violation. Where every rail stays at or above both its threshold and its brownout level, `check` tests each row but keeps only the first and the last of a stretch.
- Which violations a failing capture lists, and their times, values and wording. The whole report is compared with a plain model on generated captures.
- That each segment is as long as it can be, whether it's split alone or in a block of 64 samples.
- Listing the folder, the summary, the exit codes and the `time` command. A script runs both commands on 5,001 captures, one of which has two million rows.
