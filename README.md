# railcheck

railcheck is a command for engineers who are bringing up a new board. It tells you whether the board's supply rails came up as the design requires, in every power-on of a test run.

You give it a *rail specification*, which has the design's limits, and a folder of *captures*. A capture is a CSV file with the voltages that were recorded during one power-on, and the folder is a *run*. railcheck then lists every *violation*: a rail that ramps too slowly or too steeply, falls back on its way up, comes up out of order or at the wrong time, or sags for too long. It can also show how close the run came to each limit.

## Checking a run
From the top of this project, build the program and check the example run:

    stet build -o tmp/railcheck
    tmp/railcheck check example/board.rails example/run

Two of the example's three captures have faults, so it prints this:

```
002.csv: IO at 300 us: out of order: crosses with 3000 mV, but must follow CORE, which crosses at 400 us
002.csv: CORE at 600 us: brownout: below 760 mV for 100 us, lowest 720 mV, limit 50 us
003.csv: CORE at 100 us: ramp too steep: 8600 mV/ms (20 to 880 mV in 100 us), max 5000 mV/ms
3 captures: 1 passed, 2 failed, 0 unreadable
```

Each violation's line has the capture, the rail, the time and what was measured. The summary in the last line goes to standard error, as do any errors. The exit code is 0 if every capture passed, 1 if there were violations, and 2 if anything couldn't be read, or the violations couldn't be written. A damaged capture doesn't stop the others from being checked.

## Before you sign off a board
A run that passes has met the rules that the next sections give, and no others. These are the things that it doesn't show.

**Some bad waveforms break no rule.**
- Nothing limits overshoot, or the slope after a rail has crossed its threshold. The command `worst` shows each rail's highest voltage.
- Nothing limits the number of short sags. Each is judged by itself, however soon the next one follows.
- A glitch that reaches the threshold counts as the rail's crossing, so it can hide a wrong order.
- A rail may stall for any time between its threshold and a higher brownout level.
- A rail that starts to rise and falls back is only caught by `max_fallback`, unless it got as far as its threshold or its brownout level.

**A poor recording can pass.**
- Nothing limits the time between samples. So lost rows or too slow a sample rate aren't noticed, and a gap can hide a sag or flatten a steep ramp.
- Nothing sets a least length for a capture. One that was cut at a line's end, or is still being recorded, is checked as far as it goes.
- A power-off at the end of a capture is a sag like any other. It fails if it was recorded for the brownout duration, and passes if the capture ends sooner.

**Some files aren't checked.** Compare the summary's count with the number of power-ons that you recorded.
- A link to a folder, or a file such as `002.csv.gz`, is passed over with no mention. Only names that end in `.csv` are captures.
- A subfolder is named on standard error, but its captures aren't read, and the run can still pass.

**Files mustn't change during a check.**
- If captures are replaced one by one, old and new ones may be checked together, and pass.
- A change to a file is seen by its size and its modification time. A rewrite that leaves both the same is missed, as can happen through a memory mapping, or when a file is overwritten several times in quick succession. Part of the file, or a mix of two versions, may then pass.

**Leaving out a rail can lose an order.** An order that only `delay` lines gave is lost with the rail between them. With `delay CORE AUX min 100 us`, `delay AUX IO min 100 us` and `--without AUX`, IO may cross before CORE. Add `order CORE AUX IO` to keep that order.

**The command `time` needs an idle machine.** Other work, or a pause, makes its figures too long.

## The rail specification
[example/board.rails](example/board.rails) is a whole specification. The line `rail NAME` starts a rail, and its settings follow, one on each line, as whole numbers with the units below. Only `max_step_slope` and `max_fallback` are optional.

| Setting | Meaning |
|-|-|
| `threshold 810 mV` | The rail's *crossing* is its first sample at or above this. A rail that has none is a violation. |
| `ramp_from 90 mV` | The *ramp* runs from the last sample at or below this level to the crossing. A rail that has no such sample is a violation, since its slope is unknown. |
| `min_slope 200 mV/ms`, `max_slope 5000 mV/ms` | These limit the ramp's mean slope. A slope that equals a limit passes. |
| `max_step_slope 30000 mV/ms` | This limits the slope between neighboring samples of the ramp. Only the first step that's too steep is reported. Leave room for noise. |
| `max_fallback 50 mV` | This limits how far the rail may fall back in its *rise*, which begins at its first sample that's either at or below `ramp_from`, or more than this above an earlier sample. It ends at the crossing, or else with the capture. A fall from one sample to any later one is too deep if it drops by more than this, and starts more than this above `ramp_from`. So charge that's left from the last power-on may drain away. The deepest such fall is reported. |
| `brownout_level 760 mV`, `brownout_duration 50 us` | Staying below the level for at least this long is a brownout. It lasts from the first low sample to the first that has recovered, or else to the end of the capture. The time before the rail first reaches the level doesn't count, unless it never does. |

If `brownout_level` is above `threshold`, the threshold stands in for it from the crossing until the rail first reaches the level. So a rail that crosses and then collapses has a brownout, which is reported as below its threshold.

For a rail with `max_fallback`, a sag that has recovered by the crossing sample, or in it, isn't a brownout. So noise doesn't fail a healthy ramp as it passes its brownout level. Every other brownout counts, including those of a rail that never crosses.

On noisy captures, set `threshold` above `brownout_level` by more than the noise, and `max_fallback` above the noise from peak to peak.

`order A B C` says that A has to cross in an earlier sample than B, and B than C. There may be any number of these lines.

`delay A B min 200 us max 5000 us` limits the *delay*, which is B's crossing time minus A's. If either never crosses, there's none. One limit may be left out, and a delay that equals its limit passes. Limits fit in 64 bits and may be negative, so a delay implies no order. There may be one such line for each pair of rails in each direction.

A `#` that begins a word starts a comment, which runs to the end of its line. Any other `#` is part of its word, so `RST#` is a name, and `810 mV#note` is refused. A line ends in LF, CR LF or a lone CR.

## Captures
Each `.csv` file in the run's folder is a capture. Its first column is `time_us`, in whole microseconds that increase and may be negative. Each rail has a column under its name, in whole millivolts. Other columns are ignored, and cells can't be quoted.

```
time_us,CORE,IO
0,0,0
100,80,0
```

A comma or a line ending inside a quoted cell makes the capture unreadable, in any line or column. That's a cell that begins with `"`, spaces aside, and has an odd number of them before the next comma or line ending. Spare cells such as `"ok"` and `6" lead` are fine.

The last row has to end in LF or CR LF, or else the capture is unreadable, since it may be cut short.

Every command answers for the one folder that it listed, even if that's renamed meanwhile, or a link to it is pointed elsewhere. A capture that it can then no longer reach, because it's a link or has been removed, is unreadable, and the error says that the run changed.

## Leaving out a rail
For a board that's built without some of its regulators, `check`, `worst` and `time` take `--without RAIL`, any number of times:

    tmp/railcheck check example/board.rails example/run --without CORE

That rail isn't checked, measured or timed. A capture needn't have its column, and one that's there is ignored. No rail has to wait for it, and `delay` lines that name it don't apply. The other rails keep their order: without B, `order A B C` means `order A C`, and so do `order A B` and `order B C` together.

Each such rail is named once on standard error, in the specification's order and before any subfolder, as in `railcheck: CORE: rail left out`.

The whole specification still has to be valid. A name that isn't exactly one of its rails is refused, and so is leaving out every rail. Both exit with 2 before any capture is read.

## Worst figures
To see how close a run came to its limits, use `worst`:

    tmp/railcheck worst example/board.rails example/run

`worst` has the errors, summary and exit code of `check`. In place of violations, it prints each figure's worst value over all readable captures, passing or not. Here are four of its lines:

```
CORE: slowest ramp: 2733 mV/ms, min 200 mV/ms, in 002.csv at 100 us
CORE: lowest dip: 720 mV, level 760 mV, in 002.csv at 600 us
IO: longest sag: none
CORE to IO: longest delay: 400 us, in 003.csv at 600 us
```

Each rail gets these figures, in the specification's order:

| Figure | What counts | Dated at | Limit shown |
|-|-|-|-|
| `slowest ramp`, `steepest ramp` | The ramp's mean slope, rounded down and up | The ramp's start | `min_slope`, `max_slope` |
| `steepest step`, only with `max_step_slope` | Any step of the ramp, rounded up | The step's start | `max_step_slope` |
| `deepest fall`, only with `max_fallback` | Any drop of 1 mV or more in the rise that starts more than that setting above `ramp_from` | The fall's start | `max_fallback` |
| `longest sag` | Anything that would be a brownout if `brownout_duration` were 0 | Its first low sample | `brownout_duration` |
| `lowest dip` | Any sample after the crossing that's below the one before it | That sample | `brownout_level` |
| `highest` | Any sample | That sample | |

A dip below its level needn't be a brownout. It may be too short. Or `brownout_level` may be above `threshold`, and the rail is then only held to its threshold until it first reaches the level.

Then each `delay` line gets `shortest delay` and `longest delay`, which are dated at the second rail's crossing. So does each pair of neighbors in the `order` lines, unless it has been listed already in that direction.

Of values that are equal as shown, it takes the first capture by name, and then the earliest. A figure that no capture has is `none`.

## Timing the searches
`check` splits each rail into monotone segments, in which the voltage only rises or only falls, and bisects each in turn until it finds the crossing. The command `time` times that against a linear scan on your own captures:

    tmp/railcheck time example/board.rails example/run

It prints two tables. The first has the two searches on segments that are already split. The second includes the splitting, which has to read every sample that a scan does. The splitting and both tables' scans use vector instructions.

A figure is what one core takes for the whole run. The run is timed in batches that fit in the processor's cache, on all cores at once, and the batches' times are added up. To time with the other cores idle, set `STET_CORES=1`.

## Speed
These times were measured on four cores, with the files already cached.

`check` takes about 0.3 s and 5 MB for 10,000 captures of 6 rails and 10,000 rows (3 GB), or twice as long on a processor without AVX-512. That speed is for up to 14 rails, in rows of under 64 bytes. Other rows are read one number at a time, which is about eight times as slow. A `max_fallback` on every rail adds about a quarter to the time.

`worst` takes about 0.5 s and 6 MB for the same run. It takes up to 4 s if every rail sags in every other sample, or if every ramp fills its capture.

`time` takes about 0.6 s and up to 13 MB for 2,000 such captures, and spends most of that repeating the searches. With crossings that are about 1,700 samples in on average, it gave these figures:

| Captures | Scan of segments | Bisection | Scan of samples | Split, bisect |
|-|-|-|-|-|
| Noiseless, so each rail is one segment | 1.9 ms | 0.55 ms, 3.5 times as fast | 1.9 ms | 35 ms, 18 times as slow |
| With 4 mV of noise, so a segment has about 3 samples | 64 ms | 10 ms, 6 times as fast | 1.8 ms | 4.4 ms, 2.5 times as slow |

## What's proved
The program is written in Stet, whose compiler can prove that a statement about the code holds for every possible input, where a test only tries some. `stet prove --thorough` proves the statements in this section.

The proofs compare the code with rules that are written out apart from it:
- [src/format.stet](src/format.stet) says what a capture's text means.
- [src/rules.stet](src/rules.stet) says when a capture passes and what counts as a violation. [src/safeguards.stet](src/safeguards.stet) describes in other words some faults that must never be missed, in case a rule has a mistake.
- [src/figures.stet](src/figures.stet) says what counts for each of the worst figures, and [src/records.stet](src/records.stet) which capture's value is kept.
- [src/without.stet](src/without.stet) says what remains when rails are left out.

**A capture is read correctly,** as long as its file doesn't change meanwhile.
- Each time and voltage is the number in the file, under the rail's own column. That covers every one of the ways of reading that [src/reader.stet](src/reader.stet) lists.
- A row is *settled* if every rail in it is at or above both its threshold and its brownout level. To save time, `check` may keep only the first and the last of a stretch of settled rows. That changes no violation, and no other row is skipped.
- A file that breaks the format is always refused, even if the damage is among settled rows, or is only a comma or a line ending inside a spare column's quotes, or that the last row has no line ending. An undamaged file is only refused if opening or reading it fails.

**A capture is judged correctly,** over all of its file's rows.
- Each brownout, wrong order, wrong delay, bad ramp, fall and missing crossing is in the capture's list exactly once, with its own rail, time and measured values. Nothing else is, and the list is in order of time. Of a ramp's steep steps, only the first counts, and of a rail's falls that are too deep, only the deepest.
- A capture passes exactly when its rails, orders and delays all do. A rail needs a crossing, an allowed ramp, no fall that's too deep and no brownout. An order needs its first rail to cross in an earlier sample than its second. A delay has to be within its limits.
- A capture never passes if a rail reaches its threshold or its brownout level, and then stays below both for the brownout duration. A rail with `max_fallback` has to have reached its threshold for this.
- A capture never passes if a rail with `max_fallback` has a fall in its rise that's too deep.
- Each brownout that starts after a rail's crossing is listed with `max_fallback` just as it would be without.
- Bisection and the linear scan return the same index on any monotone segment, rising or falling, and bisection is only ever given such a segment.
- The crossing that's found is the first sample at or above the threshold, in its segment and in the whole capture.
- Slopes are compared with their limits exactly, and never overflow, for any 64-bit times and 32-bit voltages. Rounding one up or down to a whole number is exact too.

**A run only passes if it should.**
- `check` only exits with 0 if the folder has `.csv` files, and every one of them was read and passed. If one couldn't be read, it exits with 2.
- Once the specification and the folder are accepted, it does exit with 0 if every capture passes, unless its output couldn't be written.
- `check` and `worst` take every capture from the open folder that they listed. A capture that's a link has to be opened by its path, which may lead elsewhere by then. So each time, the program compares the file that it opened with the one in the folder, and it's proved not to use the file unless they're the same.
- If a file is seen to change while it's read, nothing from that attempt is used. The result is from reading it again, whole.
- No specification or capture can crash the code that parses, checks and measures it, short of running out of memory. That doesn't cover opening the files, printing the report or `time`.

**The worst figures are the worst,** over all rows of files that don't change meanwhile.
- Every capture in the folder is tried. Each value that's passed on to be printed is in the capture that it names, at that time, and no readable capture has a worse one. Within that capture, no equal one is earlier.
- A figure is `none` only if no readable capture has it.
- The sags that count for `longest sag` are the ones that `check` judges. Those that last at least the brownout duration are exactly the rail's brownouts.
- `worst` judges a capture by the same rule as `check`. It exits with 2 if one couldn't be read, or else with 1 if one failed, or else with 0. It also exits with 2 if it refuses the specification or the folder, or can't write its output.

**Leaving out rails doesn't disturb the others.** For `check` and `worst`, all of the above then holds for the rails that remain.
- No violation or figure belongs to a rail that's left out, or refers to one. Every other rail stays, with its own settings, and so do the delays among those.
- A capture that passes with all of its rails is still readable, and still passes, with some left out.
- If the orders put A before B, directly or with only left-out rails between them, a capture never passes unless A crosses in an earlier sample than B. No other order is added.
- No capture is checked if a name isn't one of the rails, or if no rail is left.
- If none is left out, the rails, orders and delays are exactly those that were parsed.

## Where the proofs stop
The proofs start from the rails, orders and delays that were parsed from the specification, and the names that were given to `--without`. They end at each capture's list of violations, at each figure's worst value and at the exit code. So reading the specification and wording the report are only tested.

They're about commands that finish. It isn't proved that the reader always gets to the end of a file.

They rely on Stet's compiler and library, including that captures which are checked on several cores give what a plain loop would.

They can't tell whether a capture is a true record of the board. [Before you sign off a board](#before-you-sign-off-a-board) has what can be missed.

## What's only tested
`stet test --thorough --scripts` runs the tests. They show each of these on chosen or generated inputs, and no proof covers them.

- The specification is read as the right values, and a valid specification or folder isn't refused.
- The files that are opened are the right ones: the specification that was given, and each capture under its own name in the given folder.
- A run that's replaced gives one folder's answer, or says that it changed. A test replaces it before each of every command's file operations in turn, and a script points its link back and forth during checks.
- A change to a file is seen. A test rewrites a capture, and another finishes one, before each of the tool's file operations in turn.
- The report has the right wording, and lists the captures in order. On generated captures, the whole report is compared with that of a *model*, which is a slow and simple second version of the rules.
- Delays follow the other violations at their time, in the order of their lines.
- `worst` lists the right figures, in the right order, with the right wording and limits, and a tie goes to the first capture by name. Its whole output is compared with a model's on generated runs.
- The summary has the right text, and `worst` has the same errors and summary as `check`.
- The error for a damaged file has the right line number and reason.
- Subfolders and left-out rails are named, and in the right order.
- `--without` is read from the command line, a valid use of it isn't refused, and the pair across a left-out rail is listed in the right place.
- Ordinary rows do take the fast ways of reading, and most settled rows are skipped. Only the speed depends on that.
- Each segment is as long as it can be, whether it's split alone or in a block of 64 samples.
- `time` covers every rail of every capture, and stops at a damaged one. On noiseless captures, its two linear scans are within a factor of 1.5.
- Each command copes with a large run. A script tries 5,001 captures, one of which has two million rows.
