# Notes

## Open questions
None.

## Rules that must always hold
1. **Crossings.** A reported crossing is the first sample in its segment at or above the threshold, and no earlier segment has one. Bisection and the linear scan return the same index for every monotone segment.
2. **Slopes** are computed in integers and never overflow, and rounding never moves one across a limit.
3. **Brownouts.** One is reported exactly when the voltage stays below the level for at least the minimum duration. Only two kinds of sag are let off: the one that a capture starts in, if the rail then reaches the level, and for a rail with `max_fallback`, any that has recovered by its crossing sample or in it. So `max_fallback` hides none that starts after the crossing. And a capture never passes if a rail has reached its threshold, or without `max_fallback` its brownout level, and then stays below both for that long.
4. **False starts.** A rail with `max_fallback` never passes if its rise, as README.md defines it, has a fall that's too deep.
5. **Sequence.** A capture never passes if a delay is outside its limits, or if a rail came up before, or without, one that has to precede it. Leaving out the rails between the two doesn't change that order.
6. **Unreadable captures.** A run never passes if it has no captures, or if one couldn't be read. That includes one whose last row has no line ending, and one with a comma or a line ending inside a quoted cell.
7. **No mixing.** A capture's times and voltages are the ones in its file, which is read again if it's seen to change. Every command answers for the one folder that it listed, or says that the run changed and exits with 2.
8. **Settled rows.** Every row is checked for damage, and skipping a settled row never changes a violation. `worst` skips no row. A new kind of check that looks at settled rows, such as for overshoot, has to change `Rail.floor` or stop passing it to the reader.
9. **Reports.** Each violation is listed once, with its own rail, time and measured values. Each value that `worst` shows is in the capture that it names, at that time, and no readable capture has a worse one.
10. **Rails that are left out** are named by no violation or figure. A capture that passes with all of its rails still passes with some left out.
11. **The specification.** Nothing in it is ignored but blank space and comments.

## Other rules that a user would notice
- Violations are listed by file name, and then by time. A ramp's is dated at the start of the ramp, step or fall, a brownout at its first low sample, a wrong order at the early rail's crossing, a delay at the second rail's crossing, and a rail that never crosses at its first highest sample.
- A slope that's too steep is shown rounded up, and one that's too slow rounded down, so neither looks like its limit.
- Of a rail's deepest falls, the one that's reported is the one that starts first, and then the one that ends first.
- A crossing is always upward, so a negative rail has to be recorded as its magnitude.
- `order A B C` compares only neighbors. A pair that several lines give is checked once. Order lines that contradict each other are accepted, and every capture then fails. But no rail waits for itself, so `order A B` and `order B A` ask nothing once B is left out.
- Two rails that have only left-out rails between them are neighbors, for `worst` too. Their pair is listed at the point where the `order` lines first link them.
- `--without` takes the next argument as the name, even if it starts with a dash. A fault in the specification is reported first, then the first unknown name, and then that no rail is left. After such a refusal, no rail is named as left out. Otherwise they're named even if the folder can't be read.
- A specification is refused if it has no rails, repeats a rail or a setting, or has `ramp_from` at or above `threshold`, `min_slope` above `max_slope`, or a negative slope, duration or `max_fallback`.
- A `delay` line is refused if it has no limit, has `max` before `min` or `min` above `max`, names an unknown rail or one rail twice, or has the same first and second rails as an earlier one. `delay A B` and `delay B A` may both be given, and aren't compared with each other or with the orders.
- A sag that starts in a capture's last sample lasts 0 us, and `worst` counts it.
- `worst` prints its figures once every capture has been tried. If none could be read, each figure is `none`.
- Voltages have to fit in 32 bits, and times in 64, with their signs.
- A capture may have a byte order mark, blank lines below its header, spaces or tabs around cells, and blank space after its last line ending. A lone CR doesn't end its line, so a quoted cell may hold one. A capture with no samples is unreadable.
- A quote that's left open is reported in preference to its line's other damage, and any other damage in preference to a missing last line ending.
- `.csv` is matched in any case. A folder with such a name is an unreadable capture, and so is a link that leads out of the run's folder.
- Other subfolders are named in order, before any capture is read, and even if the run has no captures. A name that can't be looked up gets its error there. Neither changes the summary or the exit code.
- In the report and in errors, a byte of a name that isn't UTF-8 is written like `\x{b5}`, and a control character other than a tab like `\x0a`.
- `time` stops with code 2 at the first capture that it can't read, and doesn't look for violations.
- `time` gives each search up to 20 rounds, in about 500 ms on split segments and 100 ms on the samples. A slow search gets as few as 6, and the table counts only the rounds that every batch finished.
