# Notes

## Open questions
SPEC.md leaves these open. Each has the answer that the program gives today.

1. **Does the time before power-on count as a brownout?** Read literally, it would, and every capture would fail. So one stretch below the level is left out: the one that a capture starts in, provided that the rail then reaches the level. If it crosses a lower threshold on the way, it's on from then, and a sag below that threshold counts. A power-off at the end of a capture does count.
2. **How long does a sag last between samples?** It runs from the first sample below the level to the first one that's back at or above it, or to the last sample if the rail never recovers. SPEC.md says both "longer than allowed" and "at least the minimum duration". A sag of exactly that duration is reported.
3. **What is a ramp's slope measured over?** From the last sample at or below the rail's `ramp_from` level to its crossing, as datasheets do. Noise cuts a ramp into tiny segments, whose own slopes would fail every real capture. A mean can hide a jump, so a rail may also limit the slope between neighboring samples of its ramp.
4. **Are two rails that cross in the same sample in order?** No, since the capture can't show which was first.
5. **Should negative rails be checked?** A crossing is always upward, so a negative rail has to be recorded as its magnitude.
6. **Should a stall or a false start fail?** Today both pass. A rail may cross, and then sit between its threshold and a higher brownout level for any time before it gets there. It may also rise to just under both, fall back to `ramp_from` and start again, since only the last ramp is measured. Failing them would need a new limit, such as on the time to settle.
7. **Should a capture that may be cut short fail?** Today it's checked as far as it goes. A last row needs no line ending, so `3300` that's cut to `33` is read as 33 mV. And a capture passes if it ends in a sag, even at 0 mV, that hasn't yet lasted the minimum duration. Refusing a last row with no ending would catch most cut files, but also some whole ones.
8. **Should a run with subfolders be refused?** Today their captures are left out without a word, so the run can pass without them. Only the summary's count shows it.

## Rules that must always hold
1. A reported crossing is the first sample in its segment at or above the threshold, and no earlier segment has one.
2. Bisection and the linear scan return the same index for every monotone segment.
3. A brownout is reported exactly when the voltage stays below the level for at least the minimum duration (see questions 1 and 2).
4. Slopes are computed in integers and never overflow, and rounding never moves one across a limit.
5. A capture never passes if a rail came up before, or without, one that has to precede it.
6. A run never passes if one of its captures couldn't be read, or if it has none.
7. Every row is checked for damage, and leaving out a settled row never changes a violation. A new kind of check that looks at settled rows, such as for overshoot, has to change `Rail.floor` or stop passing it to the reader.
8. Each violation is listed once, with its own rail, time and measured values.
9. A capture's times and voltages are the ones in its file. A file that's seen to change while it's read is read again, so that two versions aren't mixed.
10. A capture never passes if a rail has been up, by its threshold or its brownout level, and then stays below both for the minimum duration.

## Other rules that a user would notice
- Violations are listed by file name, and then by time. A ramp's is dated at the start of the ramp or step, a brownout at its first low sample, a wrong order at the early rail's crossing, and a rail that never crosses at its first highest sample.
- Only a ramp's first step that's too steep is reported. Nothing after the crossing is checked for slope.
- A slope that's too steep is shown rounded up, and one that's too slow rounded down, so neither looks like its limit.
- A glitch that reaches the threshold is the rail's crossing.
- `order A B C` compares only neighbors. A pair that several lines give is checked once. Order lines that contradict each other are accepted, and every capture then fails.
- A specification is refused if it has no rails, repeats a rail or a setting, or has `ramp_from` at or above `threshold`, `min_slope` above `max_slope`, or a negative slope or duration.
- Voltages have to fit in 32 bits, and times in 64, with their signs.
- A capture may have a byte order mark, CR LF endings, blank lines below its header, and spaces around cells. One with no samples, or with a time that doesn't increase, is unreadable.
- `.csv` is matched in any case. Subfolders aren't searched, and a link that leads out of the folder is unreadable.
- In the report and in errors, a byte of a name that isn't UTF-8 is written like `\x{b5}`, and a control character other than a tab like `\x0a`.
- `time` stops with code 2 at the first capture that it can't read, and doesn't look for violations.
- `time` gives each search up to 20 rounds, in about 500 ms on split segments and 100 ms on the samples. A slow search gets as few as 6, and the table counts only the rounds that every batch finished.
