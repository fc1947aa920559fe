# Reviews

## 2027-01-07, at 65318b7
**No bug found.** The cases that the owner may want to decide are listed below.

### What was tried
- 3,000 generated runs (37,000 captures) through `check` and `worst`, against a separate model of the rules in README.md and NOTES.md, and 150 of them through `time`. They had up to 16 rails with odd names, overlapping and contradictory orders, delays, ties, and `--without` with the column missing, noisy or not numeric. Every line, summary and exit code agreed.
- Odd forms of `--without`, of numbers and of file names; the 32-bit and 64-bit extremes; a specification or capture given twice over; and the line numbers of 300 damaged files.
- Links, a pipe, a full disk, output into the run's own folder, and captures that are replaced or rewritten during a check.
- 100,000 captures, a line of 300 MB, 20,000 columns, 3 million brownouts, and 500 of 1,000 rails left out. None took over 2.5 s.

### For the owner to decide
Each of these exits with 0 on a board that might not deserve it. README.md or NOTES.md allows all but the last. The settings are those of example/board.rails, and a capture is written as its rows.

1. **A rail can sit below its brownout level for any time on its way up.** With CORE alone and `brownout_level 880 mV`, `0,0` `200,820` `1000000,820` `1000100,900` passes, after a second below the level. `worst` shows no sag and no dip. SPEC.md's rule for brownouts has no such exception.
2. **A spike can hide a wrong order.** `0,0,0` `100,0,300` `200,500,1500` `300,700,2900` `301,810,2920` `302,700,2940` `310,700,2980` `350,900,3300` passes, though IO is up while CORE is at 700 mV. With 700 in place of the one 810, it's out of order.
3. **A capture that ends early passes.** Add `900,0,3300` and `1000,0,3300` to example/run/001.csv, and it has a brownout. Cut it at an earlier line's end, after both crossings, and it passes. A collapse in the very last row passes too: 001.csv with `5000,0,0` added. Nothing sets a least length for a capture.
4. **Leaving out a rail loses an order that only delays gave.** With `delay CORE AUX min 100 us`, `delay AUX IO min 100 us` and `--without AUX`, IO may cross 200 us before CORE. With `order CORE AUX IO`, that fails. This belongs with question 1 in NOTES.md.
5. **A capture that's rewritten during a check can pass, though every version of it fails.**
   - Ordinary writes are enough. A loop truncated and rewrote a 320 kB capture without a pause, with a brownout near its start or its end by turns. 43 of 16,628 checks passed. In those that were traced, only the first part of the file was read, and its size and modification time were the same before and after. With 5 ms between rewrites, or with a rename, none passed.
   - Through a memory mapping, 692 of 2,130 checks passed.
6. **Some captures are left out of a run that passes.** A failing capture in a subfolder only gets the subfolder named on standard error. One behind a link to a folder, or named `002.csv.gz`, gets no mention.
7. **Some bad waveforms break no rule.** With CORE alone, these pass: a false start without `max_fallback` (`0,0` `100,750` `200,0` `5000,0` `5200,900`), an overshoot to 5,000 mV, and 1,000 sags to 0 mV of 49 us each, 1 us apart.
8. **A lone CR doesn't end a comment in the specification.** In a file whose other lines end in LF, `# x`, CR, `order CORE IO` loses that order without a word, and 002.csv is no longer out of order. Many editors show it as two lines.
