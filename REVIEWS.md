# Reviews

## 2027-01-07, at 65318b7
**No bug found.** The cases that the owner may want to decide are listed below.

### What was tried
- 3,000 generated runs (37,000 captures) through `check` and `worst`, against a separate model of the rules in README.md and NOTES.md, and 150 of them through `time`. They had up to 16 rails with odd names, overlapping and contradictory orders, delays, ties, and `--without` with the column missing, noisy or not numeric. Every line, summary and exit code agreed.
- Odd forms of `--without`, of numbers and of file names; the 32-bit and 64-bit extremes; a specification or capture given twice over; and the line numbers of 300 damaged files.
- Links, a pipe, a full disk, output into the run's own folder, and captures that are replaced or rewritten during a check.
- 100,000 captures, a line of 300 MB, 20,000 columns, 3 million brownouts, and 500 of 1,000 rails left out. None took over 2.5 s.

### For the owner to decide
Each of these exits with 0 on a board that might not deserve it. README.md or NOTES.md allows all but the last. The settings are those of example/board.rails, and a capture is written as its rows.

1. **A rail can sit below its brownout level for any time on its way up.** With CORE alone and `brownout_level 880 mV`, `0,0` `200,820` `1000000,820` `1000100,900` passes, after a second below the level. `worst` shows no sag and no dip. SPEC.md's rule for brownouts has no such exception.
2. **A spike can hide a wrong order.** `0,0,0` `100,0,300` `200,500,1500` `300,700,2900` `301,810,2920` `302,700,2940` `310,700,2980` `350,900,3300` passes, though IO is up while CORE is at 700 mV. With 700 in place of the one 810, it's out of order.
3. **A capture that ends early passes.** Add `900,0,3300` and `1000,0,3300` to example/run/001.csv, and it has a brownout. Cut it at an earlier line's end, after both crossings, and it passes. A collapse in the very last row passes too: 001.csv with `5000,0,0` added. Nothing sets a least length for a capture.
4. **Leaving out a rail loses an order that only delays gave.** With `delay CORE AUX min 100 us`, `delay AUX IO min 100 us` and `--without AUX`, IO may cross 200 us before CORE. With `order CORE AUX IO`, that fails. This belongs with question 1 in NOTES.md.
5. **A capture that's rewritten during a check can pass, though every version of it fails.**
   - Ordinary writes are enough. A loop truncated and rewrote a 320 kB capture without a pause, with a brownout near its start or its end by turns. 43 of 16,628 checks passed. In those that were traced, only the first part of the file was read, and its size and modification time were the same before and after. With 5 ms between rewrites, or with a rename, none passed.
   - Through a memory mapping, 692 of 2,130 checks passed.
6. **Some captures are left out of a run that passes.** A failing capture in a subfolder only gets the subfolder named on standard error. One behind a link to a folder, or named `002.csv.gz`, gets no mention.
7. **Some bad waveforms break no rule.** With CORE alone, these pass: a false start without `max_fallback` (`0,0` `100,750` `200,0` `5000,0` `5200,900`), an overshoot to 5,000 mV, and 1,000 sags to 0 mV of 49 us each, 1 us apart.
8. **A lone CR doesn't end a comment in the specification.** In a file whose other lines end in LF, `# x`, CR, `order CORE IO` loses that order without a word, and 002.csv is no longer out of order. Many editors show it as two lines.

## 2027-01-07, second review, at 20e2b9d
**No bug found.** This one looked where the first didn't, and has five more cases for the owner.

### What was tried
- 600 generated runs of long captures (7,172 of them, 48 million rows) against a new model of the rules, apart from delays and `--without`. They were aimed at the fast ways of reading: 1 to 15 rails, padded and signed cells, spare text columns, times that gain a digit or change sign, and a sag or a damaged cell deep in settled rows. Every violation, rail figure, damaged line's number, summary and exit code agreed. A quarter were also run under valgrind, which has no AVX-512.
- Output that's non-blocking or unread for 75 s, and both streams in one file. No line was lost or split. With standard output closed, a run that has something to print exits with 2.
- Injected errors and stalls while listing the folder and reading a capture, a file that's only partly cached, few file descriptors, signals, and a pause of 130 s. None made a failing run pass, or gave part of a folder as the whole.
- `time` on 1 and 4 cores, on clean and noisy runs, on a million captures, and on 900 million rows (13 s). Its figures grow in step with the run, and it stops at the first damaged capture.
- 1,556 file names, covering every byte that's allowed; links that loop, dangle or stay inside the folder; and a specification from a pipe, in UTF-16 or Latin-1, or with CR endings.

### For the owner to decide
The numbers go on from the first review's. Cases 9 to 12 exit with 0 and give no warning. The settings are those of example/board.rails.

9. **A run that's replaced during a check can pass, though the old run and the new one both fail.** Folders A and B each have 10,000 captures under the same names. Only A's last and B's first have a brownout. Run `check` on a link `latest` that points to A, and point it to B halfway through. All 20 tries gave `10,000 passed`. Renaming the folders did so in 5 of 20, and the rest exited with 2. README.md and NOTES.md only speak of a single file that changes.
10. **A gap in a capture passes, however long it is.** With CORE alone, `0,0` `200,900` `201,900` `5000000,900` passes, with 5 s unrecorded against a limit of 50 us. `0,0` `200,900` `5000,0` `5010,900` has a sag of just 10 us, though the rail was last seen up 4,800 us earlier. A gap flattens a ramp too: `0,0` `1,0` `2,0` `1000,900` `1001,900` passes, however steep the edge was. Nothing limits the time between samples, so lost rows or too slow a sample rate aren't noticed.
11. **A `#` in a name starts a comment.** Active-low signals are often named that way, as in `RST#`. With `rail RST#` and `order CORE RST# IO`, the rail is RST and the order ends there, so IO may cross first. A column named `RST#` is refused, but once it's renamed to `RST` as the error suggests, `0,0,0,0` `200,0,0,3300` `400,900,0,3300` `600,900,900,3300` passes (columns CORE, RST and IO, and RST has CORE's settings). And `rail CORE#2` checks the column `CORE`, so it passes while `CORE#2` stays at 0 mV.
12. **Quoted commas can put a rail in another's column.** README.md says that cells can't be quoted, but such a file is read if its commas happen to add up. With CORE alone and the header `time_us,"T, C",CORE,IO,V`, the rows `0,25,0,0,"1,5"` and `200,25,0,900,"1,5"` pass on IO's voltages, though CORE never rises.
13. **`time` can mislead.**
    - Its first table flatters bisection. On 20,000 clean captures, where each rail is one segment, the linear scan took 36 ms in the first table and 7 ms in the second, over the same samples. So bisection, at 2 ms, is shown as 18 times as fast, and is 3.5 times as fast as the quicker scan. README.md only hints at this, by saying that the second table uses vector instructions.
    - A pause can end up in the median. Stopped for 130 s and resumed, it showed 68.7 s for a scan that takes 0.26 s, with a spread of 199%. On a busy machine, the times were up to 3.7 times too long, though the ratios held.
