# Notes

## Open questions
SPEC.md leaves these open. Each has the answer that the program gives today.

1. **Does the time before power-on count as a brownout?** Read literally, it would, and every capture would fail. So one stretch below the level is left out: the one that a capture starts in, provided that the rail then reaches the level. A power-off at the end of a capture does count.
2. **How long does a sag last between samples?** It runs from the first sample below the level to the first one that's back at or above it, or to the last sample if the rail never recovers. SPEC.md says both "longer than allowed" and "at least the minimum duration". A sag of exactly that duration is reported.
3. **What is a ramp's slope measured over?** From the last sample at or below the rail's `ramp_from` level to its crossing, as datasheets do. Noise cuts a ramp into tiny segments, whose own slopes would fail every real capture. A mean can hide a jump, so a rail may also limit the slope between neighboring samples of its ramp.
4. **Are two rails that cross in the same sample in order?** No, since the capture can't show which was first.
5. **Should negative rails be checked?** A crossing is always upward, so a negative rail has to be recorded as its magnitude.

## Rules that must always hold
1. A reported crossing is the first sample in its segment at or above the threshold, and no earlier segment has one.
2. Bisection and the linear scan return the same index for every monotone segment.
3. A brownout is reported exactly when the voltage stays below the level for at least the minimum duration (see questions 1 and 2).
4. Slopes are computed in integers and never overflow, and rounding never moves one across a limit.
5. A capture never passes if a rail came up before, or without, one that has to precede it.
6. A run never passes if one of its captures couldn't be read, or if it has none.
