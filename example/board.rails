# The core has to be up before the I/O rail.
rail CORE
  ramp_from 90 mV
  threshold 810 mV
  min_slope 200 mV/ms
  max_slope 5000 mV/ms
  brownout_level 760 mV
  brownout_duration 50 us

rail IO
  ramp_from 330 mV
  threshold 2970 mV
  min_slope 500 mV/ms
  max_slope 20000 mV/ms
  max_step_slope 30000 mV/ms
  brownout_level 2800 mV
  brownout_duration 100 us

order CORE IO
