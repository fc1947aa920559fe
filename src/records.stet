// Keeps each figure's worst reading over a run's captures. The rules come first, and then the code.
must not panic

import ./figures { Figure, Kind, Reading, is_worse }
import ./outcome { Outcome }

// A capture's name, and its reading of each figure.
pub data Measured { capture_name: Text, readings: List<Reading?> }

// A figure's worst reading in a run so far, and the name of the capture that has it.
pub data Record { capture_name: Text, reading: Reading }

// Whether it's the capture that the record names, and has that reading of the figure at `f`.
pub spec fn has_record(outcome: Outcome<Measured>, f: Int, record: Record) -> Bool {
  outcome is :read(_, Measured { capture_name, readings })
    and capture_name == record.capture_name
    and 0 <= f < readings.size
    and readings[f] == record.reading
}

// Whether it has a reading of the figure at `f` that's worse than the record, or where there's
// none.
pub spec fn breaks_record(
  outcome: Outcome<Measured>,
  f: Int,
  figure: Figure,
  record: Record?,
) -> Bool {
  outcome is :read(_, Measured { readings, .. })
    and 0 <= f < readings.size
    and readings[f] is some(reading)
    and if record is some(kept) { is_worse(figure.kind, reading, kept.reading) } else { true }
}

// Whether `after` has the records that `before` and the batch call for.
pub spec fn takes_in(
  figures: [Figure],
  before: [Record?],
  batch: [Outcome<Measured>],
  after: [Record?],
) -> Bool {
  before.size == figures.size and after.size == figures.size and every f, figure in figures {
    (after[f] == before[f]
        or (after[f] is some(record)
          and (any outcome in batch { has_record(outcome, f, record) })
          and if before[f] is some(kept) {
            is_worse(figure.kind, record.reading, kept.reading)
          } else {
            true
          }))
      and every outcome in batch { not breaks_record(outcome, f, figure, after[f]) }
  }
}

// Takes the readings of a run's next capture. A record only gives way to a worse value.
pub fn keep_worst(edit records: [Record?], figures: [Figure], measured: Measured) {
  require records.size == figures.size, measured.readings.size == figures.size
  claim every f, figure in figures {
    if measured.readings[f] is some(reading)
        and (if (old records)[f] is some(kept) {
          is_worse(figure.kind, reading, kept.reading)
        } else {
          true
        }) {
      records[f] is some(record)
        and record.capture_name == measured.capture_name
        and record.reading == reading
    } else {
      records[f] == (old records)[f]
    }
  }

  for f, figure in figures {
    reading = measured.readings[f] else continue
    if records[f] is some(kept) and not beats(figure.kind, reading.value, kept.reading.value) {
      continue
    }

    records[f] = Record { capture_name: measured.capture_name, reading }
  }
}

fn beats(kind: Kind, value: i128, other: i128) -> Bool {
  match kind {
    :slowest_ramp | :lowest_dip | :shortest_delay(_) => value < other
    :steepest_ramp | :steepest_step | :deepest_fall | :longest_sag | :highest | :longest_delay(_) =>
      value > other
  }
}
