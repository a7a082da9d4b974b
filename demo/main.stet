// Cleans up a greenhouse thermometer's log, which has a dropout, a pause and two wild readings.

import rolling { Quantile, UsualRange, Verdict, Window }

// Each entry is a minute, and the temperature then in degrees Celsius.
const log: List<(Int, F64?)> = [
  (0, 18.2),
  (5, 18.4),
  (10, 18.3),
  (15, 85.0),
  (20, 18.9),
  (25, none),
  (30, 19.4),
  (35, 19.6),
  (40, -40.0),
  (45, 20.1),
  (50, 20.3),
  (55, 20.2),
  (120, 23.5),
  (125, 23.4),
  (130, 23.8),
]

// A greenhouse warms and cools, so being a little outside the usual range is no cause for alarm.
fn is_wild(degrees: F64, low: F64, high: F64) -> Bool {
  degrees < low - 2.0 or degrees > high + 2.0
}

fn cell(degrees: F64?) -> Text {
  (degrees.map(value => value.to_fixed(1)) else "-").pad_start(9)
}

fn remark(verdict: Verdict?) -> Str {
  match verdict {
    some(:too_low) => "  too low"
    some(:too_high) => "  too high"
    some(:usual) | none => ""
  }
}

fn main() {
  times = log.map(entry => Moment.epoch() + entry.0 * 1m)
  readings = log.map(entry => entry.1)
  window = Window.centered_time(times, 15m).needing(4)
  usual = UsualRange.between(Quantile.percent(35), Quantile.percent(65))

  medians = rolling.medians(readings, window, (a, b) => a < b)
  verdicts = rolling.flag_outliers(readings, window, usual, (a, b) => a < b, is_wild)
  cleaned = rolling.replace_outliers(readings, window, usual, (a, b) => a < b, is_wild)

  Console.print("minute  reading   median  cleaned")
  for at, (minute, reading) in log {
    cells = cell(reading) + cell(medians[at]) + cell(cleaned[at])
    Console.print("{"{minute}".pad_start(6)}{cells}{remark(verdicts[at])}")
  }
}
