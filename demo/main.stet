// Cleans up a greenhouse thermometer's log, which has a dropout, a pause and two wild readings.

import rolling { Quantile, UsualRange, Verdict, Window }

// Each entry is a minute, and the temperature then in tenths of a degree Celsius.
const log: List<(Int, Int?)> = [
  (0, 182),
  (5, 184),
  (10, 183),
  (15, 850),
  (20, 189),
  (25, none),
  (30, 194),
  (35, 196),
  (40, -400),
  (45, 201),
  (50, 203),
  (55, 202),
  (120, 235),
  (125, 234),
  (130, 238),
]

// A greenhouse warms and cools, so being a little outside the usual range is no cause for alarm.
fn is_wild(tenths: Int, low: Int, high: Int) -> Bool { tenths < low - 20 or tenths > high + 20 }

fn cell(tenths: Int?) -> Text {
  (tenths.map(value => (F64(value) / 10.0).to_fixed(1)) else "-").pad_start(9)
}

fn remark(verdict: Verdict?) -> Str {
  match verdict {
    some(:too_low) => "  too low"
    some(:too_high) => "  too high"
    some(:usual) | none => ""
  }
}

fn main() {
  times = log.map(entry => Moment.epoch() + entry.0 * 1m)
  readings = log.map(entry => entry.1)
  window = Window.centered_time(times, 15m).needing(4)
  usual = UsualRange.between(Quantile.percent(35), Quantile.percent(65))

  medians = rolling.medians(readings, window, (a, b) => a < b)
  verdicts = rolling.flag_outliers(readings, window, usual, (a, b) => a < b, is_wild)
  cleaned = rolling.replace_outliers(readings, window, usual, (a, b) => a < b, is_wild)

  Console.print("minute  reading   median  cleaned")
  for at, (minute, reading) in log {
    cells = cell(reading) + cell(medians[at]) + cell(cleaned[at])
    Console.print("{"{minute}".pad_start(6)}{cells}{remark(verdicts[at])}")
  }
}
