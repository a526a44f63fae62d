// Mishaps that the user schedules for a worker. On the command line, workers count from 1.
import time
import ./ledger { WorkerId }

// A time since the start of the import.
pub type Offset = Duration where 0s <= it <= 24h, "must be 0s to 24h"

// The worker stops for good, and forgets everything.
pub data Crash { worker: WorkerId, at: Offset }

// The worker goes on reading, but no message gets to it or from it.
pub data Isolation { worker: WorkerId, from: Offset, until: Offset }

pub Crash is Shown {
  fn text(self) -> Text { "{@worker + 1}@{@at}" }
}

pub Crash is FromText {
  misfit = "must be a worker and a time up to 24h, as in 2@1.5s"

  fn read(text: Str) -> Crash? {
    (worker, at) = text.cut('@')
    Crash { worker: try parse_worker(worker), at: try parse_offset(try at) }
  }
}

pub Isolation is Shown {
  fn text(self) -> Text { "{@worker + 1}@{@from}..{@until}" }
}

pub Isolation is FromText {
  misfit = "must be a worker and two rising times up to 24h, as in 2@1s..3s"

  fn read(text: Str) -> Isolation? {
    (worker, some(times)) = text.cut('@') else return none
    (first, some(second)) = times.cut_text("..") else return none
    from = try parse_offset(first)
    until = try parse_offset(second)
    if until < from { return none }
    Isolation { worker: try parse_worker(worker), from, until }
  }
}

fn parse_worker(text: Str) -> WorkerId? {
  number = try text.to_int()
  if number < 1 { none } else { Size.of(number - 1) }
}

fn parse_offset(text: Str) -> Offset? { Offset.of(try time.parse_duration(text)) }
