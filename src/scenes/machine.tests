// Helpers for the tests in this folder and in main.tests, which run the real main on a simulated
// machine.
import sim
import server/scenarios { CommandResult, read_file_bytes, run_command }
import ../fixtures { inn, inns, lima_inn, listing, slow_inn }
import ../main

// What the machine's files "catalog" and "feed" hold at the start.
pub data Files { catalog: Text = listing("a") + listing("b") + listing("c"), feed: Text = "" }

pub fn with_files(files: Files, scene: fn()) {
  named = [("catalog", files.catalog.bytes), ("feed", files.feed.bytes)]
  scenarios.run(main.main, autostart: false, files: named, scene)
}

// Pauses a command at each of its file operations in turn, from the `first` until it has no more,
// each time on a new machine. `prepare` comes before the command, `meanwhile` runs during the
// pause, and `check` gets the command's result and what `meanwhile` returned.
pub fn pause_at_each_operation<T>(
  files: Files,
  command: Str,
  first: Int,
  prepare: fn(),
  meanwhile: concurrent fn() -> T,
  check: fn(CommandResult, T),
) {
  var operation = first, is_past_last = false
  while not is_past_last {
    with_files(files, () => {
      prepare()
      match sim.pause_at_file_operation(
        operation,
        1s,
        () => run_command(command),
        _ => meanwhile(),
      ) {
        (result, some(seen)) => {
          check(result, seen)
          operation += 1
        }
        (_, none) => is_past_last = true
      }
    })
  }

  expect operation > first
}

pub const slow_files = Files {
  catalog: inns(4),
  feed: inn(2) + slow_inn(1, 250) + inn(3, 175) + inn(6) + inn(1, 300) + inn(5),
}

// Two workers are stopped in that feed's slow second line, whose hotel comes again later.
pub const stopping = "--workers 2 --delay 0s --deadline 350ms"

// Oslo and Lima each have an addition, a change and a removal.
pub const two_cities = Files {
  catalog: inn(1) + lima_inn(2) + inn(3) + lima_inn(4),
  feed: lima_inn(2, 250) + inn(1, 175) + lima_inn(6) + inn(5),
}

pub const lone_run = "run catalog feed --workers 1 --delay 0s"

// What that command prints above its last line, for a feed of a few hundred bytes.
pub fn lone_summary(size: Size, line_count: Size) -> Text {
  """
    worker 1  ################################################################

    from   to  lines  read by   how it got them
       0  {size}      {line_count}  worker 1  first share

    {size} of {size} bytes and {line_count} lines imported in 200ms
    0 splits, 0 rescues, 0 of 7 messages lost

    """
}

// The lines that remove these numbered hotels.
pub fn removals(first: Size, last: Size) -> Text {
  List.filled_by(last - first + 1, index => "remove \"h{first + index}\"\n").join("")
}

// The files that a test might have a command save.
pub fn read_outputs() -> List<List<u8>?> {
  ["catalog", "fresh", "p"].map(name => read_file_bytes(name))
}
