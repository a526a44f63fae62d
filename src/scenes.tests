// For the tests that run the real main on a simulated machine.
import sim
import server/scenarios { CommandResult, run_command }
import ./fixtures { inn, inns, lima_inn, listing, slow_inn }
import ./main

// What the machine's files "catalog" and "feed" hold at the start.
pub data Files { catalog: Text = listing("a") + listing("b") + listing("c"), feed: Text = "" }

pub fn with_files(files: Files, scene: fn()) {
  named = [("catalog", files.catalog.bytes), ("feed", files.feed.bytes)]
  scenarios.run(main.main, autostart: false, files: named, scene)
}

// Pauses a command at each of its file operations in turn, from the `first` until it has no more,
// each time on a new machine. `prepare` comes before the command, `meanwhile` runs during the
// pause, and `check` gets the command's result and what `meanwhile` returned.
pub fn pause_at_each_operation<T>(
  files: Files,
  command: Str,
  first: Int,
  prepare: fn(),
  meanwhile: concurrent fn() -> T,
  check: fn(CommandResult, T),
) {
  var operation = first, is_past_last = false
  while not is_past_last {
    with_files(files, () => {
      prepare()
      match sim.pause_at_file_operation(
        operation,
        1s,
        () => run_command(command),
        _ => meanwhile(),
      ) {
        (result, some(seen)) => {
          check(result, seen)
          operation += 1
        }
        (_, none) => is_past_last = true
      }
    })
  }

  expect operation > first
}

pub const slow_files = Files {
  catalog: inns(4),
  feed: inn(2) + slow_inn(1, 250) + inn(3, 175) + inn(6) + inn(1, 300) + inn(5),
}

// Two workers are stopped in that feed's slow second line, whose hotel comes again later.
pub const stopping = "--workers 2 --delay 0s --deadline 350ms"

// Oslo and Lima each have an addition, a change and a removal.
pub const two_cities = Files {
  catalog: inn(1) + lima_inn(2) + inn(3) + lima_inn(4),
  feed: lima_inn(2, 250) + inn(1, 175) + lima_inn(6) + inn(5),
}
