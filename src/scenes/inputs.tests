// Refusing a catalog or a feed that can't be relied on.
import server/scenarios { CommandResult, remove_file, run_command, write_file }
import ../fixtures { inn, listing }
import ./machine { Files, pause_at_each_operation, read_outputs, slow_files, stopping, with_files }

// What a command printed, and what it left in the files that it might save.
data Ending { result: CommandResult, outputs: List<List<u8>?> }

fn stop_a_run() { _ = run_command("run catalog feed {stopping} --progress p") }

fn replace_feed(text: Text?) {
  if text is some(lines) { write_file("feed", lines) } else { remove_file("feed") }
}

// How a command ends if the feed has this text from before it begins.
fn after_stopped_run(text: Text?, command: fn() -> CommandResult) -> Ending {
  var ending: Ending? = none
  with_files(slow_files, () => {
    stop_a_run()
    replace_feed(text)
    ending = Ending { result: command(), outputs: read_outputs() }
  })

  ending else panic("the scene has been played")
}

test "a missing file or a garbled catalog is refused" with scenarios {
  with_files(Files { feed: listing("") }, () => {
    expect run_command("run catalog x")
      == CommandResult { exit_code: 2, stderr: "feedsplit: \"x\": no such file or folder\n" }
    expect run_command("run feed catalog") == CommandResult {
      exit_code: 2,
      stderr: "feedsplit: the catalog's line 1 wasn't understood: \"id\": can't be empty\n",
    }
  })
}

test "a catalog with a negative price is refused" with scenarios {
  with_files(Files { catalog: inn(1) + inn(2, -1), feed: inn(1) }, () => {
    result = run_command("run catalog feed")
    expect result.exit_code == 2 and result.stdout == "" and result.stderr.contains("price_cents")
  })
}

test "a feed that grows, shrinks or goes is refused from its reading until the workers stop"
    with scenarios {
  text: Text? = each(slow_files.feed + inn(4), slow_files.feed + "\n", inn(2), "", none)
  command = "run catalog feed --save-catalog catalog {each("", "--progress fresh", "--progress p")}"
  of_old = after_stopped_run(slow_files.feed, () => run_command(command))
  of_new = after_stopped_run(text, () => run_command(command))
  refused = after_stopped_run(text, () => {
    CommandResult { exit_code: 2, stderr: "feedsplit: feed: changed during the import\n" }
  })

  var endings = List<Ending>()
  pause_at_each_operation(
    slow_files,
    command,
    first: 1,
    prepare: stop_a_run,
    meanwhile: () => replace_feed(text),
    check: (result, _) => endings.push(Ending { result, outputs: read_outputs() }),
  )

  endings.dedup()
  expect endings == [of_new, refused, of_old]
}
