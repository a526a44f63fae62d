// These tests run the real main on a simulated machine.
import server/scenarios {
  CommandResult, read_file, read_file_bytes, remove_file, run_command, write_file,
}
import ./feed
import ./fixtures { inn, inns, listing, lopsided }
import ./scenes/machine {
  Files, pause_at_each_operation, read_outputs, slow_files, stopping, two_cities, with_files,
}

test "a missing file or a garbled catalog is refused" with scenarios {
  with_files(Files { feed: listing("") }, () => {
    expect run_command("run catalog x")
      == CommandResult { exit_code: 2, stderr: "feedsplit: \"x\": no such file or folder\n" }
    expect run_command("run feed catalog") == CommandResult {
      exit_code: 2,
      stderr: "feedsplit: the catalog's line 1 wasn't understood: \"id\": can't be empty\n",
    }
  })
}

test "a number that's out of range is refused" with scenarios {
  option = each(
    "--workers 0",
    "--loss 91",
    "--repeats 101",
    "--delay 11s",
    "--min-tail 0",
    "--crash 5@1s",
    "--isolate 5@1s..2s",
    "--join 25h",
    "--deadline 25h",
  )
  with_files(Files {}, () => {
    result = run_command("run catalog feed {option}")
    expect result.exit_code == 2 and result.stdout == ""
    expect result.stderr.contains(option.cut(' ').0)
  })
}

test "a sample feed differs a little from its catalog" with scenarios {
  with_files(Files {}, () => {
    for kind in ["catalog", "feed"] {
      write_file("sample_{kind}", run_command("sample {kind} --hotels 500").stdout)
    }

    result = run_command("run sample_catalog sample_feed --quiet")
    expect result.exit_code == 0 and result.stdout.ends_with("4 added, 4 changed, 5 removed\n")
  })
}

test "each option changes the run as it says" with scenarios {
  (option, plan) = each(
    ("--workers 3", Plan { workers: 3 }),
    ("--no-splits", Plan { min_tail: none }),
    ("--min-tail 16", Plan { min_tail: 16 }),
    ("--seed 2", Plan { seed: 2 }),
    ("--delay 200ms", Plan { max_delay: 200ms }),
    ("--loss 30", Plan { loss: 30 }),
    ("--repeats 30", Plan { repeats: 30 }),
    ("--crash 2@300ms", Plan { crashes: [Crash { worker: 1, at: 300ms }] }),
    ("--isolate 2@0s..2s", Plan { isolations: [Isolation { worker: 1, from: 0s, until: 2s }] }),
    ("--join 0s --join 1s", Plan { joins: [0s, 1s] }),
    ("--deadline 500ms", Plan { deadline: 500ms }),
  )

  text = lopsided(40, slow_count: 10)
  run = simulation.run(text.bytes, plan)
  expected = report.summarize(run, run.cluster.conclude(changes.catalog_of(feed.read_all(text))))
  with_files(Files { feed: text }, () => {
    expect run_command("run feed feed {option}").stdout == expected
    expect run_command("run feed feed").stdout != expected
  })
}

test "a saved catalog keeps its order, with each id once, and then has the additions"
    with scenarios {
  odd = `z\u2028\n`
  catalog = inn(3) + "\n" + inn(4) + inn(1, 50) + inn(2) + inn(3, 30) + inn(1)
  text = inn(9) + inn(1) + listing(odd) + inn(3, 300) + inn(2) + inn(8) + inn(9, 900)
  with_files(Files { catalog, feed: text }, () => {
    command = "run catalog feed {each("", "--quiet")}"
    expect run_command("{command} --save-catalog new") == run_command(command)
    expect read_file("catalog") == catalog
    expect read_file("new")
      == listing("h3", 300)
        + listing("h1")
        + listing("h2")
        + listing("h9", 900)
        + listing(odd)
        + listing("h8")
  })
}

test "no catalog is saved if removals are withheld, whatever the reason" with scenarios {
  (text, options) = each(
    (inns(2), "--deadline 0s"),
    (inn(1) + "oops", ""),
    ("\n", ""),
    (inn(1), "--max-removals 2"),
    (inn(1), "--city oslo"),
  )
  with_files(Files { feed: text }, () => {
    before = read_file("catalog")
    for file in ["catalog", "new"] {
      expect run_command("run catalog feed {options} --save-catalog {file}").exit_code == 1
    }

    expect read_file("catalog") == before and read_file("new") is none
  })
}

test "the catalog isn't saved over the feed or the progress file" with scenarios {
  (options, problem) = each(
    ("--save-catalog feed", "feed: is the feed"),
    ("--save-catalog ./feed --progress new", "./feed: is the feed"),
    ("--save-catalog ./p --progress p", "./p: is the progress file"),
    ("--save-catalog new --progress new", "new: is the progress file"),
    ("--save-catalog new --progress ./new", "new: is the progress file"),
  )

  with_files(slow_files, () => {
    _ = run_command("run catalog feed {stopping} --progress p")
    before = ["catalog", "feed", "p", "new"].map(name => read_file_bytes(name))
    expect run_command("run catalog feed {options}") == CommandResult {
      exit_code: 2,
      stderr: "feedsplit: {problem}, so the catalog can't be saved there\n",
    }

    expect ["catalog", "feed", "p", "new"].map(name => read_file_bytes(name)) == before
  })
}

test "if the catalog can't be saved, the results and the progress still stand" with scenarios {
  with_files(slow_files, () => {
    result = run_command("run catalog feed --progress p --save-catalog nowhere/new")
    expect result.exit_code == 2 and result.stderr.contains("nowhere/new")
    expect result.stdout == run_command("run catalog feed").stdout
    expect run_command("run catalog feed --progress p").stdout
      .contains("run 2 began with 433 bytes")
  })
}

test "after a kill or a disk fault, each file is old or new, and the import goes on"
    with scenarios {
  with_files(slow_files, () => {
    _ = run_command("run catalog feed {stopping} --progress p")
    old_progress = read_file_bytes("p")
    write_file("trial", old_progress else [])
    expect run_command("run catalog feed --progress trial --save-catalog new").exit_code == 0

    command = "run catalog feed --progress p --save-catalog catalog"
    result = simulate(() => run_command(command))
    is_progress_saved = read_file_bytes("p") == read_file_bytes("trial")
    is_catalog_saved = read_file("catalog") == read_file("new")
    expect is_progress_saved or read_file_bytes("p") == old_progress
    expect is_catalog_saved or read_file("catalog") == inns(4)

    // The progress is saved first, then the results are printed, and the catalog comes last.
    expect result.stdout == "" or is_progress_saved
    expect not is_catalog_saved or result.stdout.ends_with("2 added, 2 changed, 1 removed\n")
    expect result.exit_code != 0 or is_catalog_saved

    expect run_command(command).exit_code == 0
    expect read_file("catalog") == read_file("new")
  })
}

test "of two cities that are saved at once, neither undoes the other" with scenarios {
  command = "run catalog feed --save-catalog catalog --city"
  with_files(two_cities, () => {
    scenarios.check_concurrent("{command} Oslo", "{command} Lima", busy: ["changed"])
  })
}

test "a city that's overtaken keeps its results and its progress, and can be run again"
    with scenarios {
  command = "run catalog feed --progress p --save-catalog catalog"
  pause_at_each_operation(
    two_cities,
    "{command} --city Oslo",
    first: 1,
    prepare: () => {},
    meanwhile: () => run_command("{command} --city Lima"),
    check: (oslo, lima) => {
      expect oslo.exit_code == 0 or lima.exit_code == 0
      for (city, result) in [("Oslo", oslo), ("Lima", lima)] {
        expect result.stdout.ends_with("1 added, 1 changed, 1 removed\n")
        if result.exit_code != 0 {
          expect (result.exit_code, result.stderr) == (2, changed_message("catalog"))
          again = run_command("{command} --city {city}")
          expect again.stdout.contains("run 3 began with 228 bytes")
        }
      }

      expect run_command(command).stdout.ends_with("0 added, 0 changed, 0 removed\n")
    },
  )
}

test "after a kill or a disk fault, a city's catalog is old or new" with scenarios {
  with_files(two_cities, () => {
    before = read_file("catalog")
    command = "run catalog feed --city Oslo --save-catalog"
    expect run_command("{command} new").exit_code == 0

    result = simulate(() => run_command("{command} catalog"))
    expect read_file("catalog") == read_file("new")
      or (result.exit_code != 0 and read_file("catalog") == before)
    expect run_command("{command} catalog").exit_code == 0
    expect read_file("catalog") == read_file("new")
  })
}

fn changed_message(file: Str) -> Text {
  "feedsplit: \"{file}\": it has changed since it was read\n"
}

// Pauses a run at each of its file operations after the first, which is when it begins. Meanwhile
// Lima's run saves to the same file, as it may also have done before.
fn expect_no_save_undone(file: Str, options: Str, has_lima_saved: Bool) {
  command = "run catalog feed --save-catalog"
  lima_command = "{command} {file} --city Lima"
  pause_at_each_operation(
    two_cities,
    "{command} {file} {options}",
    first: 2,
    prepare: () => {
      if has_lima_saved { expect run_command(lima_command).exit_code == 0 }
      expect run_command("{command} alone {options}").exit_code == 0
    },
    meanwhile: () => (read_file(file), run_command(lima_command), read_file(file)),
    check: (slow, (before_lima, lima, after_lima)) => {
      expect read_file(file) == if lima.exit_code == 0 { after_lima } else { read_file("alone") }

      // Just one gives way, unless the slow run had saved before Lima's began.
      failures = [slow, lima].filter(result => result.exit_code != 0)
      expect failures.size == Int(before_lima != read_file("alone"))
      for result in failures {
        expect (result.exit_code, result.stderr) == (2, changed_message(file))
        expect result.stdout.ends_with(" removed\n")
      }
    },
  )
}

test "no save undoes one that was made after its command began" with scenarios {
  expect_no_save_undone(each("catalog", "new"), each("", "--city Oslo"), has_lima_saved: false)
}

test "no save undoes one that wrote the same bytes again" with scenarios {
  expect_no_save_undone("new", each("", "--city Oslo"), has_lima_saved: true)
}

test "a file that's created, edited or deleted during the import is left alone" with scenarios {
  (file, is_deleted) = each(("new", false), ("other", false), ("other", true))
  command = "run catalog feed {each("", "--city Oslo")}"
  pause_at_each_operation(
    two_cities,
    "{command} --progress p --save-catalog {file}",
    first: 2,
    prepare: () => write_file("other", inn(1)),
    meanwhile: () => {
      if is_deleted { remove_file(file) } else { write_file(file, inn(2)) }
      read_file_bytes("p") is none
    },
    check: (result, was_importing) => {
      if not was_importing { return }
      expect read_file(file) == if is_deleted { none } else { inn(2) }
      expect result
        == CommandResult { ..run_command(command), exit_code: 2, stderr: changed_message(file) }
      expect run_command("{command} --progress p").stdout.contains("run 2 began with 228 bytes")
    },
  )
}

test "a feed that grows, shrinks or goes is refused from its reading until the workers stop"
    with scenarios {
  text: Text? = each(slow_files.feed + inn(4), slow_files.feed + "\n", inn(2), "", none)
  command = "run catalog feed --save-catalog catalog {each("", "--progress fresh", "--progress p")}"
  of_old = after_stopped_run(slow_files.feed, () => run_command(command))
  of_new = after_stopped_run(text, () => run_command(command))
  refused = after_stopped_run(text, () => {
    CommandResult { exit_code: 2, stderr: "feedsplit: feed: changed during the import\n" }
  })

  var endings = List<Ending>()
  pause_at_each_operation(
    slow_files,
    command,
    first: 1,
    prepare: stop_a_run,
    meanwhile: () => replace_feed(text),
    check: (result, _) => endings.push(Ending { result, outputs: read_outputs() }),
  )

  endings.dedup()
  expect endings == [of_new, refused, of_old]
}

// What a command printed, and what it left in the files that it might save.
data Ending { result: CommandResult, outputs: List<List<u8>?> }

fn stop_a_run() { _ = run_command("run catalog feed {stopping} --progress p") }

fn replace_feed(text: Text?) {
  if text is some(lines) { write_file("feed", lines) } else { remove_file("feed") }
}

// How a command ends if the feed has this text from before it begins.
fn after_stopped_run(text: Text?, command: fn() -> CommandResult) -> Ending {
  var ending: Ending? = none
  with_files(slow_files, () => {
    stop_a_run()
    replace_feed(text)
    ending = Ending { result: command(), outputs: read_outputs() }
  })

  ending else panic("the scene has been played")
}

test "an option that takes one value is refused if it's given twice" with scenarios {
  (command, option, first, second) = each(
    ("run catalog feed --save-catalog catalog", "--city", "Oslo", "Lima"),
    ("run catalog feed --save-catalog catalog", "--max-removals", "5", "6"),
    ("run catalog feed", "--save-catalog", "catalog", "fresh"),
    ("run catalog feed", "--progress", "p", "fresh"),
    ("run catalog feed", "--workers", "4", "2"),
    ("run catalog feed", "--min-tail", "1", "2"),
    ("run catalog feed", "--seed", "1", "2"),
    ("run catalog feed", "--delay", "1s", "2s"),
    ("run catalog feed", "--loss", "1", "2"),
    ("run catalog feed", "--repeats", "1", "2"),
    ("run catalog feed", "--deadline", "1s", "2s"),
    ("sample feed", "--hotels", "1", "2"),
    ("sample feed", "--seed", "1", "2"),
  )

  with_files(two_cities, () => {
    before = read_outputs()
    for again in [" {second}", " {first}", "={second}"] {
      result = run_command("{command} {option} {first} {option}{again}")
      expect result.exit_code == 2 and result.stdout == "" and read_outputs() == before
      expect result.stderr.contains("{option} was given twice")
    }
  })
}

test "faults and joins add up, and a flag may be repeated" with scenarios {
  with_files(slow_files, () => {
    command = "run catalog feed --workers 2 --min-tail 8 -q"
    for (first, second) in [
      ("--crash 1@0s", "--crash 2@0s"),
      ("--isolate 1@0s..2s", "--isolate 2@0s..2s"),
      ("--join 0s", "--join 0s"),
    ] {
      both = run_command("{command} {first} {second}")
      expect both.stderr == ""
      expect both != run_command("{command} {first}") and both != run_command("{command} {second}")
    }

    expect run_command("{command} -q --quiet --no-splits --no-splits")
      == run_command("{command} --no-splits")
  })
}

test "a catalog with a negative price is refused" with scenarios {
  with_files(Files { catalog: inn(1) + inn(2, -1), feed: inn(1) }, () => {
    result = run_command("run catalog feed")
    expect result.exit_code == 2 and result.stdout == "" and result.stderr.contains("price_cents")
  })
}

test "a seed chooses a sample's hotels" with scenarios {
  with_files(Files {}, () => {
    expect run_command("sample feed --hotels 3 --seed 2") == CommandResult {
      stdout: """
        \{"id":"h1","name":"Grand Château","city":"Kyoto","price_cents":30900,"photos":[]}
        \{"id":"h2","name":"Little Garden Hotel","city":"Kyoto","price_cents":25900,"photos":[]}
        \{"id":"h3","name":"Blue Palace","city":"Accra","price_cents":38600,"photos":[]}

        """,
    }
  })
}
