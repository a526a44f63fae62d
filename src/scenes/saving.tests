// Saving the new catalog, even through faults or while other commands save it too.
import server/scenarios {
  CommandResult, read_file, read_file_bytes, remove_file, run_command, write_file,
}
import ../fixtures { inn, inns, listing }
import ./machine { Files, pause_at_each_operation, slow_files, stopping, two_cities, with_files }

fn changed_message(file: Str) -> Text {
  "feedsplit: \"{file}\": it has changed since it was read\n"
}

// Pauses a run at each of its file operations after the first, which is when it begins. Meanwhile
// Lima's run saves to the same file, as it may also have done before.
fn expect_no_save_undone(file: Str, options: Str, has_lima_saved: Bool) {
  command = "run catalog feed --save-catalog"
  lima_command = "{command} {file} --city Lima"
  pause_at_each_operation(
    two_cities,
    "{command} {file} {options}",
    first: 2,
    prepare: () => {
      if has_lima_saved { expect run_command(lima_command).exit_code == 0 }
      expect run_command("{command} alone {options}").exit_code == 0
    },
    meanwhile: () => (read_file(file), run_command(lima_command), read_file(file)),
    check: (slow, (before_lima, lima, after_lima)) => {
      expect read_file(file) == if lima.exit_code == 0 { after_lima } else { read_file("alone") }

      // Just one gives way, unless the slow run had saved before Lima's began.
      failures = [slow, lima].filter(result => result.exit_code != 0)
      expect failures.size == Int(before_lima != read_file("alone"))
      for result in failures {
        expect (result.exit_code, result.stderr) == (2, changed_message(file))
        expect result.stdout.ends_with(" removed\n")
      }
    },
  )
}

test "a saved catalog keeps its order, with each id once, and then has the additions"
    with scenarios {
  odd = `z\u2028\n`
  catalog = inn(3) + "\n" + inn(4) + inn(1, 50) + inn(2) + inn(3, 30) + inn(1)
  text = inn(9) + inn(1) + listing(odd) + inn(3, 300) + inn(2) + inn(8) + inn(9, 900)
  with_files(Files { catalog, feed: text }, () => {
    command = "run catalog feed {each("", "--quiet")}"
    expect run_command("{command} --save-catalog new") == run_command(command)
    expect read_file("catalog") == catalog
    expect read_file("new")
      == listing("h3", 300)
        + listing("h1")
        + listing("h2")
        + listing("h9", 900)
        + listing(odd)
        + listing("h8")
  })
}

test "no catalog is saved if removals are withheld, whatever the reason" with scenarios {
  (text, options) = each(
    (inns(2), "--deadline 0s"),
    (inn(1) + "oops", ""),
    ("\n", ""),
    (inn(1), "--max-removals 2"),
    (inn(1), "--city oslo"),
  )
  with_files(Files { feed: text }, () => {
    before = read_file("catalog")
    for file in ["catalog", "new"] {
      expect run_command("run catalog feed {options} --save-catalog {file}").exit_code == 1
    }

    expect read_file("catalog") == before and read_file("new") is none
  })
}

test "the catalog isn't saved over the feed or the progress file" with scenarios {
  (options, problem) = each(
    ("--save-catalog feed", "feed: is the feed"),
    ("--save-catalog ./feed --progress new", "./feed: is the feed"),
    ("--save-catalog ./p --progress p", "./p: is the progress file"),
    ("--save-catalog new --progress new", "new: is the progress file"),
    ("--save-catalog new --progress ./new", "new: is the progress file"),
  )

  with_files(slow_files, () => {
    _ = run_command("run catalog feed {stopping} --progress p")
    before = ["catalog", "feed", "p", "new"].map(name => read_file_bytes(name))
    expect run_command("run catalog feed {options}") == CommandResult {
      exit_code: 2,
      stderr: "feedsplit: {problem}, so the catalog can't be saved there\n",
    }

    expect ["catalog", "feed", "p", "new"].map(name => read_file_bytes(name)) == before
  })
}

test "if the catalog can't be saved, the results and the progress still stand" with scenarios {
  with_files(slow_files, () => {
    result = run_command("run catalog feed --progress p --save-catalog nowhere/new")
    expect result.exit_code == 2 and result.stderr.contains("nowhere/new")
    expect result.stdout == run_command("run catalog feed").stdout
    expect run_command("run catalog feed --progress p").stdout
      .contains("run 2 began with 433 bytes")
  })
}

test "after a kill or a disk fault, each file is old or new, and the import goes on"
    with scenarios {
  with_files(slow_files, () => {
    _ = run_command("run catalog feed {stopping} --progress p")
    old_progress = read_file_bytes("p")
    write_file("trial", old_progress else [])
    expect run_command("run catalog feed --progress trial --save-catalog new").exit_code == 0

    command = "run catalog feed --progress p --save-catalog catalog"
    result = simulate(() => run_command(command))
    is_progress_saved = read_file_bytes("p") == read_file_bytes("trial")
    is_catalog_saved = read_file("catalog") == read_file("new")
    expect is_progress_saved or read_file_bytes("p") == old_progress
    expect is_catalog_saved or read_file("catalog") == inns(4)

    // The progress is saved first, then the results are printed, and the catalog comes last.
    expect result.stdout == "" or is_progress_saved
    expect not is_catalog_saved or result.stdout.ends_with("2 added, 2 changed, 1 removed\n")
    expect result.exit_code != 0 or is_catalog_saved

    expect run_command(command).exit_code == 0
    expect read_file("catalog") == read_file("new")
  })
}

test "after a kill or a disk fault, a city's catalog is old or new" with scenarios {
  with_files(two_cities, () => {
    before = read_file("catalog")
    command = "run catalog feed --city Oslo --save-catalog"
    expect run_command("{command} new").exit_code == 0

    result = simulate(() => run_command("{command} catalog"))
    expect read_file("catalog") == read_file("new")
      or (result.exit_code != 0 and read_file("catalog") == before)
    expect run_command("{command} catalog").exit_code == 0
    expect read_file("catalog") == read_file("new")
  })
}

test "of two cities that are saved at once, neither undoes the other" with scenarios {
  command = "run catalog feed --save-catalog catalog --city"
  with_files(two_cities, () => {
    scenarios.check_concurrent("{command} Oslo", "{command} Lima", busy: ["changed"])
  })
}

test "a city that's overtaken keeps its results and its progress, and can be run again"
    with scenarios {
  command = "run catalog feed --progress p --save-catalog catalog"
  pause_at_each_operation(
    two_cities,
    "{command} --city Oslo",
    first: 1,
    prepare: () => {},
    meanwhile: () => run_command("{command} --city Lima"),
    check: (oslo, lima) => {
      expect oslo.exit_code == 0 or lima.exit_code == 0
      for (city, result) in [("Oslo", oslo), ("Lima", lima)] {
        expect result.stdout.ends_with("1 added, 1 changed, 1 removed\n")
        if result.exit_code != 0 {
          expect (result.exit_code, result.stderr) == (2, changed_message("catalog"))
          again = run_command("{command} --city {city}")
          expect again.stdout.contains("run 3 began with 228 bytes")
        }
      }

      expect run_command(command).stdout.ends_with("0 added, 0 changed, 0 removed\n")
    },
  )
}

test "no save undoes one that was made after its command began" with scenarios {
  expect_no_save_undone(each("catalog", "new"), each("", "--city Oslo"), has_lima_saved: false)
}

test "no save undoes one that wrote the same bytes again" with scenarios {
  expect_no_save_undone("new", each("", "--city Oslo"), has_lima_saved: true)
}

test "a file that's created, edited or deleted during the import is left alone" with scenarios {
  (file, is_deleted) = each(("new", false), ("other", false), ("other", true))
  command = "run catalog feed {each("", "--city Oslo")}"
  pause_at_each_operation(
    two_cities,
    "{command} --progress p --save-catalog {file}",
    first: 2,
    prepare: () => write_file("other", inn(1)),
    meanwhile: () => {
      if is_deleted { remove_file(file) } else { write_file(file, inn(2)) }
      read_file_bytes("p") is none
    },
    check: (result, was_importing) => {
      if not was_importing { return }
      expect read_file(file) == if is_deleted { none } else { inn(2) }
      expect result
        == CommandResult { ..run_command(command), exit_code: 2, stderr: changed_message(file) }
      expect run_command("{command} --progress p").stdout.contains("run 2 began with 228 bytes")
    },
  )
}
