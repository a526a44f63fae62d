// The options and `sample`, through the real main. scenes/ has the tests of whole imports.
import server/scenarios { CommandResult, run_command, write_file }
import ./feed
import ./fixtures { lopsided }
import ./scenes/machine { Files, read_outputs, slow_files, two_cities, with_files }

test "each option changes the run as it says" with scenarios {
  (option, plan) = each(
    ("--workers 3", Plan { workers: 3 }),
    ("--no-splits", Plan { min_tail: none }),
    ("--min-tail 16", Plan { min_tail: 16 }),
    ("--seed 2", Plan { seed: 2 }),
    ("--delay 200ms", Plan { max_delay: 200ms }),
    ("--loss 30", Plan { loss: 30 }),
    ("--repeats 30", Plan { repeats: 30 }),
    ("--crash 2@300ms", Plan { crashes: [Crash { worker: 1, at: 300ms }] }),
    ("--isolate 2@0s..2s", Plan { isolations: [Isolation { worker: 1, from: 0s, until: 2s }] }),
    ("--join 0s --join 1s", Plan { joins: [0s, 1s] }),
    ("--deadline 500ms", Plan { deadline: 500ms }),
  )

  text = lopsided(40, slow_count: 10)
  run = simulation.run(text.bytes, plan)
  expected = report.summarize(run, run.cluster.conclude(changes.catalog_of(feed.read_all(text))))
  with_files(Files { feed: text }, () => {
    expect run_command("run feed feed {option}").stdout == expected
    expect run_command("run feed feed").stdout != expected
  })
}

test "a number that's out of range is refused" with scenarios {
  option = each(
    "--workers 0",
    "--loss 91",
    "--repeats 101",
    "--delay 11s",
    "--min-tail 0",
    "--crash 5@1s",
    "--isolate 5@1s..2s",
    "--join 25h",
    "--deadline 25h",
  )
  with_files(Files {}, () => {
    result = run_command("run catalog feed {option}")
    expect result.exit_code == 2 and result.stdout == ""
    expect result.stderr.contains(option.cut(' ').0)
  })
}

test "an option that takes one value is refused if it's given twice" with scenarios {
  (command, option, first, second) = each(
    ("run catalog feed --save-catalog catalog", "--city", "Oslo", "Lima"),
    ("run catalog feed --save-catalog catalog", "--max-removals", "5", "6"),
    ("run catalog feed", "--save-catalog", "catalog", "fresh"),
    ("run catalog feed", "--progress", "p", "fresh"),
    ("run catalog feed", "--workers", "4", "2"),
    ("run catalog feed", "--min-tail", "1", "2"),
    ("run catalog feed", "--seed", "1", "2"),
    ("run catalog feed", "--delay", "1s", "2s"),
    ("run catalog feed", "--loss", "1", "2"),
    ("run catalog feed", "--repeats", "1", "2"),
    ("run catalog feed", "--deadline", "1s", "2s"),
    ("sample feed", "--hotels", "1", "2"),
    ("sample feed", "--seed", "1", "2"),
  )

  with_files(two_cities, () => {
    before = read_outputs()
    for again in [" {second}", " {first}", "={second}"] {
      result = run_command("{command} {option} {first} {option}{again}")
      expect result.exit_code == 2 and result.stdout == "" and read_outputs() == before
      expect result.stderr.contains("{option} was given twice")
    }
  })
}

test "faults and joins add up, and a flag may be repeated" with scenarios {
  with_files(slow_files, () => {
    command = "run catalog feed --workers 2 --min-tail 8 -q"
    for (first, second) in [
      ("--crash 1@0s", "--crash 2@0s"),
      ("--isolate 1@0s..2s", "--isolate 2@0s..2s"),
      ("--join 0s", "--join 0s"),
    ] {
      both = run_command("{command} {first} {second}")
      expect both.stderr == ""
      expect both != run_command("{command} {first}") and both != run_command("{command} {second}")
    }

    expect run_command("{command} -q --quiet --no-splits --no-splits")
      == run_command("{command} --no-splits")
  })
}

test "a sample feed differs a little from its catalog" with scenarios {
  with_files(Files {}, () => {
    for kind in ["catalog", "feed"] {
      write_file("sample_{kind}", run_command("sample {kind} --hotels 500").stdout)
    }

    result = run_command("run sample_catalog sample_feed --quiet")
    expect result.exit_code == 0 and result.stdout.ends_with("4 added, 4 changed, 5 removed\n")
  })
}

test "a seed chooses a sample's hotels" with scenarios {
  with_files(Files {}, () => {
    expect run_command("sample feed --hotels 3 --seed 2") == CommandResult {
      stdout: """
        \{"id":"h1","name":"Grand Château","city":"Kyoto","price_cents":30900,"photos":[]}
        \{"id":"h2","name":"Little Garden Hotel","city":"Kyoto","price_cents":25900,"photos":[]}
        \{"id":"h3","name":"Blue Palace","city":"Accra","price_cents":38600,"photos":[]}

        """,
    }
  })
}
