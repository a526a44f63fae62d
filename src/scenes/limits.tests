// The limits on removals, for the whole catalog and for a city.
import server/scenarios { CommandResult, read_file, run_command, write_file }
import ../fixtures { in_city, inn, inns, lima_inn, listing }
import ./machine { Files, lone_run, lone_summary, removals, with_files }

test "a feed that was cut between lines doesn't empty the catalog" with scenarios {
  (line_count, absent) = each((1, "1,979"), (500, "1,484"))
  with_files(Files {}, () => {
    write_file("whole", run_command("sample catalog").stdout)
    write_file("cut", run_command("sample feed").stdout.lines()[..line_count].join("\n") + "\n")
    result = run_command("run whole cut")
    expect result.exit_code == 1
    expect not result.stdout.contains("remove ")
    expect result.stdout.ends_with("removals withheld: {absent} absent, over the limit of 198\n")
  })
}

test "if just as many are absent as the limit, they're all removed" with scenarios {
  with_files(Files { catalog: inns(12), feed: inns(2) }, () => {
    summary = """
      worker 1  ################################................................
      worker 2  ................................################################

      from   to  lines  read by   how it got them
         0   57      1  worker 1  first share
        57  114      1  worker 2  first share

      114 of 114 bytes and 2 lines imported in 200ms
      0 splits, 0 rescues, 0 of 14 messages lost
      0 added, 0 changed, 10 removed

      """
    expect run_command("run catalog feed --workers 2")
      == CommandResult { stdout: removals(3, 12) + summary }
  })
}

test "additions don't offset absences, but --max-removals lets them go" with scenarios {
  enough = each("11", "12", "99999999999999999999999")
  with_files(Files { catalog: inns(12), feed: inn(1, 250) + inn(13) + inn(14) }, () => {
    changes = "add {listing("h13")}add {listing("h14")}change {listing("h1", 250)}"
    summary = """
      worker 1  ################################+...............................
      worker 2  ................................+###############################

      from   to  lines  read by   how it got them
         0   87      2  worker 1  first share
        87  173      1  worker 2  first share, cut mid-line

      173 of 173 bytes and 3 lines imported in 200ms
      0 splits, 0 rescues, 0 of 14 messages lost
      2 added, 1 changed
      """
    expect run_command("run catalog feed --workers 2") == CommandResult {
      exit_code: 1,
      stdout: "{changes}{summary}, removals withheld: 11 absent, over the limit of 10\n",
    }

    expect run_command("run catalog feed --workers 2 --max-removals {enough}")
      == CommandResult { stdout: "{changes}{removals(2, 12)}{summary}, 11 removed\n" }
  })
}

test "an id that the catalog repeats doesn't raise the limit" with scenarios {
  with_files(Files { catalog: inns(129) + inn(1), feed: inns(116) }, () => {
    result = run_command("run catalog feed --workers 1 -q")
    expect result.exit_code == 1
    expect result.stdout.lines().last()
      == "0 added, 0 changed, removals withheld: 13 absent, over the limit of 12"
  })
}

test "the limit is the last reason, and no value of it lifts the others" with scenarios {
  (text, options, reason) = each(
    (inns(2), "--max-removals 0", "1 absent, over the limit of 0"),
    (inns(2), "--max-removals 0 --deadline 0s", "some bytes weren't read"),
    (inns(2), "--max-removals 1000 --deadline 0s", "some bytes weren't read"),
    (inn(1) + "oops\n", "--max-removals 0", "some lines weren't understood"),
    (inn(1) + "oops\n", "--max-removals 1000", "some lines weren't understood"),
    ("\n", "--max-removals 0", "the feed lists no hotels"),
    ("\n", "--max-removals 1000", "the feed lists no hotels"),
    (inns(2), "--city Lima --deadline 0s", "some bytes weren't read"),
    (inn(1) + "oops\n", "--city Lima", "some lines weren't understood"),
    (inn(1) + in_city("Lima", inn(9, -1)), "--city Oslo", "some lines weren't understood"),
    ("\n", "--city Oslo --max-removals 0", "the feed lists no hotels in that city"),
    ("\n", "--city Oslo --max-removals 1000", "the feed lists no hotels in that city"),
  )

  with_files(Files { catalog: inns(3), feed: text }, () => {
    result = run_command("run catalog feed --workers 1 {options}")
    expect result.exit_code == 1 and not result.stdout.contains("remove ")
    expect result.stdout.lines().last() == "0 added, 0 changed, removals withheld: {reason}"
  })
}

test "--max-removals takes only a whole number, 0 or more" with scenarios {
  rest = each(" 10%", " -1", " 1.5", " 1e3", " 1,000", " all", "=", "")
  with_files(Files { feed: listing("a") }, () => {
    result = run_command("run catalog feed --max-removals{rest}")
    expect result.exit_code == 2 and result.stdout == ""
    expect result.stderr.contains("--max-removals")
  })
}

test "the limit on removals counts only the city's hotels" with scenarios {
  catalog = inns(12) + in_city("Lima", inns(108, first: 13))
  text = inn(1, 175) + lima_inn(13, 250)
  with_files(Files { catalog, feed: text }, () => {
    change = "change {listing("h1", 175)}"
    summary = lone_summary(115, 2) + "0 added, 1 changed"
    expect run_command("{lone_run} --city Oslo") == CommandResult {
      exit_code: 1,
      stdout: "{change}{summary}, removals withheld: 11 absent, over the limit of 10\n",
    }

    expect run_command("{lone_run} --city Oslo --max-removals 11")
      == CommandResult { stdout: "{change}{removals(2, 12)}{summary}, 11 removed\n" }
  })
}

test "going city by city doesn't get round the limit on removals" with scenarios {
  catalog = List.filled_by(50, city => in_city("c{city}", inns(11, first: 11 * city))).join("")
  text = List.filled_by(50, city => in_city("c{city}", inn(11 * city))).join("")
  with_files(Files { catalog, feed: text }, () => {
    for city in 0..50 {
      result = run_command("run catalog feed --city c{city} --save-catalog catalog")
      expect result.stdout.lines().last()
        == "0 added, 0 changed, removals withheld: 500 absent in all cities, over the limit of 55"
      expect result.exit_code == 1 and not result.stdout.contains("remove ")
    }

    expect read_file("catalog") == catalog
  })
}

test "the limit for all cities spares one with no absent hotel, or with --max-removals"
    with scenarios {
  lima = in_city("Lima", inns(6, first: 3))
  rome = in_city("Rome", inns(5, first: 9))
  catalog = inns(2) + lima + rome + in_city("Bern", inn(14))
  text = inn(1) + lima_inn(3, 250) + in_city("Bern", inn(14, 175))
  with_files(Files { catalog, feed: text }, () => {
    command = "{lone_run} --save-catalog catalog --city"
    summary = lone_summary(172, 3) + "0 added"
    change = in_city("Lima", "change {listing("h3", 250)}")
    expect run_command("{command} Lima") == CommandResult {
      exit_code: 1,
      stdout: "{change}{summary}, 1 changed, "
        + "removals withheld: 11 absent in all cities, over the limit of 10\n",
    }

    expect run_command("{command} Bern") == CommandResult {
      stdout: "change {in_city("Bern", listing("h14", 175))}{summary}, 1 changed, 0 removed\n",
    }

    expect run_command("{command} Oslo --max-removals 1")
      == CommandResult { stdout: "{removals(2, 2)}{summary}, 0 changed, 1 removed\n" }

    // That leaves 10 absent in all.
    expect run_command("{command} Lima")
      == CommandResult { stdout: "{change}{removals(4, 8)}{summary}, 1 changed, 5 removed\n" }
  })
}
