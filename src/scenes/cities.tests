// Importing one city at a time. limits.tests and saving.tests have its limits and its saves.
import server/scenarios { CommandResult, read_file, run_command, write_file }
import ../fixtures { in_city, inn, inns, lima_inn, listing }
import ./machine { Files, lone_run, lone_summary, two_cities, with_files }

// The same for a later run of the two cities' feed, with nothing left to read.
fn later_summary(run: Size) -> Text {
  """
    earlier   ################################################################
    worker 1  ................................................................

    from   to  lines  read by            how it got them
       0  228      4  worker 1 in run 1  first share

    run {run} began with 228 bytes and 4 lines
    228 of 228 bytes and 4 lines imported in 0s
    0 splits, 0 rescues, 0 of 1 message lost

    """
}

test "one feed goes live for two cities in turn, and is read once" with scenarios {
  with_files(two_cities, () => {
    command = "{lone_run} --progress p --save-catalog catalog"
    counts = "1 added, 1 changed, 1 removed\n"
    oslo = "add {listing("h5")}change {listing("h1", 175)}remove \"h3\"\n"
    expect run_command("{command} --city Oslo")
      == CommandResult { stdout: oslo + lone_summary(228, 4) + counts }
    expect read_file("catalog")
      == listing("h1", 175) + in_city("Lima", listing("h2") + listing("h4")) + listing("h5")

    lima = in_city("Lima", "add {listing("h6")}change {listing("h2", 250)}remove \"h4\"\n")
    expect run_command("{command} --city Lima")
      == CommandResult { stdout: lima + later_summary(2) + counts }
    expect run_command(command)
      == CommandResult { stdout: later_summary(3) + "0 added, 0 changed, 0 removed\n" }
  })
}

test "a city that's misspelled, or that the feed leaves out, loses no hotels" with scenarios {
  with_files(two_cities, () => {
    counts = "0 added, 0 changed, removals withheld: the feed lists no hotels in that city\n"
    expect run_command("{lone_run} --city oslo")
      == CommandResult { exit_code: 1, stdout: lone_summary(228, 4) + counts }

    write_file("feed", lima_inn(2, 250) + lima_inn(4))
    expect run_command("{lone_run} --city Oslo")
      == CommandResult { exit_code: 1, stdout: lone_summary(114, 2) + counts }
  })
}

test "a city matches however its JSON is written" with scenarios {
  catalog = in_city("Zürich", inns(2)) + in_city("Zurich", inn(3))
  text = in_city(`Z\u00fcrich`, inn(1, 175)) + in_city("Zurich", inn(4))
  with_files(Files { catalog, feed: text }, () => {
    changes = in_city("Zürich", "change {listing("h1", 175)}remove \"h2\"\n")
    expect run_command("{lone_run} --city Zürich") == CommandResult {
      stdout: changes + lone_summary(123, 2) + "0 added, 1 changed, 1 removed\n",
    }
  })
}

test "an empty name is a city like any other, and doesn't mean all of them" with scenarios {
  with_files(Files { feed: listing("a", 200) + in_city("", listing("d")) }, () => {
    expect run_command("run catalog feed --city=").stdout.lines().last()
      == "1 added, 0 changed, 0 removed"
  })
}

test "the empty city's hotels are added, changed and removed, and no others" with scenarios {
  catalog = inn(1) + in_city("", inn(2) + inn(3))
  text = inn(1, 175) + in_city("", inn(2, 250) + inn(4))
  with_files(Files { catalog, feed: text }, () => {
    changes = in_city("", "add {listing("h4")}change {listing("h2", 250)}remove \"h3\"\n")
    expect run_command("{lone_run} --city ''") == CommandResult {
      stdout: changes + lone_summary(163, 3) + "1 added, 1 changed, 1 removed\n",
    }
  })
}

test "a hotel that moves is a change in its new city, and nothing in its old one" with scenarios {
  catalog = inns(2) + lima_inn(3)
  text = lima_inn(1) + inn(2) + lima_inn(3, 250) + lima_inn(4)
  with_files(Files { catalog, feed: text }, () => {
    command = "{lone_run} --save-catalog catalog --city"
    expect run_command("{command} Oslo")
      == CommandResult { stdout: lone_summary(228, 4) + "0 added, 0 changed, 0 removed\n" }

    lima = in_city("Lima", "add {listing("h4")}change {listing("h1")}change {listing("h3", 250)}")
    expect run_command("{command} Lima")
      == CommandResult { stdout: lima + lone_summary(228, 4) + "1 added, 2 changed, 0 removed\n" }
    expect read_file("catalog")
      == in_city("Lima", listing("h1"))
        + listing("h2")
        + in_city("Lima", listing("h3", 250) + listing("h4"))
  })
}

test "a hotel that moves stays in the catalog, once, whichever city goes first" with scenarios {
  before = listing("a") + listing("b")
  after = in_city("Lima", listing("a", 200)) + listing("b")
  (first, between, second) = each(("Oslo", before, "Lima"), ("Lima", after, "Oslo"))
  with_files(Files { catalog: before, feed: after }, () => {
    command = "run catalog feed --save-catalog catalog --city"
    expect run_command("{command} {first}").exit_code == 0
    expect read_file("catalog") == between
    expect run_command("{command} {second}").exit_code == 0
    expect read_file("catalog") == after
  })
}
