// What an import prints: its results, its map and the lines that it didn't understand.
import server/scenarios { CommandResult, run_command }
import ../fixtures { in_city, inn, inns, listing, slow_inn }
import ./machine { Files, lone_run, lone_summary, with_files }

// Four slow hotels and eight quick ones. The feed changes h3, and has h13 in place of h12.
fn expect_uneven_import(options: Str, summary: Str) {
  quick = inns(7, first: 5)
  text = slow_inn(1) + slow_inn(2) + slow_inn(3, 250) + slow_inn(4) + quick + inn(13)
  catalog = slow_inn(1) + slow_inn(2) + slow_inn(3) + slow_inn(4) + quick + inn(12)
  with_files(Files { catalog, feed: text }, () => {
    changes = "add {listing("h13")}change {slow_inn(3, 250)}remove \"h12\"\n"
    expect run_command("run catalog feed {options}") == CommandResult { stdout: changes + summary }
  })
}

test "prints the additions, changes and removals, and the map" with scenarios {
  with_files(Files { feed: listing("a") + listing("b", 200) + listing("d") }, () => {
    changes = "add {listing("d")}change {listing("b", 200)}remove \"c\"\n"
    summary = """
      worker 1  ################################................................
      worker 2  ................................################################

      from   to  lines  read by   how it got them
         0  102      2  worker 1  first share
       102  204      1  worker 2  first share, cut mid-line

      204 of 204 bytes and 3 lines imported in 200ms
      0 splits, 0 rescues, 0 of 14 messages lost
      1 added, 1 changed, 1 removed

      """
    command = "run catalog feed --workers 2 --delay 0s"
    expect run_command(command) == CommandResult { stdout: changes + summary }
    expect run_command("{command} --quiet") == CommandResult { stdout: summary }
  })
}

test "the map shows a tail that was given to an idle worker" with scenarios {
  options = "--workers 2 --delay 0s --min-tail 32"
  expect_uneven_import(options, """
    worker 1  ####################+...........................................
    worker 2  ....................+###########################################

    from     to  lines  read by   how it got them
       0    337      3  worker 1  first share
     337    526      1  worker 2  given by worker 1, cut mid-line
     526  1,051      8  worker 2  first share, cut mid-line

    1,051 of 1,051 bytes and 12 lines imported in 1.4s
    1 split, 0 rescues, 0 of 48 messages lost
    1 added, 1 changed, 1 removed

    """)
}

test "the map shows a range that a newcomer rescued from a crashed worker" with scenarios {
  options = "--workers 1 --delay 0s --crash 1@1s --join 3s"
  expect_uneven_import(options, """
    worker 1  ##################+.............................................
    worker 2  ..................+#############################################

    from     to  lines  read by   how it got them
       0    296      2  worker 1  first share
     296  1,051     10  worker 2  rescued from worker 1

    1,051 of 1,051 bytes and 12 lines imported in 4s
    0 splits, 1 rescue, 0 of 34 messages lost
    1 added, 1 changed, 1 removed

    """)
}

test "a bad network changes the map, but not the results" with scenarios {
  options = "--workers 3 --no-splits --seed 7 --loss 30 --repeats 50 --delay 200ms "
    + "--isolate 1@600ms..3s"
  expect_uneven_import(options, """
    worker 1  ................................................................
    worker 2  .....................+####################+.....................
    worker 3  #####################+....................+#####################

    from     to  lines  read by   how it got them
       0    351      3  worker 3  rescued from worker 1
     351    702      3  worker 2  first share, cut mid-line
     702  1,051      6  worker 3  first share, cut mid-line

    1,051 of 1,051 bytes and 12 lines imported in 2.9s
    0 splits, 1 rescue, 67 of 144 messages lost
    1 added, 1 changed, 1 removed

    """)
}

test "an import that loses its only worker shows the gap, and removes nothing" with scenarios {
  with_files(Files { feed: listing("d") + listing("e", 100, 100) }, () => {
    result = run_command("run catalog feed --workers 1 --delay 0s --crash 1@1s -q")
    expect result == CommandResult {
      exit_code: 1,
      stdout: """
        worker 1  ########+.......................................................
        unread    ........+#######################################################

        from   to  lines  read by   how it got them
           0   68      1  worker 1  first share
          68  535         nobody

        68 of 535 bytes and 1 line imported in 2.1s
        0 splits, 0 rescues, 0 of 15 messages lost
        1 added, 0 changed, removals withheld: some bytes weren't read

        """,
    }
  })
}

test "an empty feed has no map, and removes nothing" with scenarios {
  with_files(Files {}, () => {
    expect run_command("run catalog feed") == CommandResult {
      exit_code: 1,
      stdout: """
        0 of 0 bytes and 0 lines imported in 0s
        0 splits, 0 rescues, 0 of 4 messages lost
        0 added, 0 changed, removals withheld: the feed lists no hotels

        """,
    }
  })
}

test "a byte-order mark, CRs, a blank line and a repeated id are all understood" with scenarios {
  text = "\u{feff}{inn(1, 175)} \t\n".replace("\n", "\r\n")
    + inn(2)
    + inn(5).replace("Inn", "A\u{2028}B\u{202e}")
    + inn(1)
    + inn(3, 300).trim_end()
  catalog = inn(1) + listing("h2", 100, 2) + inn(3) + in_city("", inn(4))
  with_files(Files { catalog, feed: text }, () => {
    changes = "add {listing("h5").replace("Inn", `A\u2028B\u202e`)}"
      + "change {listing("h2")}change {listing("h3", 300)}remove \"h4\"\n"
    expect run_command(lone_run) == CommandResult {
      stdout: changes + lone_summary(297, 6) + "1 added, 2 changed, 1 removed\n",
    }
  })
}

test "a garbled line is named, and withholds removals" with scenarios {
  with_files(Files { feed: listing("a") + "\n" + listing("") + listing("b")[..30] }, () => {
    result = run_command("run catalog feed")
    expect result.exit_code == 1
    expect result.stdout.lines()[..2] == [
      `line 3 wasn't understood: "id": can't be empty`,
      "line 4 wasn't understood: must be JSON, but ends too soon",
    ]

    expect result.stdout.lines().last()
      == "0 added, 0 changed, removals withheld: some lines weren't understood"
  })
}

test "an unknown field is blamed on its own line" with scenarios {
  with_files(Files { feed: listing("a") + listing("b").replace("photos", "stars") }, () => {
    expect run_command("run catalog feed").stdout.lines()[0]
      == "line 2 wasn't understood: the name at column 56 isn't allowed here"
  })
}

test "a garbled line can't forge output" with scenarios {
  with_files(Files { feed: listing("a").replace("photos", `x\nremove \u001b`) }, () => {
    output = run_command("run catalog feed").stdout
    expect not output.contains("\nremove") and not output.has(0x1b)
  })
}

test "a hotel's id can't forge output, whether it's added, changed or removed" with scenarios {
  forged = `\nremove \"a\"\u001b`
  catalog = listing("dearer{forged}") + listing("gone{forged}")
  text = listing("new{forged}") + listing("dearer{forged}", 200)
  with_files(Files { catalog, feed: text }, () => {
    expect run_command("run catalog feed").stdout.cut_text("worker 1").0
      == "add {listing("new{forged}")}change {listing("dearer{forged}", 200)}"
        + "remove \"gone{forged}\"\n"
  })
}

test "a Unicode line break or a C1 control in a hotel can't forge output" with scenarios {
  forged = `\u20280 added, 0 changed, 0 removed\u0085\u009b2J`
  with_files(Files { catalog: listing("gone{forged}"), feed: listing("new{forged}") }, () => {
    expect run_command("run catalog feed").stdout.cut_text("worker 1").0
      == "add {listing("new{forged}")}remove \"gone{forged}\"\n"
  })
}
