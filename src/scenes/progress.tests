// Carrying a stopped import on from its progress file.
import server/scenarios { CommandResult, read_file, read_file_bytes, run_command, write_file }
import ../fixtures { inn, inns, listing, slow_inn }
import ./machine { Files, slow_files, stopping, with_files }

test "a stopped import is carried on, through to the new catalog" with scenarios {
  with_files(slow_files, () => {
    files = "--progress p --save-catalog catalog"
    added = "add {listing("h6")}add {listing("h5")}change {listing("h1", 300)}"
    expect run_command("run catalog feed {stopping} {files}") == CommandResult {
      exit_code: 1,
      stdout: added + """
        worker 1  ########+.......................................................
        worker 2  ................................+###############################
        unread    ........+#######################+...............................

        from   to  lines  read by   how it got them
           0   57      1  worker 1  first share
          57  217         nobody
         217  433      3  worker 2  first share, cut mid-line

        273 of 433 bytes and 4 lines imported in 350ms
        0 splits, 0 rescues, 0 of 15 messages lost
        2 added, 1 changed, removals withheld: some bytes weren't read

        """,
    }

    write_file("other", slow_files.feed.replace("175", "176"))
    expect run_command("run catalog other {files}").exit_code == 2

    changed = "{added}change {listing("h3", 175)}"
    options = "--workers 1 --delay 0s {files}"
    expect run_command("run catalog feed {options} --max-removals 0") == CommandResult {
      exit_code: 1,
      stdout: changed + """
        earlier   ########+.......................+###############################
        worker 1  ........+#######################+...............................

        from   to  lines  read by            how it got them
           0   57      1  worker 1 in run 1  first share
          57  217      2  worker 1           carried over
         217  433      3  worker 2 in run 1  first share, cut mid-line

        run 2 began with 273 bytes and 4 lines
        433 of 433 bytes and 6 lines imported in 600ms
        0 splits, 0 rescues, 0 of 11 messages lost
        2 added, 2 changed, removals withheld: 1 absent, over the limit of 0

        """,
    }

    expect read_file("catalog") == inns(4)
    write_file("renamed", slow_files.feed)
    expect run_command("run catalog renamed {options}") == CommandResult {
      stdout: changed + """
        remove "h4"
        earlier   ################################################################
        worker 1  ................................................................

        from   to  lines  read by            how it got them
           0   57      1  worker 1 in run 1  first share
          57  217      2  worker 1 in run 2  carried over
         217  433      3  worker 2 in run 1  first share, cut mid-line

        run 3 began with 433 bytes and 6 lines
        433 of 433 bytes and 6 lines imported in 0s
        0 splits, 0 rescues, 0 of 1 message lost
        2 added, 2 changed, 1 removed

        """,
    }

    expect read_file("catalog")
      == listing("h1", 300) + listing("h2") + listing("h3", 175) + listing("h6") + listing("h5")
    expect run_command("run catalog feed --workers 1 --delay 0s") == CommandResult {
      stdout: """
        worker 1  ################################################################

        from   to  lines  read by   how it got them
           0  433      6  worker 1  first share

        433 of 433 bytes and 6 lines imported in 600ms
        0 splits, 0 rescues, 0 of 13 messages lost
        0 added, 0 changed, 0 removed

        """,
    }
  })
}

test "a line that an earlier run didn't understand still withholds removals" with scenarios {
  catalog = inns(4)
  text = inn(1) + "oops\n" + inn(2) + inn(5) + slow_inn(3)
  with_files(Files { catalog, feed: text }, () => {
    first = run_command("run catalog feed {stopping} --progress p")
    expect first == run_command("run catalog feed {stopping}")
    expect first.stdout.contains("162 of 324 bytes and 4 lines imported in 350ms\n")
    expect run_command("run catalog feed --workers 1 --delay 0s --progress p") == CommandResult {
      exit_code: 1,
      stdout: "add {listing("h5")}change {slow_inn(3)}" + """
        line 2 wasn't understood: must be JSON, but has a syntax error at byte 0
        earlier   ################################................................
        worker 1  ................................################################

        from   to  lines  read by            how it got them
           0  162      4  worker 1 in run 1  first share
         162  324      1  worker 1           carried over, cut mid-line

        run 2 began with 162 bytes and 4 lines
        324 of 324 bytes and 5 lines imported in 600ms
        0 splits, 0 rescues, 0 of 11 messages lost
        1 added, 1 changed, removals withheld: some lines weren't understood

        """,
    }
  })
}

test "after a run that read nothing, there's no row for earlier runs" with scenarios {
  text = each("", inn(1))
  with_files(Files { feed: text }, () => {
    _ = run_command("run catalog feed --deadline 0s --progress p")
    output = run_command("run catalog feed -q --progress p").stdout
    expect not output.contains("earlier") and not output.contains("first share")
    expect output.lines().has("run 2 began with 0 bytes and 0 lines")
  })
}

test "a progress file that isn't this feed's is refused, and left alone" with scenarios {
  with_files(slow_files, () => {
    _ = run_command("run catalog feed {stopping} --progress p")
    write_file("other", slow_files.feed.replace("175", "176"))
    write_file("empty", "")
    write_file("cut", (read_file_bytes("p") else [])[..60])
    for (feed, file, reason) in [
      ("other", "p", "was saved for a feed with other bytes"),
      ("feed", "empty", "is empty"),
      ("feed", "cut", "is cut short or damaged"),
      ("feed", "feed", "isn't a progress file"),
      ("feed", "catalog", "isn't a progress file"),
    ] {
      before = read_file_bytes(file)
      expect run_command("run catalog {feed} --progress {file}")
        == CommandResult { exit_code: 2, stderr: "feedsplit: {file}: {reason}\n" }
      expect read_file_bytes(file) == before
    }
  })
}

test "a file of notes isn't taken for a progress file" with scenarios {
  with_files(Files { feed: inn(1) }, () => {
    write_file("import.progress", "notes\n")
    expect run_command("run feed feed --progress import.progress") == CommandResult {
      exit_code: 2,
      stderr: "feedsplit: import.progress: isn't a progress file\n",
    }
  })
}

test "if the progress can't be saved, no results are printed" with scenarios {
  with_files(slow_files, () => {
    result = run_command("run catalog feed --progress nowhere/p")
    expect result.exit_code == 2 and result.stdout == "" and result.stderr.contains("nowhere/p")
  })
}

test "two commands that share a progress file take turns" with scenarios {
  with_files(slow_files, () => {
    scenarios.check_concurrent(
      "run catalog feed {stopping} --progress p",
      "run catalog feed --progress p",
    )
  })
}
