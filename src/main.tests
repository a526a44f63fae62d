// These tests run the real main on a simulated machine.
import server/scenarios { CommandResult, run_command }

test "counts hotels, and reports a missing file" with scenarios {
  inn = `{"id":"h1","name":"Inn","city":"Oslo","price_cents":9900}`
  scenarios.run(main, autostart: false, files: [("feed", inn)], () => {
    expect run_command("feed") == CommandResult { stdout: "hotels: 1\n" }
    expect run_command("x")
      == CommandResult { exit_code: 2, stderr: "feedsplit: \"x\": no such file or folder\n" }
  })
}
