// Starting the server, and stopping it.
import server/scenarios { checkpoint, send_sigterm, write_bytes }
import ./tests/helpers/clients { receive, with_server }

test "a missing or bad option is named, and the exit code is 2" with scenarios {
  scenarios.run(main, autostart: false, () => {
    for (args, error) in [
      ("", "error: --listen is needed"),
      ("--listen 127.0.0.1:8090 --seed -1", "error: --seed is out of range"),
    ] {
      outcome = scenarios.run_command(args)
      expect outcome.exit_code == 2 and outcome.stderr.lines()[0] == error
    }
  })
}

test "on a port that's in use, the exit code is 1" with scenarios {
  with_server([], () => {
    expect scenarios.run_command("--listen 127.0.0.1:8090").exit_code == 1
  })
}

test "a shutdown says goodbye at once, whatever a player is in the middle of" with scenarios {
  (waiting_their_turn, unfinished_and_too_long) = ("\n".repeat(1000), "z".repeat(600))
  (input, pause) = each(("", 1ms), (waiting_their_turn, 1ms), (unfinished_and_too_long, 1s))
  with_server(["ann"], () => {
    _ = write_bytes("ann", input, pause)
    since = checkpoint()
    start = Clock.monotonic()
    send_sigterm()
    expect since.exit_codes() == [0]
    expect Clock.monotonic() - start < 1s
    expect receive("ann") == "Morning comes, and everyone wakes up.\n"
  })
}
