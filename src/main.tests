// These tests run the real main on a simulated network and clock.
import tasks
import server/scenarios { checkpoint, send_sigterm, write_bytes }
import ./tests/helpers/clients { receive, type_in, with_server }

test "a shutdown says goodbye at once, whatever a player is in the middle of" with scenarios {
  (waiting_their_turn, unfinished_and_too_long) = ("\n".repeat(1000), "z".repeat(600))
  (input, pause) = each(("", 1ms), (waiting_their_turn, 1ms), (unfinished_and_too_long, 1s))
  with_server(["ann"], () => {
    _ = write_bytes("ann", input, pause)
    since = checkpoint()
    start = Clock.monotonic()
    send_sigterm()
    expect since.exit_codes() == [0]
    expect Clock.monotonic() - start < 1s
    expect receive("ann") == "Morning comes, and everyone wakes up.\n"
  })
}

test "of the dreamers who make one guess at once, or forget it, just one does" with scenarios {
  names = ["ann", "bob", "cy"]
  with_server(names, () => {
    _ = type_in("ann", "e")
    guess = "guess gallery clock at nine means hall window underwater"
    made = simulate(only: [], () => tasks.map(names, name => type_in(name, guess)))
    expect made.all(reply => reply.count("Guess ") == 1)
    expect made.count(reply => reply.ends_with("That's guess 1 already.\n")) == 2

    struck = simulate(only: [], () => tasks.map(names, name => type_in(name, "forget 1")))
    expect struck.all(reply => reply.count("strikes out guess 1.") == 1)
    expect struck.count(reply => reply.ends_with("There's no such guess.\n")) == 2
  })
}
