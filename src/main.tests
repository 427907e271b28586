// These tests run the real main on a simulated network and clock.
import tasks
import server/scenarios { checkpoint, close, send_sigterm, wait, write_bytes }

fn with_server(scenario: fn()) {
  scenarios.run(main, settings: ["--listen", "127.0.0.1:8090", "--seed", "1"], scenario)
}

// Sends text on the named connection, which stays open, and returns what arrives within a second.
fn send(connection: Str, text: Str) -> Text {
  write_bytes(connection, text, 1s).bytes().utf8_lossy()
}

fn receive(connection: Str) -> Text { send(connection, "") }

// Connects each of these players, and skips what they're told as they arrive.
fn join(names: [Str]) {
  for name in names { _ = send(name, "{name}\n") }
  for name in names { _ = receive(name) }
}

test "a player is asked for a name until they give one that's free" with scenarios {
  with_server(() => {
    join(["ann"])
    expect receive("bob") == "THE HOUSE NOBODY WATCHES\nWhat is your name, dreamer?\n"
    expect send("bob", "b0b\n").starts_with("A name is 1 to 16 letters")
    expect send("bob", "ANN\r\n") == "Ann is already dreaming.\nWhat is your name, dreamer?\n"
    _ = send("bob", "bob\n")
    expect receive("ann") == "Bob falls asleep and joins the dream.\n"
  })
}

test "of the players who ask for one name at once, just one gets it" with scenarios {
  with_server(() => {
    replies = simulate(only: [], () => tasks.map_index(3, i => send("client-{i}", "ann\n")))
    expect replies.count(reply => reply.contains("Ann is already dreaming.")) == 2
  })
}

test "everyone hears what's said, and who leaves" with scenarios {
  with_server(() => {
    join(["ann", "bob", "cy"])
    expect send("ann", "say hello\n") == "Ann says: hello\n"
    reply = write_bytes("bob", "quit\nsay too late\n", 1s)
    expect reply.bytes() == "Ann says: hello\nYou wake up.\n" and reply.is_closed()
    close("cy")
    expect receive("ann") == "Bob wakes up and is gone.\nCy wakes up and is gone.\n"
  })
}

test "a flood is slowed down, and none of it is lost" with scenarios {
  with_server(() => {
    join(["ann", "bob"])
    _ = write_bytes("ann", "say hi\n".repeat(100), 1ms)
    early = receive("bob").lines().size
    expect 30 <= early <= 45
    wait(10s)
    expect early + receive("bob").lines().size == 100
  })
}

test "a player who stops reading is dropped, and the others carry on" with scenarios {
  with_server(() => {
    join(["ann", "bob"])
    var heard = ""
    for _ in 0..400 { heard.add(send("ann", "say {"z".repeat(500)}\n")) }
    expect heard.count("Ann says") == 400
    wait(61s)
    expect (heard + receive("ann")).contains("Bob wakes up and is gone.")
  })
}

test "silence for fifteen minutes wakes a player, but an empty line keeps them" with scenarios {
  with_server(() => {
    join(["ann", "bob"])
    wait(8m)
    expect send("ann", "\n") == ""
    wait(8m)
    expect receive("bob") == "You have been still for too long. You wake up.\n"
    expect receive("ann") == "Bob wakes up and is gone.\n"
  })
}

test "a line that's too long ends the connection" with scenarios {
  with_server(() => {
    join(["ann"])
    reply = write_bytes("ann", "say {"z".repeat(600)}\n", 1s)
    expect reply.bytes() == "That line is too long. You wake up.\n" and reply.is_closed()
  })
}

test "a shutdown says goodbye, and doesn't wait for the players" with scenarios {
  with_server(() => {
    join(["ann"])
    since = checkpoint()
    send_sigterm()
    expect since.exit_codes() == [0]
    expect receive("ann") == "Morning comes, and everyone wakes up.\n"
  })
}
