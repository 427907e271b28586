// Getting into the house: names, hearing the others, and the limits by address.
import fake_net
import net
import tasks
import server/scenarios { wait, write_bytes }
import ./helpers/clients { hang_up, join, receive, send_raw, type_in, with_server }
import ./helpers/reading { split_at }

test "a player is asked for a name until they give one that's free" with scenarios {
  with_server(["ann"], () => {
    expect receive("bob") == "THE HOUSE NOBODY WATCHES\nWhat is your name, dreamer?\n"
    expect type_in("bob", "b0b").starts_with("A name is 1 to 16 letters")
    expect send_raw("bob", "ANN\r\n") == "Ann is already dreaming.\nWhat is your name, dreamer?\n"
    _ = type_in("bob", "bob")
    expect receive("ann") == "Bob falls asleep and joins the dream.\n"
  })
}

test "a name may have spaces around it, but an empty line or 512 letters isn't one" with scenarios {
  with_server([], () => {
    _ = receive("ann")
    for line in ["", "z".repeat(512)] {
      wait(2s)
      expect type_in("ann", line)
        == "A name is 1 to 16 letters, from A to Z.\nWhat is your name, dreamer?\n"
    }

    expect send_raw("ann", "  ann  \r\n").starts_with("You fall asleep, Ann.\n")
  })
}

test "of the players who ask for one name at once, just one gets it" with scenarios {
  with_server([], () => {
    for i in 0..3 { _ = receive("client-{i}") }
    replies = simulate(only: [], () => tasks.map_index(3, i => type_in("client-{i}", "ann")))
    expect replies.count(reply => reply.contains("Ann is already dreaming.")) == 2
  })
}

test "everyone hears what's said, and who leaves" with scenarios {
  with_server(["ann", "bob", "cy"], () => {
    expect type_in("ann", "say hello") == "Ann says: hello\n"
    reply = write_bytes("bob", "quit\nsay too late\n", 1s)
    expect reply.bytes() == "Ann says: hello\nYou wake up.\n" and reply.is_closed()
    hang_up("cy")
    expect receive("ann") == "Bob wakes up and is gone.\nCy wakes up and is gone.\n"
  })
}

test "dreamers are listed in the order in which they last joined" with scenarios {
  with_server(["ann", "bob", "cy", "di"], () => {
    _ = type_in("cy", "close")
    expect type_in("ann", "look").contains("With you: Bob, Cy and Di.")
    hang_up("bob")
    _ = join("bob")
    _ = receive("ann")
    expect type_in("ann", "look").contains("With you: Cy, Di and Bob.")
    expect type_in("ann", "who").lines()[..4].map(line => split_at(line, " ").0)
      == ["Ann", "Cy", "Di", "Bob"]
  })
}

// Connects from an address until it's turned away, or this many are in. Returns how many got in.
fn crowd_in(edit clients: List<net.Conn>, address: Str, most: Int) -> Int {
  fake_net.at(address)
  for admitted in 0..most {
    client = net.connect("127.0.0.1", scenarios.port)
    greeting = (client.next() else panic("no greeting")).utf8_lossy()
    if greeting == "The house is full. Try again later.\n" { return admitted }

    // One that had sent nothing could be made to give up its place.
    client.add("\n".bytes)
    wait(200ms)
    clients.push(client)
  }

  most
}

test "the limits by address are those that README.md gives" with scenarios {
  // Each row has an address, how many try to connect from it, and how many get in.
  rows: List<(Text, Int, Int)> = each(
    [("127.0.0.1", 201, 200)],
    [("10.0.0.9", 201, 200)],
    [("192.168.0.9", 60, 60), ("1.0.0.1", 201, 100)],
    [("1.0.0.1", 201, 150), ("2.0.0.1", 201, 25), ("3.0.0.1", 201, 8), ("10.0.0.9", 201, 17)],
    [("2600:1:1:1::1", 100, 100), ("2600:1:1:2::1", 201, 50), ("2600:1:2:1::1", 201, 25)],
  )
  with_server([], () => {
    var clients = List<net.Conn>()
    for (address, most, admitted) in rows {
      expect crowd_in(edit clients, address, most) == admitted
    }
  })
}
