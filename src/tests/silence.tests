// Fifteen minutes without a line end a connection, however its player sends or reads.
import net
import tasks
import server/scenarios { wait, write_bytes }
import ./helpers/clients {
  join, many_names, receive, send_raw, too_long, type_in, with_server, with_slow_reader,
}

const too_still = "You have been still for too long. You wake up.\n"

test "silence for fifteen minutes wakes a player, but an empty line keeps them" with scenarios {
  with_server(["ann", "bob"], () => {
    wait(8m)
    expect type_in("ann", "") == ""
    wait(8m)
    expect receive("bob") == too_still
    expect receive("ann") == "Bob wakes up and is gone.\n"
  })
}

test "a silent player wakes on time, however much the others say to them" with scenarios {
  with_server(["ann", "bob"], () => {
    for _ in 0..14 {
      wait(1m)
      expect type_in("ann", "say hi") == "Ann says: hi\n"
    }

    wait(1m)
    expect receive("ann") == "Bob wakes up and is gone.\n"
    expect receive("bob").ends_with(too_still)
  })
}

test "a line that's never finished doesn't put off the fifteen minutes" with scenarios {
  with_server(["ann", "bob"], () => {
    for _ in 0..14 {
      for trickler in ["bob", "nameless"] { _ = write_bytes(trickler, "z", 1ms) }
      wait(1m)
      expect type_in("ann", "say hi") == "Ann says: hi\n"
    }

    wait(1m)
    expect receive("ann") == "Bob wakes up and is gone.\n"
    for trickler in ["bob", "nameless"] { expect receive(trickler).ends_with(too_still) }
  })
}

test "a line that's too long and never finished doesn't put off the fifteen minutes"
    with scenarios {
  with_server(["ann", "eve"], () => {
    _ = write_bytes("eve", "\n{"z".repeat(600)}", 1ms)
    deadline = Clock.monotonic() + 15m
    for _ in 0..14 {
      wait(1m)
      expect send_raw("eve", "z") == "" and type_in("ann", "") == ""
    }

    wait(deadline - 2s - Clock.monotonic())
    expect receive("ann") == ""
    wait(1s)
    expect receive("ann") == "Eve wakes up and is gone.\n"
    expect receive("eve") == too_still
  })
}

test "a line that's too long puts off the fifteen minutes once it's finished" with scenarios {
  with_server(["ann"], () => {
    _ = send_raw("ann", "z".repeat(600))
    wait(14m)
    expect type_in("ann", "") == too_long
    wait(14m)
    expect type_in("ann", "say hi") == "Ann says: hi\n"
  })
}

test "output that's waiting to be read doesn't put off the fifteen minutes" with scenarios {
  with_server(["slow"], () => {
    deadline = Clock.monotonic() + 15m
    wait(14m + 30s)

    // They say more than Slow's connection can hold.
    talkers = many_names(20)
    _ = tasks.map(talkers, name => type_in(name, "{name}"))
    for _ in 0..10 {
      _ = tasks.map(talkers, name => type_in(name, "say {"z".repeat(500)}"))
    }

    _ = join("ann")

    wait(deadline - 5s - Clock.monotonic())
    expect not receive("ann").contains("Slow wakes up")
    wait(deadline - Clock.monotonic())
    expect receive("ann") == "Slow wakes up and is gone.\n"
  })
}

// Returns false if the connection has ended.
fn read_a_little(client: net.Conn) -> Bool {
  var bytes = List<u8>()
  Net.read(client, edit bytes, 10) is :ok(_)
}

// Reads in a trickle until this time. Returns what Ann, who stays awake, is told meanwhile.
fn trickle_until(client: net.Conn, end: MonotonicTime) -> Text {
  var heard = ""
  while Clock.monotonic() < end {
    expect read_a_little(client)
    wait(min(30s, end - Clock.monotonic()))
    heard.add(type_in("ann", ""))
  }

  heard
}

test "a line that waits its turn behind trickling output doesn't put off the fifteen minutes"
    with scenarios {
  with_slow_reader(slow => {
    // The server reads a burst and one more line, and then has to send the burst's replies.
    slow.add("help\n".repeat(200).bytes)
    expect trickle_until(slow, Clock.monotonic() + 15m - 2s) == ""
    wait(1s)
    expect receive("ann") == "Slow wakes up and is gone.\n"
    expect not read_a_little(slow)
  })
}

test "the replies that are left after a quit don't put off the fifteen minutes" with scenarios {
  with_slow_reader(slow => {
    slow.add("{"help\n".repeat(10)}quit\n\n".bytes)
    expect receive("ann") == "Slow wakes up and is gone.\n"
    expect trickle_until(slow, Clock.monotonic() + 15m) == ""
    expect not read_a_little(slow)
  })
}

test "whatever a slow reader sends last, their connection ends within fifteen minutes"
    with scenarios {
  long_line = "z".repeat(600)
  last = each("", "zz", "quit\n", "quit\nzz", long_line, "{long_line}\n", "\n".repeat(20))
  stops_sending = each(false, true)
  with_slow_reader(slow => {
    slow.add("{"help\n".repeat(10)}{last}".bytes)
    if stops_sending { Net.shutdown(slow) }
    expect trickle_until(slow, Clock.monotonic() + 15m) == "Slow wakes up and is gone.\n"
    expect not read_a_little(slow)
  })
}
