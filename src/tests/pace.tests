// A player's lines are carried out at ten a second, so that nobody can flood the others out. One
// who falls behind all the same is disconnected.
import tasks
import server/scenarios { Reply, wait, write_bytes, write_bytes_until }
import ./helpers/clients { hang_up, join, many_names, receive, too_long, type_in, with_server }

test "a flood is slowed down, and none of it is lost" with scenarios {
  with_server(["ann", "bob"], () => {
    _ = write_bytes("ann", "say hi\n".repeat(100), 1ms)
    early = receive("bob").lines().size
    expect 15 <= early <= 30
    wait(10s)
    expect early + receive("bob").lines().size == 100
  })
}

test "a long line takes a turn for each 64 bytes" with scenarios {
  with_server(["ann", "bob"], () => {
    wait(2s)

    // Each takes five turns, so three fit in the burst, and then there are two a second.
    _ = write_bytes("ann", "say {"z".repeat(252)}\n".repeat(20), 1ms)
    expect write_bytes("bob", "", 100ms).bytes().utf8_lossy().lines().size == 3
    wait(5s)
    expect write_bytes("bob", "", 100ms).bytes().utf8_lossy().lines().size == 10
  })
}

test "a line that's too long takes as many turns as one of 512 bytes" with scenarios {
  size = each(513, 5000)
  with_server(["ann", "bob"], () => {
    wait(2s)

    // Ten such lines and one more take 91 turns, of which 15 have been saved.
    _ = write_bytes("ann", "{"{"z".repeat(size)}\n".repeat(10)}say hi\n", 1ms)
    start = Clock.monotonic()
    expect write_bytes("bob", "", 7.5s).bytes().is_empty()
    expect receive("bob") == "Ann says: hi\n" and Clock.monotonic() - start < 7.8s
  })
}

test "a player who keeps leaving and coming back can't flood another out" with scenarios {
  with_server(["ann"], () => {
    start = Clock.monotonic()
    while Clock.monotonic() - start < 10s {
      _ = write_bytes_until("mal", "mal\n{"share\n".repeat(13)}quit\n", 5s, Reply.is_closed)
      hang_up("mal", pause: 0s)
    }

    expect receive("ann").lines().last() == "Mal wakes up and is gone."
  })
}

type Pause = Int where 0 <= it <= 2000
type SpeechSize = Int where 1 <= it <= 500
type Speeches = List<SpeechSize> where it.size <= 20

// A player waits some milliseconds, connects, and sends all of their lines at once. Unless the last
// of those is `quit`, they hang up when they've had their replies.
data Visit { pause: Pause, speeches: Speeches, says_too_much: Bool, quits: Bool }

type Visits = List<Visit> where it.size <= 8

// Returns how many turns the visit should take, which includes one for giving a name.
fn Visit.make(self) -> Int {
  var lines: List<Text> = ["mal"]
  lines.append(@speeches.map(size => "say {"z".repeat(size)}"))
  if @says_too_much { lines.push("z".repeat(600)) }
  if @quits { lines.push("quit") }

  reply = write_bytes_until("mal", "{lines.join("\n")}\n", 30s, reply => {
    text = reply.bytes().utf8_lossy()
    not @quits
      and text.contains("You can go")
      and text.count("Mal says") == @speeches.size
      and text.ends_with(too_long) == @says_too_much
  })

  hang_up("mal", pause: 0s)
  expect reply.bytes().utf8_lossy().count("Mal says") == @speeches.size
  lines.sum(line => 1 + min(line.size, 512) / 64)
}

test "however a player comes and goes, they get one burst and then ten turns a second" (
  visits: Visits,
) with scenarios {
  with_server([], () => {
    // For each visit so far, when it began and the turns that have been taken since.
    var spans = List<(MonotonicTime, Int)>()
    for visit in visits {
      wait(Duration.from_ms(visit.pause))
      spans.push((Clock.monotonic(), 0))
      turns = visit.make()
      for edit span in spans {
        span.1 += turns
        expect span.1 <= 15 + (Clock.monotonic() - span.0).ms() / 100
      }
    }
  })
}

test "a player who stops reading is dropped, and the others carry on" with scenarios {
  with_server(["ann", "bob"], () => {
    var heard = ""
    for _ in 0..400 { heard.add(type_in("ann", "say {"z".repeat(500)}")) }
    expect heard.count("Ann says") == 400
    wait(61s)
    expect (heard + receive("ann")).contains("Bob wakes up and is gone.")
  })
}

test "a player who falls too far behind is told so, and isn't sent a story with gaps"
    with scenarios {
  talkers = many_names(55)
  with_server(["slow"], () => {
    for name in talkers { _ = join(name) }
    for name in talkers { _ = receive(name) }
    for _ in 0..45 {
      _ = tasks.map(talkers, name => type_in(name, "say {"z".repeat(500)}"))
    }

    reply = write_bytes("slow", "", 5s)
    expect reply.bytes().ends_with("z\nThe dream runs on too fast. You wake up.\n")
      and reply.is_closed()
    expect receive("x").ends_with("Slow wakes up and is gone.\n")
  })
}
