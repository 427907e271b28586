// These tests run the real main on a simulated network and clock.
import fake_net
import net
import tasks
import server/scenarios { checkpoint, send_sigterm, wait, write_bytes }
import ./tests/helpers/clients {
  hang_up, join, receive, send_raw, type_in, with_server, with_slow_reader,
}
import ./tests/helpers/reading { sights_in, split_at, things_in }
import ./tests/helpers/seed_one {
  leave_dolls_at_posts, open_door_alone, to_door, to_first_post, to_second_post,
}

test "a player is asked for a name until they give one that's free" with scenarios {
  with_server(["ann"], () => {
    expect receive("bob") == "THE HOUSE NOBODY WATCHES\nWhat is your name, dreamer?\n"
    expect type_in("bob", "b0b").starts_with("A name is 1 to 16 letters")
    expect send_raw("bob", "ANN\r\n") == "Ann is already dreaming.\nWhat is your name, dreamer?\n"
    _ = type_in("bob", "bob")
    expect receive("ann") == "Bob falls asleep and joins the dream.\n"
  })
}

test "of the players who ask for one name at once, just one gets it" with scenarios {
  with_server([], () => {
    for i in 0..3 { _ = receive("client-{i}") }
    replies = simulate(only: [], () => tasks.map_index(3, i => type_in("client-{i}", "ann")))
    expect replies.count(reply => reply.contains("Ann is already dreaming.")) == 2
  })
}

test "everyone hears what's said, and who leaves" with scenarios {
  with_server(["ann", "bob", "cy"], () => {
    expect type_in("ann", "say hello") == "Ann says: hello\n"
    reply = write_bytes("bob", "quit\nsay too late\n", 1s)
    expect reply.bytes() == "Ann says: hello\nYou wake up.\n" and reply.is_closed()
    hang_up("cy")
    expect receive("ann") == "Bob wakes up and is gone.\nCy wakes up and is gone.\n"
  })
}

test "a shutdown says goodbye, and doesn't wait for the players" with scenarios {
  with_server(["ann"], () => {
    since = checkpoint()
    start = Clock.monotonic()
    send_sigterm()
    expect since.exit_codes() == [0]
    expect Clock.monotonic() - start < 1s
    expect receive("ann") == "Morning comes, and everyone wakes up.\n"
  })
}

test "a shutdown doesn't wait for lines that are waiting their turn" with scenarios {
  with_server(["ann"], () => {
    _ = write_bytes("ann", "\n".repeat(1000), 1ms)
    since = checkpoint()
    start = Clock.monotonic()
    send_sigterm()
    expect since.exit_codes() == [0]
    expect Clock.monotonic() - start < 1s
    expect receive("ann") == "Morning comes, and everyone wakes up.\n"
  })
}

test "dreamers who come into a room at once all see the same things" with scenarios {
  names = ["ann", "bob", "cy"]
  with_server(names, () => {
    replies = simulate(only: [], () => tasks.map(names, name => type_in(name, "e")))
    views = replies.map(reply => things_in(reply))
    expect views[0][0].starts_with("clock ") and views.all(view => view == views[0])
  })
}

test "when two step through the door at once, everyone goes just one dream deeper" with scenarios {
  with_server(["ann", "bob", "cy"], () => {
    _ = type_in("ann", to_first_post)
    _ = type_in("bob", to_second_post)
    for name in ["cy", "bob"] {
      expect type_in(name, to_door).contains("The white door stands OPEN.")
    }

    replies = simulate(only: [], () => tasks.map(["bob", "cy"], name => type_in(name, "enter")))
    expect replies.count(reply => reply.ends_with("The white door isn't in this room.\n")) == 1
    expect (replies + [receive("ann")]).all(reply => reply.count("~~~ Dream") == 1)
  })
}

// Returns the last line of Ann's `who`.
fn eyes_and_dolls() -> Text {
  copy type_in("ann", "who").lines().last() else panic("no reply")
}

test "dolls stay lent whoever comes and goes, until the dream ends" with scenarios {
  with_server(["ann"], () => {
    expect join("bob").contains("You have 2 dolls to drop.")
    expect type_in("ann", open_door_alone).contains("The white door stands OPEN.")

    two_dolls = "The way out takes 4 pairs of eyes. You have 2 dolls to drop."
    expect type_in("ann", "enter").contains(two_dolls) and receive("bob").contains(two_dolls)
    _ = join("cy")
    expect eyes_and_dolls() == two_dolls
    _ = type_in("cy", "quit")
    hang_up("cy")
    expect eyes_and_dolls() == two_dolls

    three_dolls = "The way out takes 4 pairs of eyes. You have 3 dolls to drop."
    hang_up("bob")
    expect receive("ann") == "Bob wakes up and is gone.\n"
    expect eyes_and_dolls() == three_dolls
    for _ in 0..5 {
      expect join("bob").contains(three_dolls)
      expect eyes_and_dolls() == three_dolls
      _ = type_in("bob", "quit")
      hang_up("bob")
      expect eyes_and_dolls() == three_dolls
    }

    _ = type_in("ann", "quit")
    expect join("cy").contains("The way out takes 3 pairs of eyes. You have 2 dolls to drop.")
  })
}

test "a dream that begins with enough dreamers lends no doll until one of them leaves"
    with scenarios {
  with_server(["ann", "bob", "cy", "di"], () => {
    expect type_in("ann", open_door_alone).contains("The white door stands OPEN.")
    expect type_in("ann", "enter")
      .contains("~~~ Dream 2 ~~~\nThe way out takes 4 pairs of eyes.\n\n")
    expect type_in("ann", "drop") == "There's no doll to spare. Ask a friend to watch.\n"
    _ = type_in("di", "quit")
    expect receive("ann") == "Di wakes up and is gone.\n"
    expect type_in("ann", "drop") == "Ann leaves a doll to watch the hall.\n"
  })
}

test "a doll can be taken and dropped again just as others arrive and leave" with scenarios {
  with_server(["ann", "bob"], () => {
    _ = type_in("ann", "e,drop,w,drop")
    _ = receive("cy")
    inputs = [("ann", "take\nw\ndrop\n"), ("bob", "quit\n"), ("cy", "cy\n")]
    _ = simulate(only: [], () => tasks.map(inputs, ((name, lines)) => send_raw(name, lines)))
    _ = receive("ann")
    expect type_in("ann", "who")
      .contains("A doll is watching the gallery.\nA doll is watching the study.\n")
  })
}

test "dreamers who cross the house at once never meet halfway, or are found there" with scenarios {
  with_server(["ann", "bob", "cy"], () => {
    _ = type_in("bob", "go library")
    _ = type_in("cy", "w")
    _ = receive("ann")
    inputs = [("ann", "go library\n"), ("bob", "go hall\n"), ("cy", "who\nwho\nwho\n")]
    [ann, bob, cy] = simulate(
      only: [],
      () => tasks.map(inputs, ((name, lines)) => send_raw(name, lines)),
    ) else panic("three players have three replies")

    // Whoever goes first finds the other still at home, and then sees them leave.
    is_ann_first = ann.contains("With you: Bob.") and ann.ends_with("Bob leaves for the hall.\n")
    is_bob_first = bob.contains("With you: Ann.") and bob.ends_with("Ann leaves for the library.\n")
    expect is_ann_first != is_bob_first
    expect cy.count("Ann passes through on the way to the library.\n") == 1
    expect cy.count("Bob passes through on the way to the hall.\n") == 1
    expect cy.count("the study") == 3 and not cy.contains("greenhouse")
  })
}

test "of the dreamers who make one guess at once, or forget it, just one does" with scenarios {
  names = ["ann", "bob", "cy"]
  with_server(names, () => {
    _ = type_in("ann", "e")
    guess = "guess gallery clock at nine means hall window underwater"
    made = simulate(only: [], () => tasks.map(names, name => type_in(name, guess)))
    expect made.all(reply => reply.count("Guess ") == 1)
    expect made.count(reply => reply.ends_with("That's guess 1 already.\n")) == 2

    struck = simulate(only: [], () => tasks.map(names, name => type_in(name, "forget 1")))
    expect struck.all(reply => reply.count("strikes out guess 1.") == 1)
    expect struck.count(reply => reply.ends_with("There's no such guess.\n")) == 2
  })
}

test "a dropped connection lets go of its room" with scenarios {
  with_server(["ann", "bob"], () => {
    expect type_in("ann", "blink").contains("Other eyes")
    hang_up("bob")
    expect receive("ann") == "Bob wakes up and is gone.\n"
    expect not type_in("ann", "blink").contains("Other eyes")
  })
}

test "a lone dreamer whose connection drops finds her dream as she left it" with scenarios {
  with_server(["ann"], () => {
    _ = type_in("ann", "{to_first_post},drop")
    hang_up("ann")

    welcome = join("ann")
    expect welcome.contains(
      "~~~ Dream 1 ~~~\nThe way out takes 3 pairs of eyes. You have 1 doll to drop.\n"
    )
    expect welcome.ends_with("You can go east to the gallery and west to the study.\n")
    expect type_in("ann", "notes").lines().has("gallery: clock, piano, window")
    expect type_in("ann", "gallery").contains("""
        The clock is at six.
        The piano is overgrown.
        The window is sunlit.
      A porcelain doll sits here, watching.
      """)
  })
}

test "a dream outlasts a dropped connection and a silence, and ends when the last dreamer quits"
    with scenarios {
  with_server(["ann"], () => {
    _ = type_in("ann", leave_dolls_at_posts)
    hang_up("ann")

    expect join("bob").contains("~~~ Dream 1 ~~~\nThe way out takes 3 pairs of eyes.\n\n")
    expect type_in("bob", to_door).contains("The white door stands OPEN.")
    second = "~~~ Dream 2 ~~~\nThe way out takes 4 pairs of eyes. You have 3 dolls to drop.\n"
    expect type_in("bob", "enter").contains(second)

    wait(15m)
    expect receive("bob") == "You have been still for too long. You wake up.\n"
    wait(1h)
    expect join("cy").contains(second)

    expect type_in("cy", "quit") == "You wake up.\n"
    hang_up("cy")
    expect join("cy")
      .contains("~~~ Dream 1 ~~~\nThe way out takes 3 pairs of eyes. You have 2 dolls to drop.\n")
    notes = type_in("cy", "notes")
    expect notes.starts_with("== The notebook ==\nhall: ") and notes.lines().size == 2
  })
}

test "guesses and their numbering outlast a lone dreamer's connection" with scenarios {
  hunch = "gallery clock at six means library clock at nine"
  with_server(["ann"], () => {
    _ = type_in("ann", "{to_first_post},drop,library,guess {hunch}")
    hang_up("ann")

    _ = join("ann")
    expect type_in("ann", "notes").lines().has("Guess 1 (Ann): {hunch} (seen 1).")
    expect type_in("ann", "forget 1,guess {hunch}") == "Guess 2 (Ann): {hunch} (seen 1).\n"
  })
}

test "only the way that the last dreamer goes decides whether the dream is kept" with scenarios {
  is_quit_last = each(false, true)
  with_server(["ann", "bob"], () => {
    _ = type_in("ann", "gallery,drop")
    if is_quit_last { hang_up("bob") }
    _ = type_in("ann", "quit")
    if not is_quit_last { hang_up("bob") }

    _ = join("cy")
    dolls = if is_quit_last {
      "The way out takes 3 pairs of eyes. You have 2 dolls to drop."
    } else {
      "A doll is watching the gallery.\nThe way out takes 3 pairs of eyes. You have 1 doll to drop."
    }

    expect type_in("cy", "who") == "Cy is watching the hall.\n{dolls}\n"
  })
}

// All that a dreamer in the hall can learn of the dream, whoever else is there.
fn survey(name: Str) -> List<Text> {
  hall = split_at(type_in(name, "share"), ":").1
  dolls = type_in(name, "who").lines().filter(line => line.contains("doll")).join("\n")
  [hall, dolls, type_in(name, "map"), type_in(name, "notes")]
}

// Leaves a doll in the hall, and a guess about the next room. Returns a survey of the result.
fn make_a_start(name: Str) -> List<Text> {
  ways = split_at(type_in(name, "look"), "You can go ").1
  here = sights_in(type_in(name, "drop,share"))[0]
  there = sights_in(type_in(name, "{split_at(ways, " ").0},share"))[0]
  expect type_in(name, "hall,guess {here} means {there}").starts_with("Guess 1 ")
  survey(name)
}

type Sleeper = ann | bob | cy
type Departure = quit | hang_up | hang_up_before_enter | fall_silent | stop_reading
type Comings = List<(Sleeper, Departure)> where it.size <= 16

fn Departure.make(self, name: Str, others: [Text]) {
  match self {
    :quit => _ = type_in(name, "quit")
    :hang_up => {}
    :hang_up_before_enter => _ = send_raw(name, "quit")
    :fall_silent => {
      for _ in 0..2 {
        for other in others { _ = type_in(other, "") }
        wait(8m)
      }
    }
    :stop_reading => {
      _ = write_bytes(name, "help\n".repeat(100), 1ms)
      wait(2m)
    }
  }

  hang_up(name)
  for other in others { _ = type_in(other, "") }
}

// A player who isn't in the house joins it, and one who is goes in the way that was drawn.
test "however dreamers come and go, a dream is lost only when the last of them quits" (
  comings: Comings,
  is_deep: Bool,
) with scenarios {
  set_time_limit(120s)
  with_server(["ann"], () => {
    if is_deep {
      expect type_in("ann", "{open_door_alone},enter").contains("~~~ Dream 2 ~~~")
    }

    var present: List<Text> = ["ann"], depth = if is_deep { 2 } else { 1 }
    var kept: List<Text>? = make_a_start("ann")
    for (sleeper, departure) in comings {
      name = sleeper.name
      if present.has(name) {
        present.retain(other => other != name)
        departure.make(name, present)
        if departure is :quit and present.is_empty() {
          kept = none
          depth = 1
        }

        continue
      }

      present.push(name)
      expect join(name).contains("~~~ Dream {depth} ~~~")
      if kept is some(dream) {
        expect survey(name) == dream
      } else {
        expect type_in(name, "who")
          .ends_with("hall.\nThe way out takes 3 pairs of eyes. You have 2 dolls to drop.\n")
        expect type_in(name, "notes").lines().size == 2
        kept = make_a_start(name)
      }
    }
  })
}

test "when the last dreamers all quit at once, the house starts again" with scenarios {
  names = ["ann", "bob", "cy"]
  with_server(names, () => {
    _ = type_in("ann", "drop")
    replies = simulate(only: [], () => tasks.map(names, name => type_in(name, "quit")))
    expect replies.all(reply => reply.ends_with("You wake up.\n"))
    expect join("di").contains("You have 2 dolls to drop.")
  })
}

test "a quit counts from when it's carried out, however late its reply is read" with scenarios {
  is_last = each(false, true)
  with_slow_reader(slow => {
    _ = type_in("ann", "drop")
    if is_last { hang_up("ann") }
    slow.add("{"help\n".repeat(10)}quit\n".bytes)
    wait(1s)
    if not is_last {
      expect receive("ann") == "Slow wakes up and is gone.\n"
      hang_up("ann")
    }

    // Slow's replies are still waiting, and the end of that connection changes nothing.
    _ = receive("cy")
    expect type_in("cy", "slow").starts_with("Slow is already dreaming.")
    dolls = if is_last { "You have 2 dolls to drop." } else { "You have 1 doll to drop." }
    expect type_in("cy", "cy").contains(dolls)
    Net.close(slow)
    expect receive("cy") == ""
    hang_up("cy")
    expect join("slow").contains(dolls)
  })
}

test "a shutdown doesn't wait for the end of a line that's too long" with scenarios {
  with_server(["ann"], () => {
    _ = send_raw("ann", "z".repeat(600))
    since = checkpoint()
    start = Clock.monotonic()
    send_sigterm()
    expect since.exit_codes() == [0]
    expect Clock.monotonic() - start < 1s
    expect receive("ann") == "Morning comes, and everyone wakes up.\n"
  })
}

// Connects from an address until it's turned away, or this many are in. Returns how many got in.
fn crowd_in(edit clients: List<net.Conn>, address: Str, most: Int) -> Int {
  fake_net.at(address)
  for admitted in 0..most {
    client = net.connect("127.0.0.1", scenarios.port)
    greeting = (client.next() else panic("no greeting")).utf8_lossy()
    if greeting == "The house is full. Try again later.\n" { return admitted }

    // One that had sent nothing could be made to give up its place.
    client.add("\n".bytes)
    wait(200ms)
    clients.push(client)
  }

  most
}

test "the limits by address are those that README.md gives" with scenarios {
  // Each row has an address, how many try to connect from it, and how many get in.
  rows: List<(Text, Int, Int)> = each(
    [("127.0.0.1", 201, 200)],
    [("10.0.0.9", 201, 200)],
    [("192.168.0.9", 60, 60), ("1.0.0.1", 201, 100)],
    [("1.0.0.1", 201, 150), ("2.0.0.1", 201, 25), ("3.0.0.1", 201, 8), ("10.0.0.9", 201, 17)],
    [("2600:1:1:1::1", 100, 100), ("2600:1:1:2::1", 201, 50), ("2600:1:2:1::1", 201, 25)],
  )
  with_server([], () => {
    var clients = List<net.Conn>()
    for (address, most, admitted) in rows {
      expect crowd_in(edit clients, address, most) == admitted
    }
  })
}
