// These tests run the real main on a simulated network and clock.
import tasks
import server/scenarios { checkpoint, send_sigterm, write_bytes }
import ./tests/helpers/clients { hang_up, join, receive, send_raw, type_in, with_server }
import ./tests/helpers/reading { things_in }
import ./tests/helpers/seed_one { open_door_alone, to_door, to_first_post, to_second_post }

test "a shutdown says goodbye at once, whatever a player is in the middle of" with scenarios {
  (waiting_their_turn, unfinished_and_too_long) = ("\n".repeat(1000), "z".repeat(600))
  (input, pause) = each(("", 1ms), (waiting_their_turn, 1ms), (unfinished_and_too_long, 1s))
  with_server(["ann"], () => {
    _ = write_bytes("ann", input, pause)
    since = checkpoint()
    start = Clock.monotonic()
    send_sigterm()
    expect since.exit_codes() == [0]
    expect Clock.monotonic() - start < 1s
    expect receive("ann") == "Morning comes, and everyone wakes up.\n"
  })
}

test "dreamers who come into a room at once all see the same things" with scenarios {
  names = ["ann", "bob", "cy"]
  with_server(names, () => {
    replies = simulate(only: [], () => tasks.map(names, name => type_in(name, "e")))
    views = replies.map(reply => things_in(reply))
    expect views[0][0].starts_with("clock ") and views.all(view => view == views[0])
  })
}

test "when two step through the door at once, everyone goes just one dream deeper" with scenarios {
  with_server(["ann", "bob", "cy"], () => {
    _ = type_in("ann", to_first_post)
    _ = type_in("bob", to_second_post)
    for name in ["cy", "bob"] {
      expect type_in(name, to_door).contains("The white door stands OPEN.")
    }

    replies = simulate(only: [], () => tasks.map(["bob", "cy"], name => type_in(name, "enter")))
    expect replies.count(reply => reply.ends_with("The white door isn't in this room.\n")) == 1
    expect (replies + [receive("ann")]).all(reply => reply.count("~~~ Dream") == 1)
  })
}

// Returns the last line of Ann's `who`.
fn eyes_and_dolls() -> Text {
  copy type_in("ann", "who").lines().last() else panic("no reply")
}

test "dolls stay lent whoever comes and goes, until the dream ends" with scenarios {
  with_server(["ann"], () => {
    expect join("bob").contains("You have 2 dolls to drop.")
    expect type_in("ann", open_door_alone).contains("The white door stands OPEN.")

    two_dolls = "The way out takes 4 pairs of eyes. You have 2 dolls to drop."
    expect type_in("ann", "enter").contains(two_dolls) and receive("bob").contains(two_dolls)
    _ = join("cy")
    expect eyes_and_dolls() == two_dolls
    _ = type_in("cy", "quit")
    hang_up("cy")
    expect eyes_and_dolls() == two_dolls

    three_dolls = "The way out takes 4 pairs of eyes. You have 3 dolls to drop."
    hang_up("bob")
    expect receive("ann") == "Bob wakes up and is gone.\n"
    expect eyes_and_dolls() == three_dolls
    for _ in 0..5 {
      expect join("bob").contains(three_dolls)
      expect eyes_and_dolls() == three_dolls
      _ = type_in("bob", "quit")
      hang_up("bob")
      expect eyes_and_dolls() == three_dolls
    }

    _ = type_in("ann", "quit")
    expect join("cy").contains("The way out takes 3 pairs of eyes. You have 2 dolls to drop.")
  })
}

test "a dream that begins with enough dreamers lends no doll until one of them leaves"
    with scenarios {
  with_server(["ann", "bob", "cy", "di"], () => {
    expect type_in("ann", open_door_alone).contains("The white door stands OPEN.")
    expect type_in("ann", "enter")
      .contains("~~~ Dream 2 ~~~\nThe way out takes 4 pairs of eyes.\n\n")
    expect type_in("ann", "drop") == "There's no doll to spare. Ask a friend to watch.\n"
    _ = type_in("di", "quit")
    expect receive("ann") == "Di wakes up and is gone.\n"
    expect type_in("ann", "drop") == "Ann leaves a doll to watch the hall.\n"
  })
}

test "a doll can be taken and dropped again just as others arrive and leave" with scenarios {
  with_server(["ann", "bob"], () => {
    _ = type_in("ann", "e,drop,w,drop")
    _ = receive("cy")
    inputs = [("ann", "take\nw\ndrop\n"), ("bob", "quit\n"), ("cy", "cy\n")]
    _ = simulate(only: [], () => tasks.map(inputs, ((name, lines)) => send_raw(name, lines)))
    _ = receive("ann")
    expect type_in("ann", "who")
      .contains("A doll is watching the gallery.\nA doll is watching the study.\n")
  })
}

test "of the dreamers who make one guess at once, or forget it, just one does" with scenarios {
  names = ["ann", "bob", "cy"]
  with_server(names, () => {
    _ = type_in("ann", "e")
    guess = "guess gallery clock at nine means hall window underwater"
    made = simulate(only: [], () => tasks.map(names, name => type_in(name, guess)))
    expect made.all(reply => reply.count("Guess ") == 1)
    expect made.count(reply => reply.ends_with("That's guess 1 already.\n")) == 2

    struck = simulate(only: [], () => tasks.map(names, name => type_in(name, "forget 1")))
    expect struck.all(reply => reply.count("strikes out guess 1.") == 1)
    expect struck.count(reply => reply.ends_with("There's no such guess.\n")) == 2
  })
}

test "a dropped connection lets go of its room" with scenarios {
  with_server(["ann", "bob"], () => {
    expect type_in("ann", "blink").contains("Other eyes")
    hang_up("bob")
    expect receive("ann") == "Bob wakes up and is gone.\n"
    expect not type_in("ann", "blink").contains("Other eyes")
  })
}
