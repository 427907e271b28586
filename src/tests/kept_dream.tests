// A dream is kept when its last dreamer goes, unless they typed `quit`.
import tasks
import server/scenarios { wait, write_bytes }
import /src/game
import ./helpers/clients {
  hang_up, join, receive, send_raw, type_in, with_server, with_slow_reader,
}
import ./helpers/reading { sights_in, split_at, things_in }
import ./helpers/seed_one { leave_dolls_at_posts, open_door_alone, to_door, to_first_post }
import ./helpers/session { Session }

test "the house starts over once its last dreamer quits" {
  var session = seed_one.with_posts_held()
  _ = session.type_in("Cy", "{to_door},enter")
  _ = game.wake_up(edit session.house, "Ann")
  expect session.type_in("Bob", "quit") == "You wake up."
  expect session.house.depth == 2 and session.heard_by("Cy") == "Bob wakes up and is gone."
  expect session.type_in("Cy", "quit") == "You wake up."
  expect session.house.depth == 1
}

test "help says what ends a dream" {
  var session = Session.new(["Ann"])
  help = session.type_in("Ann", "help")
  expect help.contains("the last of you to quit ends the dream")
  expect help.contains("goes without typing quit, the dream is kept")
}

test "a lone dreamer whose connection drops finds her dream as she left it" with scenarios {
  with_server(["ann"], () => {
    _ = type_in("ann", "{to_first_post},drop")
    hang_up("ann")

    welcome = join("ann")
    expect welcome.contains(
      "~~~ Dream 1 ~~~\nThe way out takes 3 pairs of eyes. You have 1 doll to drop.\n"
    )
    expect welcome.ends_with("You can go east to the gallery and west to the study.\n")
    expect type_in("ann", "notes").lines().has("gallery: clock, piano, window")
    expect type_in("ann", "gallery").contains("""
        The clock is at six.
        The piano is overgrown.
        The window is sunlit.
      A porcelain doll sits here, watching.
      """)
  })
}

test "a dream outlasts a dropped connection and a silence, and ends when the last dreamer quits"
    with scenarios {
  with_server(["ann"], () => {
    _ = type_in("ann", leave_dolls_at_posts)
    hang_up("ann")

    expect join("bob").contains("~~~ Dream 1 ~~~\nThe way out takes 3 pairs of eyes.\n\n")
    expect type_in("bob", to_door).contains("The white door stands OPEN.")
    second = "~~~ Dream 2 ~~~\nThe way out takes 4 pairs of eyes. You have 3 dolls to drop.\n"
    expect type_in("bob", "enter").contains(second)

    wait(15m)
    expect receive("bob") == "You have been still for too long. You wake up.\n"
    wait(1h)
    expect join("cy").contains(second)

    expect type_in("cy", "quit") == "You wake up.\n"
    hang_up("cy")
    expect join("cy")
      .contains("~~~ Dream 1 ~~~\nThe way out takes 3 pairs of eyes. You have 2 dolls to drop.\n")
    notes = type_in("cy", "notes")
    expect notes.starts_with("== The notebook ==\nhall: ") and notes.lines().size == 2
  })
}

test "guesses and their numbering outlast a lone dreamer's connection" with scenarios {
  hunch = "gallery clock at six means library clock at nine"
  with_server(["ann"], () => {
    _ = type_in("ann", "{to_first_post},drop,library,guess {hunch}")
    hang_up("ann")

    _ = join("ann")
    expect type_in("ann", "notes").lines().has("Guess 1 (Ann): {hunch} (seen 1).")
    expect type_in("ann", "forget 1,guess {hunch}") == "Guess 2 (Ann): {hunch} (seen 1).\n"
  })
}

test "whoever comes to a kept dream can break a guess that was left there" with scenarios {
  with_server(["ann"], () => {
    _ = type_in("ann", "gallery,guess gallery clock at nine means hall window underwater,drop")
    hang_up("ann")

    expect join("bob").ends_with("""
      You can go east to the gallery and west to the study.
      Guess 1 is broken: gallery clock at nine was seen with hall window moonlit.\n
      """)
    expect type_in("bob", "notes")
      == "== The notebook ==\ngallery: clock, piano, window\nhall: mirror, trapdoor, window\n"
  })
}

test "a lone dreamer who quits comes back to another first dream" with scenarios {
  with_server(["ann"], () => {
    _ = type_in("ann", "quit")
    hang_up("ann")

    welcome = join("ann")
    expect things_in(welcome) == ["clock at three", "trapdoor rattling", "wardrobe wide open"]
    expect welcome.ends_with("You can go east to the greenhouse and south to the library.\n")
  })
}

test "only the way that the last dreamer goes decides whether the dream is kept" with scenarios {
  is_quit_last = each(false, true)
  with_server(["ann", "bob"], () => {
    _ = type_in("ann", "gallery,drop")
    if is_quit_last { hang_up("bob") }
    _ = type_in("ann", "quit")
    if not is_quit_last { hang_up("bob") }

    _ = join("cy")
    dolls = if is_quit_last {
      "The way out takes 3 pairs of eyes. You have 2 dolls to drop."
    } else {
      "A doll is watching the gallery.\nThe way out takes 3 pairs of eyes. You have 1 doll to drop."
    }

    expect type_in("cy", "who") == "Cy is watching the hall.\n{dolls}\n"
  })
}

test "when the last dreamers all quit at once, the house starts again" with scenarios {
  names = ["ann", "bob", "cy"]
  with_server(names, () => {
    _ = type_in("ann", "drop")
    replies = simulate(only: [], () => tasks.map(names, name => type_in(name, "quit")))
    expect replies.all(reply => reply.ends_with("You wake up.\n"))
    expect join("di").contains("You have 2 dolls to drop.")
  })
}

test "a quit counts from when it's carried out, however late its reply is read" with scenarios {
  is_last = each(false, true)
  with_slow_reader(slow => {
    _ = type_in("ann", "drop")
    if is_last { hang_up("ann") }
    slow.add("{"help\n".repeat(10)}quit\n".bytes)
    wait(1s)
    if not is_last {
      expect receive("ann") == "Slow wakes up and is gone.\n"
      hang_up("ann")
    }

    // Slow's replies are still waiting, and the end of that connection changes nothing.
    _ = receive("cy")
    expect type_in("cy", "slow").starts_with("Slow is already dreaming.")
    dolls = if is_last { "You have 2 dolls to drop." } else { "You have 1 doll to drop." }
    expect type_in("cy", "cy").contains(dolls)
    Net.close(slow)
    expect receive("cy") == ""
    hang_up("cy")
    expect join("slow").contains(dolls)
  })
}

// All that a dreamer in the hall can learn of the dream, whoever else is there.
fn survey(name: Str) -> List<Text> {
  hall = split_at(type_in(name, "share"), ":").1
  dolls = type_in(name, "who").lines().filter(line => line.contains("doll")).join("\n")
  [hall, dolls, type_in(name, "map"), type_in(name, "notes")]
}

// Leaves a doll in the hall, and a guess about the next room. Returns a survey of the result.
fn make_a_start(name: Str) -> List<Text> {
  ways = split_at(type_in(name, "look"), "You can go ").1
  here = sights_in(type_in(name, "drop,share"))[0]
  there = sights_in(type_in(name, "{split_at(ways, " ").0},share"))[0]
  expect type_in(name, "hall,guess {here} means {there}").starts_with("Guess 1 ")
  survey(name)
}

type Sleeper = ann | bob | cy
type Departure = quit | hang_up | hang_up_before_enter | fall_silent | stop_reading
type Comings = List<(Sleeper, Departure)> where it.size <= 16

fn Departure.make(self, name: Str, others: [Text]) {
  match self {
    :quit => _ = type_in(name, "quit")
    :hang_up => {}
    :hang_up_before_enter => _ = send_raw(name, "quit")
    :fall_silent => {
      for _ in 0..2 {
        for other in others { _ = type_in(other, "") }
        wait(8m)
      }
    }
    :stop_reading => {
      _ = write_bytes(name, "help\n".repeat(100), 1ms)
      wait(2m)
    }
  }

  hang_up(name)
  for other in others { _ = type_in(other, "") }
}

// A player who isn't in the house joins it, and one who is goes in the way that was drawn.
test "however dreamers come and go, a dream is lost only when the last of them quits" (
  comings: Comings,
  is_deep: Bool,
) with scenarios {
  set_time_limit(120s)
  with_server(["ann"], () => {
    if is_deep {
      expect type_in("ann", "{open_door_alone},enter").contains("~~~ Dream 2 ~~~")
    }

    var present: List<Text> = ["ann"], depth = if is_deep { 2 } else { 1 }
    var kept: List<Text>? = make_a_start("ann")
    for (sleeper, departure) in comings {
      name = sleeper.name
      if present.has(name) {
        present.retain(other => other != name)
        departure.make(name, present)
        if departure is :quit and present.is_empty() {
          kept = none
          depth = 1
        }

        continue
      }

      present.push(name)
      expect join(name).contains("~~~ Dream {depth} ~~~")
      if kept is some(dream) {
        expect survey(name) == dream
      } else {
        expect type_in(name, "who")
          .ends_with("hall.\nThe way out takes 3 pairs of eyes. You have 2 dolls to drop.\n")
        expect type_in(name, "notes").lines().size == 2
        kept = make_a_start(name)
      }
    }
  })
}
