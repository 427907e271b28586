// The dolls that the house lends, which watch in the place of missing dreamers.
import tasks
import server/scenarios
import /src/house { House, dream_of }
import /src/way_out
import ./helpers/clients { hang_up, join, receive, send_raw, type_in, with_server }
import ./helpers/houses { Moves, attempt, reply_to }
import ./helpers/reading { split_at }
import ./helpers/seed_one { open_door_alone, to_door, to_first_post, to_second_post }
import ./helpers/session { Session }

test "a lone dreamer gets out with dolls, which stay behind" {
  var session = Session.new(["Ann"])
  _ = session.type_in("Ann", to_first_post)
  expect session.type_in("Ann", "drop") == "Ann leaves a doll to watch the gallery."
  expect session.type_in("Ann", "drop") == "A doll is already watching this room."
  expect session.blinks("Ann").size == 1

  expect session.type_in("Ann", "close,study,drop").starts_with("Your eyes are closed.")
  expect session.type_in("Ann", "{to_second_post},drop,{to_door},drop")
    .starts_with("There's no doll to spare.")
  expect session.type_in("Ann", "enter").contains("You have 3 dolls to drop.")
  expect session.house.dolls.is_empty()
}

test "anyone may take a doll back" {
  var session = Session.new(["Ann", "Bob"])
  _ = session.type_in("Ann", "e,drop,w")
  expect session.type_in("Bob", "take") == "There's no doll here."
  expect session.type_in("Bob", "e,take") == "Bob takes the doll from the gallery."
  expect session.house.spare_dolls() == 2 and session.blinks("Bob").size > 10
}

test "a doll can be found and taken with closed eyes, and a blink then opens them" {
  var session = Session.new(["Ann"])
  expect session.type_in("Ann", "gallery,drop,close,look")
    .contains("Your eyes are closed.\nA porcelain doll sits here, watching.")
  expect session.type_in("Ann", "take") == "Ann takes the doll from the gallery."
  expect session.type_in("Ann", "who") == """
    Ann has their eyes closed in the gallery.
    The way out takes 3 pairs of eyes. You have 2 dolls to drop.
    """
  expect session.type_in("Ann", "blink") == "clock at nine   | piano toothless | window frosted"
  expect session.type_in("Ann", "who").starts_with("Ann is watching the gallery.\n")
}

test "a doll that's taken back can be dropped again, though a newcomer has arrived" {
  var session = Session.new(["Ann"])
  _ = session.type_in("Ann", "e,drop,w,drop")
  _ = session.join("Bob")
  expect session.type_in("Ann", "take,who")
    .ends_with("The way out takes 3 pairs of eyes. You have 1 doll to drop.")
  expect session.type_in("Ann", "w,drop") == "Ann leaves a doll to watch the study."
  expect session.type_in("Ann", "n,drop")
    == "There's no doll to spare. Take one back, or ask a friend to watch."
}

// How many dolls `who` lists in rooms, plus how many it says there are to drop.
fn count_dolls(edit house: House) -> Int {
  who = reply_to(edit house, house.dreamers.keys()[0], :who)
  in_rooms = who.count("A doll is watching")
  rest = who.cut_text("You have ").1 else return in_rooms
  in_rooms + (split_at(rest, " doll").0.to_int() else panic("no number in {rest}"))
}

test "whoever comes and goes, the dolls match the greatest shortfall that this dream has had" (
  seed: u64,
  moves: Moves,
) {
  var house = House.new(seed)
  for _ in 0..3 {
    var head_counts: List<Int> = if house.dreamers.is_empty() { [] } else { [house.dreamers.size] }
    for (player, move) in moves {
      if move is :quit and house.dreamers.keys() == [player.name] { head_counts.clear() }
      attempt(edit house, player.name, move)
      if house.dreamers.is_empty() { continue }
      head_counts.push(house.dreamers.size)
      fewest = head_counts.min() else panic("one was just counted")
      expect count_dolls(edit house) == max(house.watchers_needed() - fewest, 0)
    }

    if house.dreamers.is_empty() { _ = house.join("ann") }
    way_out.escape(edit house, dream_of(house))
  }
}

// Returns the last line of Ann's `who`.
fn eyes_and_dolls() -> Text {
  copy type_in("ann", "who").lines().last() else panic("no reply")
}

test "dolls stay lent whoever comes and goes, until the dream ends" with scenarios {
  with_server(["ann"], () => {
    expect join("bob").contains("You have 2 dolls to drop.")
    expect type_in("ann", open_door_alone).contains("The white door stands OPEN.")

    two_dolls = "The way out takes 4 pairs of eyes. You have 2 dolls to drop."
    expect type_in("ann", "enter").contains(two_dolls) and receive("bob").contains(two_dolls)
    _ = join("cy")
    expect eyes_and_dolls() == two_dolls
    _ = type_in("cy", "quit")
    hang_up("cy")
    expect eyes_and_dolls() == two_dolls

    three_dolls = "The way out takes 4 pairs of eyes. You have 3 dolls to drop."
    hang_up("bob")
    expect receive("ann") == "Bob wakes up and is gone.\n"
    expect eyes_and_dolls() == three_dolls
    for _ in 0..5 {
      expect join("bob").contains(three_dolls)
      expect eyes_and_dolls() == three_dolls
      _ = type_in("bob", "quit")
      hang_up("bob")
      expect eyes_and_dolls() == three_dolls
    }

    _ = type_in("ann", "quit")
    expect join("cy").contains("The way out takes 3 pairs of eyes. You have 2 dolls to drop.")
  })
}

test "a dream that begins with enough dreamers lends no doll until one of them leaves"
    with scenarios {
  with_server(["ann", "bob", "cy", "di"], () => {
    expect type_in("ann", open_door_alone).contains("The white door stands OPEN.")
    expect type_in("ann", "enter")
      .contains("~~~ Dream 2 ~~~\nThe way out takes 4 pairs of eyes.\n\n")
    expect type_in("ann", "drop") == "There's no doll to spare. Ask a friend to watch.\n"
    _ = type_in("di", "quit")
    expect receive("ann") == "Di wakes up and is gone.\n"
    expect type_in("ann", "drop") == "Ann leaves a doll to watch the hall.\n"
  })
}

test "a doll can be taken and dropped again just as others arrive and leave" with scenarios {
  with_server(["ann", "bob"], () => {
    _ = type_in("ann", "e,drop,w,drop")
    _ = receive("cy")
    inputs = [("ann", "take\nw\ndrop\n"), ("bob", "quit\n"), ("cy", "cy\n")]
    _ = simulate(only: [], () => tasks.map(inputs, ((name, lines)) => send_raw(name, lines)))
    _ = receive("ann")
    expect type_in("ann", "who")
      .contains("A doll is watching the gallery.\nA doll is watching the study.\n")
  })
}
