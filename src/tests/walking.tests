// Walking, by a step or by `go ROOM`. src/floor_plan.tests checks which way is taken in any plan.
import tasks
import server/scenarios
import /src/command { Command }
import /src/game
import ./helpers/clients { receive, send_raw, type_in, with_server }
import ./helpers/houses { Depth, Moves, attempt, fill_every_room, house_at, reply_to }
import ./helpers/seed_one { leave_dolls_at_posts, to_door }
import ./helpers/session { Session }

test "the map shows the rooms, the archways and where you are" {
  var session = Session.new(["Ann"])
  expect session.type_in("Ann", "map") == """
    [ greenhouse  ]---[   library   ]---[   kitchen   ]
           |
    [    study    ]---[   @hall*    ]---[   gallery   ]
    @ you   * watched
    """
}

test "the map marks each room that open eyes or a doll are watching" {
  var session = Session.new(["Ann", "Bob"])
  _ = session.type_in("Ann", "gallery,drop,hall")
  expect session.type_in("Bob", "close,study,map").lines()[2]
    == "[   @study    ]---[    hall*    ]---[  gallery*   ]"
  expect session.type_in("Ann", "map").lines()[2]
    == "[    study    ]---[   @hall*    ]---[  gallery*   ]"
}

test "dreamers walk through archways, and those in both rooms are told" {
  var session = Session.new(["Ann", "Bob", "Cy"])
  expect session.type_in("Ann", "north") == "No archway leads there from here."
  expect session.type_in("Ann", "w").ends_with("north to the greenhouse and east to the hall.")
  expect session.type_in("Bob", "go study").contains("With you: Ann.")
  expect session.heard_by("Ann") == "Bob comes in from the hall."
  expect session.heard_by("Cy") == "Ann leaves for the study.\nBob leaves for the study."
  expect session.type_in("Cy", "who").starts_with("Ann is watching the study")
}

test "the next room looks the same, whether you name it or its direction" {
  var session = Session.new(["Ann"])
  expect session.type_in("Ann", each("go gallery", "east"))
    .contains("The clock is at nine.\n  The piano is playing.\n  The window is sunlit.")
}

// Ann and Ed are in the hall, Bob is in the study, Cy in the greenhouse and Di in the library.
fn Session.spread_out() -> Session {
  var session = Session.new(["Ann", "Bob", "Cy", "Di", "Ed"])
  _ = session.type_in("Bob", "w")
  _ = session.type_in("Cy", "w,n")
  _ = session.type_in("Di", "w,n,e")
  _ = session.news()
  session
}

const library_view = """
  == The library ==
  All the books have your name on the spine.
    The armchair is toppled.
    The candle is lit.
    The clock is at nine.
    The white door is shut. Words are carved above it:
      I open when the armchair is upright
      and the clock is at nine,
      but never while I have a choice.
  """

const library_archways = "You can go east to the kitchen and west to the greenhouse."

test "a long walk shows only where it ends, and the others along the way each read one line" {
  var session = Session.spread_out()
  expect session.type_in("Ann", each("go library", "go to library", "go to the library", "LIBRARY"))
    == "{library_view}\nWith you: Di.\n{library_archways}"
  expect session.news() == [
    "Bob: Ann passes through on the way to the library.",
    "Cy: Ann passes through on the way to the library.",
    "Di: Ann comes in from the greenhouse.",
    "Ed: Ann leaves for the library.",
  ]
}

test "closed eyes along the way are told of a walk too, and those elsewhere aren't" {
  var session = Session.spread_out()
  _ = session.type_in("Ann", "go library")
  _ = session.type_in("Cy", "close")
  _ = session.news()
  expect session.type_in("Di", "close,Go To The STUDY") == """
    == The study ==
    Your eyes are closed.
    With you: Bob.
    You can go north to the greenhouse and east to the hall.
    """
  expect session.news() == [
    "Ann: Di leaves for the study.",
    "Bob: Di comes in from the greenhouse.",
    "Cy: Di passes through on the way to the study.",
  ]

  // None of these goes anywhere, or is told to anyone else.
  for (line, reply) in [
    ("go library", "You're there already."),
    ("library", "You're there already."),
    ("go attic", "This dream has no such room."),
    ("go to attic", "This dream has no such room."),
    ("go home", "The dream doesn't understand. Try help."),
    ("go to", "The dream doesn't understand. Try help."),
    ("go to the", "The dream doesn't understand. Try help."),
    ("n", "No archway leads there from here."),
  ] {
    expect session.type_in("Ann", line) == reply
  }

  expect session.news().is_empty()
  expect session.type_in("Ann", "look") == "{library_view}\n{library_archways}"
}

test "naming your own room, or one that this dream lacks, changes nothing and tells nobody" {
  var session = Session.spread_out(), untouched = Session.spread_out()
  expect session.type_in("Ann", each("go hall", "hall")) == "You're there already."
  expect session.type_in("Ann", each("go attic", "attic")) == "This dream has no such room."
  expect session.news().is_empty()
  for line in ["who", "look", "notes", "e"] {
    expect session.type_in("Ann", line) == untouched.type_in("Ann", line)
  }
}

test "a dreamer who sets out with closed eyes arrives with them closed" {
  var session = Session.new(["Ann"])
  expect session.type_in("Ann", "close,library")
    == "== The library ==\nYour eyes are closed.\n{library_archways}"
  expect session.type_in("Ann", "open")
    .contains("The armchair is toppled.\n  The candle is guttering.\n  The clock is at twelve.")
}

test "a long walk can find the door open" {
  var session = Session.new(["Ann"])
  expect session.type_in("Ann", "{leave_dolls_at_posts},study,{to_door}").contains("""
      The armchair is upright.
      The candle is snuffed.
      The clock is at nine.
      The white door stands OPEN.
    """)
}

test "of two equally short ways, a walk takes the first of north, east, south and west" {
  var session = Session.new(["Ann", "Bob", "Cy"], seed: 5)
  _ = session.type_in("Cy", "s,e")
  _ = session.type_in("Ann", "close,s")
  _ = session.news()
  _ = session.type_in("Ann", "go gallery")
  expect session.news() == ["Bob: Ann passes through on the way to the gallery."]
  _ = session.type_in("Ann", "go ballroom")
  expect session.news() == ["Cy: Ann passes through on the way to the ballroom."]
}

// So the rooms between aren't drawn or noted.
test "a walk leaves the house as it would be after taking its steps with closed eyes" (
  seed: u64,
  depth: Depth,
  moves: Moves,
) {
  var house = house_at(seed, depth)
  for (player, move) in moves { attempt(edit house, player.name, move) }
  house.open_eyes("Ann")
  for room in house.plan().rooms().filter(room => room != :hall) {
    var stepped = copy house, walked = copy house
    stepped.close_eyes("Ann")
    for next in house.plan().route(:hall, room)[1..] { _ = stepped.walk("Ann", next) }
    expect reply_to(edit walked, "Ann", :go_to(room)) == reply_to(edit stepped, "Ann", :open_eyes)
    for order in [Command.who, :notes, :blink] {
      expect reply_to(edit walked, "Ann", order) == reply_to(edit stepped, "Ann", order)
    }
  }
}

test "with a dreamer in every room, just those along a walk are told, once each" (
  seed: u64,
  depth: Depth,
) {
  var house = house_at(seed, depth)
  rooms = house.plan().rooms()
  fill_every_room(edit house)
  for to in rooms {
    way = house.plan().route(house.dreamer("Ann").room, to)
    messages = game.play(edit house, "Ann", :go_to(to))
    for room in rooms {
      expected: List<Text> = if way.size == 1 or not way.has(room) {
        []
      } else if room == to {
        ["Ann comes in from the {way[way.size - 2].name}."]
      } else if room == way[0] {
        ["Ann leaves for the {to.name}."]
      } else {
        ["Ann passes through on the way to the {to.name}."]
      }

      expect messages.filter(message => message.to.has(room.name)).map(message => message.text)
        == expected
    }
  }
}

test "dreamers who cross the house at once never meet halfway, or are found there" with scenarios {
  with_server(["ann", "bob", "cy"], () => {
    _ = type_in("bob", "go library")
    _ = type_in("cy", "w")
    _ = receive("ann")
    inputs = [("ann", "go library\n"), ("bob", "go hall\n"), ("cy", "who\nwho\nwho\n")]
    [ann, bob, cy] = simulate(
      only: [],
      () => tasks.map(inputs, ((name, lines)) => send_raw(name, lines)),
    ) else panic("three players have three replies")

    // Whoever goes first finds the other still at home, and then sees them leave.
    is_ann_first = ann.contains("With you: Bob.") and ann.ends_with("Bob leaves for the hall.\n")
    is_bob_first = bob.contains("With you: Ann.") and bob.ends_with("Ann leaves for the library.\n")
    expect is_ann_first != is_bob_first
    expect cy.count("Ann passes through on the way to the library.\n") == 1
    expect cy.count("Bob passes through on the way to the hall.\n") == 1
    expect cy.count("the study") == 3 and not cy.contains("greenhouse")
  })
}
