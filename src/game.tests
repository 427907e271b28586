import ./command

// A house with what each of its players has been told.
type Session { house: House, unread: Map<Text, List<Text>> = Map() }

// Starts the dream of seed 1 with these players, who have read their welcome.
fn Session.new(names: [Str]) -> Session {
  var house = House.new(1)
  for name in names { _ = join(edit house, name) }
  Session { house }
}

// Types each of these comma-separated lines, and returns what the last one tells the player.
fn Session.enter(edit self, name: Str, lines: Str) -> Text {
  for line in lines.split(',') {
    _ = @heard_by(name)
    for message in play(edit @house, name, command.parse(line)) {
      for receiver in message.to { @unread.get_or_insert(receiver, []).push(message.text) }
    }
  }

  @heard_by(name)
}

fn Session.heard_by(edit self, name: Str) -> Text { (@unread.swap_remove(name) else []).join("\n") }

test "the map shows the rooms, the archways and where you are" {
  var session = Session.new(["Ann"])
  expect session.enter("Ann", "map") == """
    [ greenhouse  ]---[   library   ]---[   kitchen   ]
           |
    [    study    ]---[   @hall*    ]---[   gallery   ]
    @ you   * watched
    """
}

test "dreamers walk through archways, and those in both rooms are told" {
  var session = Session.new(["Ann", "Bob", "Cy"])
  expect session.enter("Ann", each("north", "go kitchen", "go hall"))
    == "No archway leads there from here."
  expect session.enter("Ann", "w").ends_with("north to the greenhouse and east to the hall.")
  expect session.enter("Bob", "go study").contains("With you: Ann.")
  expect session.heard_by("Ann") == "Bob comes in from the hall."
  expect session.heard_by("Cy") == "Ann leaves for the study.\nBob leaves for the study."
  expect session.enter("Cy", "who").starts_with("Ann is watching the study")
}

// Returns the different things that the player sees in many blinks.
fn Session.blinks(edit self, name: Str) -> Set<Text> {
  var seen = Set<Text>()
  for _ in 0..100 { seen.add(@enter(name, "blink")) }
  seen
}

test "a room holds still until its other watcher lets go" {
  var session = Session.new(["Ann", "Bob"])
  [held] = session.blinks("Ann").keys() else panic("a watched room changed")
  expect held.ends_with("(Other eyes are holding this room still.)")
  expect session.enter("Bob", "share") == "Bob sees in the hall: {held.lines()[0]}"

  _ = session.enter("Bob", each("close", "close,w,e"))
  expect session.blinks("Ann").size > 10
}

test "looking, or opening eyes that are open, changes nothing" {
  var session = Session.new(["Ann"])
  expect session.enter("Ann", "look") == session.enter("Ann", "open,n,look,open")
}

test "closed eyes see nothing" {
  var session = Session.new(["Ann"])
  expect session.enter("Ann", "close,share") == "Your eyes are closed. Type open to open them."
  expect session.enter("Ann", "e") == """
    == The gallery ==
    Your eyes are closed.
    You can go west to the hall.
    """
  expect session.enter("Ann", "who") == "Ann has their eyes closed in the gallery."
}
