import random { Rng }
import ./tests/helpers/reading { columns_in, sights_in, split_at, things_in, wishes_in }
import ./tests/helpers/seed_one { to_door }
import ./tests/helpers/session { Session }

test "the notebook has only what open eyes saw, and starts blank once the last dreamer quits" {
  var session = Session.new(["Ann"])
  expect session.type_in("Ann", "close,w,n,e,notes")
    == "== The notebook ==\nhall: mirror, trapdoor, window"

  _ = session.type_in("Ann", "quit")
  welcome = session.join("Cy")
  things = things_in(welcome).map(thing => split_at(thing, " ").0)
  expect things.size == 3 and welcome.contains("Type notes")
  expect session.type_in("Cy", "notes") == "== The notebook ==\nhall: {things.join(", ")}"
}

test "the carving isn't noted until someone has seen the door shut" {
  var session = seed_one.with_posts_held()
  expect session.type_in("Cy", to_door).contains("The white door stands OPEN.")
  expect session.type_in("Ann", "notes").ends_with("study: piano, portrait, rose")
  _ = session.type_in("Bob", "close")
  expect session.type_in("Cy", "b").ends_with("door shut")
  _ = leave(edit session.house, "Cy")
  expect session.type_in("Bob", "notes")
    .ends_with("rose\nThe door wants: library armchair upright, library clock at nine.")
  expect session.heard_by("Ann") == ""
}

const no_such_sight = "The notebook has no such sight. Name a room, a thing and a state."

test "a lone dreamer's notebook has just the sights that she saw, and none of them together" {
  var session = Session.new(["Ann"])
  expect session.type_in("Ann", "notes") == "== The notebook ==\nhall: mirror, trapdoor, window"
  for sight in [
    "library armchair upright",
    "attic clock at six",
    "hall mirror cracked",
    "hall mirror",
  ] {
    expect session.type_in("Ann", "notes {sight}") == no_such_sight
  }

  expect session.type_in("Ann", "e,notes Gallery CLOCK at nine")
    == "Seen with gallery clock at nine:\n  nothing yet"
}

// A doll holds the gallery, while Ann has walked to the library and blinked there.
fn Session.explored() -> Session {
  var session = Session.new(["Ann"])
  _ = session.type_in("Ann", "e,drop,w,w,n,e,b,b,b,b,b")
  session
}

test "each glance is counted with what a doll is watching, and looking again counts nothing" {
  var session = Session.explored()
  for line in ["", "look", "open", "share"] {
    expect session.type_in("Ann", "{line},notes gallery clock at nine") == """
      Seen with gallery clock at nine:
        greenhouse birdcage: empty 1
        greenhouse trapdoor: bolted 1
        greenhouse wardrobe: locked 1
        hall mirror: clear 1
        hall trapdoor: rattling 1
        hall window: moonlit 1
        library armchair: shrouded 2, toppled 2, upright 2
        library candle: burning blue 3, guttering 1, snuffed 2
        library clock: at twelve 6
        study piano: toothless 1
        study portrait: turned away 1
        study rose: withered 1
      """
  }
}

const explored_notes = """
  == The notebook ==
  gallery: clock, piano, window
  greenhouse: birdcage, trapdoor, wardrobe
  hall: mirror, trapdoor, window
  library: armchair, candle, clock
  study: piano, portrait, rose
  The door wants: library armchair upright, library clock at nine.
  """

test "a latecomer reads what was seen before they came, and adds to it" {
  var session = Session.explored()
  _ = session.join("Bob")
  expect session.type_in("Bob", "notes") == explored_notes
  notes = session.type_in("Bob", "w,b,b,b,b,b,b,b,b,notes library armchair upright")
  expect notes.lines().size == 1 + 9
  for line in [
    "gallery clock: at nine 2",
    "hall mirror: fogged 1",
    "study piano: playing 6, silent 3",
  ] {
    expect notes.lines().has("  {line}")
  }

  expect session.heard_by("Ann") == "Bob falls asleep and joins the dream."
}

test "a room with several watchers is counted once" {
  var session = Session.new(["Ann", "Bob", "Cy"])
  mirror = sights_in(session.type_in("Ann", "drop,share"))[0]
  notes = session.type_in("Ann", "e,notes {mirror}")
  expect notes.lines().size == 1 + 3 and notes.lines()[1..].all(line => line.ends_with(" 1"))
}

const four_guesses = [
  "Guess 1 (Ann): gallery clock at nine means library clock at twelve (seen 6).",
  "Guess 2 (Bob): library armchair upright means study piano playing or silent (seen 9).",
  "Guess 3 (Bob): library armchair upright means gallery window sunlit (seen 2).",
  "Guess 4 (Ann): library armchair shrouded means gallery piano playing (seen 2).",
]

// Bob has joined Ann and blinked in the study, and both have read each guess as it was made.
fn Session.guessed() -> Session {
  var session = Session.explored()
  _ = session.join("Bob")
  _ = session.type_in("Bob", "w,b,b,b,b,b,b,b,b")
  for at, (name, other, words) in [
    ("Ann", "Bob", "gallery clock at nine means library clock at twelve"),
    ("Bob", "Ann", "library armchair upright means study piano silent or playing"),
    ("Bob", "Ann", "library armchair upright means gallery window sunlit"),
    ("Ann", "Bob", "library armchair shrouded means gallery piano playing"),
  ] {
    expect session.type_in(name, "guess {words}") == four_guesses[at]
    expect session.heard_by(other) == four_guesses[at]
  }

  session
}

test "a guess gets the first refusal that applies, which only the guesser hears" {
  var session = Session.guessed()
  for (words, refusal) in [
    ("library armchair upright means study piano playing or silent", "That's guess 2 already."),
    ("library armchair upright means gallery window sunlit or sunlit", "That's guess 3 already."),
    ("gallery clock at six means library clock at nine", no_such_sight),
    ("gallery clock at nine means library clock at twelve or at nine", no_such_sight),
    ("library armchair upright means library clock at nine", no_such_sight),
    ("this means that", no_such_sight),
    (
      "library armchair upright means library clock at twelve",
      "Laws tie things in different rooms.",
    ),
    ("gallery clock at nine means library armchair upright", "The notebook says otherwise."),
  ] {
    expect session.type_in("Ann", "guess {words}") == refusal
  }

  expect session.heard_by("Bob") == ""
  expect session.type_in("Bob", "notes") == "{explored_notes}\n{four_guesses.join("\n")}"
}

test "twenty guesses fill the notebook, and a forgotten one's number isn't used again" {
  var session = Session.guessed()
  sights = session.sights_seen_with("library clock at twelve")
    + session.sights_seen_with("gallery clock at nine")
  guesses = Set.of(sights)
    .keys()
    .filter(sight => not sight.starts_with("hall"))
    .map(sight => "guess hall window underwater means {sight}")
  for at, line in guesses[..16] {
    reply = session.type_in("Ann", line)
    expect reply.starts_with("Guess {5 + at} (Ann): ") and reply.ends_with("(seen 0).")
  }

  expect session.type_in("Ann", guesses[16]) == "The notebook is full. Forget a guess first."
  expect session.type_in("Ann", guesses[0]) == "That's guess 5 already."
  expect session.type_in("Bob", "close,forget 4") == "Bob strikes out guess 4."
  expect session.heard_by("Ann") == "Bob strikes out guess 4."
  for number in ["4", "0", "-1", "21", "18446744073709551617"] {
    expect session.type_in("Bob", "forget {number}") == "There's no such guess."
  }

  expect session.type_in("Ann", "close,{guesses[16]}").starts_with("Guess 21 (Ann): ")
}

fn Session.sights_seen_with(edit self, sight: Str) -> List<Text> {
  @type_in("Ann", "notes {sight}").lines()[1..].flat_map(line => {
    (thing, counts) = split_at(line.trim(), ": ")
    counts.split_text(", ").map(count => "{thing} {count.cut_last(' ').0}")
  })
}

// Bob and a doll hold the two posts, and Ann is one step from the door.
fn Session.nearly_out() -> Session {
  var session = Session.guessed()
  _ = session.type_in("Bob", "n,b,b")
  _ = session.type_in("Ann", "w,s,e,e,take,b,drop,w,w,n")
  expect not session.heard_by("Bob").contains("broken")
  session
}

// Lists the numbers of the guesses that these lines tell of.
fn guess_numbers(text: Str) -> List<Text> {
  text.lines().filter_map(line => split_at(try line.strip_prefix("Guess "), " ").0)
}

test "a guess is struck out by the first pair that contradicts it, and everyone is told" {
  var session = Session.nearly_out()
  broken = "Guess 3 is broken: library armchair upright was seen with gallery window underwater."
  reply = session.type_in("Ann", "e")
  expect reply.contains("stands OPEN") and reply == "{session.type_in("Ann", "look")}\n{broken}"
  expect session.heard_by("Bob") == "Ann leaves for the library.\n{broken}"
  expect guess_numbers(session.type_in("Ann", "notes")) == ["1", "2", "4"]

  // Walking into a room that was already watched counted nothing.
  notes = session.type_in("Ann", "notes greenhouse trapdoor painted on")
  expect notes.lines().has("  library armchair: upright 4")
  expect notes.lines().has("  gallery clock: at nine 3, at six 1")
}

test "an arrival can break several guesses, which are told in order after its usual messages" {
  var session = Session.new(["Ann"])
  hall = sights_in(session.type_in("Ann", "share"))
  _ = session.type_in("Ann", "e")
  for sight in hall.reversed() {
    _ = session.type_in("Ann", "guess gallery clock at nine means {sight}")
  }

  welcome = session.join("Bob")
  broken = session.heard_by("Ann").trim_prefix("Bob falls asleep and joins the dream.\n")
  expect welcome.ends_with("{session.type_in("Bob", "look")}\n{broken}")
  numbers = guess_numbers(broken)
  expect numbers.size >= 2 and numbers.is_sorted() and broken.count(" is broken: ") == numbers.size
}

test "standing guesses get their verdicts at the door, and the next notebook starts blank" {
  var session = Session.nearly_out()
  _ = session.type_in("Ann", "e")
  _ = leave(edit session.house, "Bob")
  expect session.type_in("Ann", "enter").contains("""
        just when the library armchair was upright or floating.
    Ann was right: gallery clock at nine means library clock at twelve.
    Bob was right: library armchair upright means study piano playing or silent.
    Ann was wrong: library armchair shrouded means gallery piano playing.

    ~~~ Dream 2 ~~~
    """)
  expect session.type_in("Ann", "notes") == "== The notebook ==\nhall: clock, portrait, teapot"
  expect session.type_in("Ann", "forget 1") == "There's no such guess."
}

// The rest of this file plays the game as a person would, knowing only what it's told.

fn Session.wander_to(edit self, room: Str, edit rng: Rng) {
  while not @type_in("Ann", "look").starts_with("== The {room} ==") {
    _ = @type_in("Ann", ["n", "e", "s", "w"][rng.below(4)])
  }
}

fn Session.blink_until(edit self, sight: Str) {
  for _ in 0..200 {
    if @type_in("Ann", "blink").contains(sight) { return }
  }

  panic("Ann never saw {sight}")
}

// Finds the white door. Returns its room, and the sights that it asks for.
fn Session.read_door(edit self, rooms: [Text], edit rng: Rng) -> (Text, List<Text>) {
  for room in rooms {
    @wander_to(room, edit rng)
    wishes = wishes_in(@type_in("Ann", "look"))
    if not wishes.is_empty() { return (room, wishes) }
  }

  panic("there's no door")
}

// A thing in some room, with the sights of it that have been noted.
data Clue { room: Text, sights: Set<Text> = Set() }

// Has a doll hold one of the door's wishes true, and notes what the other rooms can then show.
// Returns the things that are left with the fewest states.
fn Session.investigate(
  edit self,
  rooms: [Text],
  door_room: Str,
  wish: Str,
  edit rng: Rng,
) -> List<Clue> {
  var clues = Map<Text, Clue>()
  for _ in 0..50 {
    @wander_to(door_room, edit rng)
    @blink_until(wish)
    _ = @type_in("Ann", "drop")
    for room in rooms.filter(room => room != door_room) {
      @wander_to(room, edit rng)
      for sight in columns_in(@type_in("Ann", "blink")) + columns_in(@type_in("Ann", "blink")) {
        clues.get_or_insert("{room} {sight.cut(' ').0}", Clue { room }).sights.add(sight)
      }
    }

    @wander_to(door_room, edit rng)
    _ = @type_in("Ann", "take")
  }

  fewest = clues.values().map(clue => clue.sights.size).min()
  clues.values().filter(clue => clue.sights.size == fewest)
}

test "a lone dreamer can discover the laws of six dreams in a row" {
  set_time_limit(120s)
  var session = Session.new(["Ann"], seed: each(1, 2, 3)), rng = random.new(0)
  for depth in 1..=6 {
    map = session.type_in("Ann", "map")
    rooms: List<Text> = Room.all.filter(room => map.contains(room.name)).map(room => copy room.name)
    (door_room, wishes) = session.read_door(rooms, edit rng)
    clues = wishes.flat_map(wish => session.investigate(rooms, door_room, wish, edit rng))
    for clue in clues {
      session.wander_to(clue.room, edit rng)
      session.blink_until(clue.sights.keys()[0])
      expect session.type_in("Ann", "drop").starts_with("Ann leaves a doll")
    }

    session.wander_to(door_room, edit rng)
    expect session.type_in("Ann", "enter").contains("~~~ Dream {depth + 1} ~~~")
  }
}
