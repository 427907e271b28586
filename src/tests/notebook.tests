// The notebook and its guesses, in games on seed 1 whose counts follow from its draws.
// notebook_model.tests checks random games, and told_laws.tests the verdicts in other dreams.
import tasks
import server/scenarios
import /src/game
import ./helpers/clients { type_in, with_server }
import ./helpers/reading { sights_in, split_at, things_in }
import ./helpers/seed_one { to_door }
import ./helpers/session { Session }

const no_such_sight = "The notebook has no such sight. Name a room, a thing and a state."

test "a lone dreamer's notebook has just the sights that she saw, and none of them together" {
  var session = Session.new(["Ann"])
  expect session.type_in("Ann", "notes") == "== The notebook ==\nhall: mirror, trapdoor, window"
  for sight in [
    "library armchair upright",
    "attic clock at six",
    "hall mirror cracked",
    "hall mirror",
  ] {
    expect session.type_in("Ann", "notes {sight}") == no_such_sight
  }

  expect session.type_in("Ann", "e,notes Gallery CLOCK at nine")
    == "Seen with gallery clock at nine:\n  nothing yet"
}

test "the notebook has only what open eyes saw, and starts blank once the last dreamer quits" {
  var session = Session.new(["Ann"])
  expect session.type_in("Ann", "close,w,n,e,notes")
    == "== The notebook ==\nhall: mirror, trapdoor, window"

  _ = session.type_in("Ann", "quit")
  welcome = session.join("Cy")
  things = things_in(welcome).map(thing => split_at(thing, " ").0)
  expect things.size == 3 and welcome.contains("Type notes")
  expect session.type_in("Cy", "notes") == "== The notebook ==\nhall: {things.join(", ")}"
}

test "the carving isn't noted until someone has seen the door shut" {
  var session = seed_one.with_posts_held()
  expect session.type_in("Cy", to_door).contains("The white door stands OPEN.")
  expect session.type_in("Ann", "notes").ends_with("study: piano, portrait, rose")
  _ = session.type_in("Bob", "close")
  expect session.type_in("Cy", "b").ends_with("door shut")
  _ = game.wake_up(edit session.house, "Cy")
  expect session.type_in("Bob", "notes")
    .ends_with("rose\nThe door wants: library armchair upright, library clock at nine.")
  expect session.heard_by("Ann") == ""
}

test "a room with several watchers is counted once" {
  var session = Session.new(["Ann", "Bob", "Cy"])
  mirror = sights_in(session.type_in("Ann", "drop,share"))[0]
  notes = session.type_in("Ann", "e,notes {mirror}")
  expect notes.lines().size == 1 + 3 and notes.lines()[1..].all(line => line.ends_with(" 1"))
}

// A doll holds the gallery, while Ann has walked to the library and blinked there.
fn Session.explored() -> Session {
  var session = Session.new(["Ann"])
  _ = session.type_in("Ann", "e,drop,w,w,n,e,b,b,b,b,b")
  session
}

test "each glance is counted with what a doll is watching, and looking again counts nothing" {
  var session = Session.explored()
  for line in ["", "look", "open", "share"] {
    expect session.type_in("Ann", "{line},notes gallery clock at nine") == """
      Seen with gallery clock at nine:
        greenhouse birdcage: empty 1
        greenhouse trapdoor: bolted 1
        greenhouse wardrobe: locked 1
        hall mirror: clear 1
        hall trapdoor: rattling 1
        hall window: moonlit 1
        library armchair: shrouded 2, toppled 2, upright 2
        library candle: burning blue 3, guttering 1, snuffed 2
        library clock: at twelve 6
        study piano: toothless 1
        study portrait: turned away 1
        study rose: withered 1
      """
  }
}

const explored_notes = """
  == The notebook ==
  gallery: clock, piano, window
  greenhouse: birdcage, trapdoor, wardrobe
  hall: mirror, trapdoor, window
  library: armchair, candle, clock
  study: piano, portrait, rose
  The door wants: library armchair upright, library clock at nine.
  """

test "a latecomer reads what was seen before they came, and adds to it" {
  var session = Session.explored()
  _ = session.join("Bob")
  expect session.type_in("Bob", "notes") == explored_notes
  notes = session.type_in("Bob", "w,b,b,b,b,b,b,b,b,notes library armchair upright")
  expect notes.lines().size == 1 + 9
  for line in [
    "gallery clock: at nine 2",
    "hall mirror: fogged 1",
    "study piano: playing 6, silent 3",
  ] {
    expect notes.lines().has("  {line}")
  }

  expect session.heard_by("Ann") == "Bob falls asleep and joins the dream."
}

const four_guesses = [
  "Guess 1 (Ann): gallery clock at nine means library clock at twelve (seen 6).",
  "Guess 2 (Bob): library armchair upright means study piano playing or silent (seen 9).",
  "Guess 3 (Bob): library armchair upright means gallery window sunlit (seen 2).",
  "Guess 4 (Ann): library armchair shrouded means gallery piano playing (seen 2).",
]

// Bob has joined Ann and blinked in the study, and both have read each guess as it was made.
fn Session.guessed() -> Session {
  var session = Session.explored()
  _ = session.join("Bob")
  _ = session.type_in("Bob", "w,b,b,b,b,b,b,b,b")
  for at, (name, other, words) in [
    ("Ann", "Bob", "gallery clock at nine means library clock at twelve"),
    ("Bob", "Ann", "library armchair upright means study piano silent or playing"),
    ("Bob", "Ann", "library armchair upright means gallery window sunlit"),
    ("Ann", "Bob", "library armchair shrouded means gallery piano playing"),
  ] {
    expect session.type_in(name, "guess {words}") == four_guesses[at]
    expect session.heard_by(other) == four_guesses[at]
  }

  session
}

test "a guess gets the first refusal that applies, which only the guesser hears" {
  var session = Session.guessed()
  for (words, refusal) in [
    ("library armchair upright means study piano playing or silent", "That's guess 2 already."),
    ("library armchair upright means gallery window sunlit or sunlit", "That's guess 3 already."),
    ("gallery clock at six means library clock at nine", no_such_sight),
    ("gallery clock at nine means library clock at twelve or at nine", no_such_sight),
    ("library armchair upright means library clock at nine", no_such_sight),
    ("this means that", no_such_sight),
    (
      "library armchair upright means library clock at twelve",
      "Laws tie things in different rooms.",
    ),
    ("gallery clock at nine means library armchair upright", "The notebook says otherwise."),
  ] {
    expect session.type_in("Ann", "guess {words}") == refusal
  }

  expect session.heard_by("Bob") == ""
  expect session.type_in("Bob", "notes") == "{explored_notes}\n{four_guesses.join("\n")}"
}

fn Session.sights_seen_with(edit self, sight: Str) -> List<Text> {
  @type_in("Ann", "notes {sight}").lines()[1..].flat_map(line => {
    (thing, counts) = split_at(line.trim(), ": ")
    counts.split_text(", ").map(count => "{thing} {count.cut_last(' ').0}")
  })
}

test "twenty guesses fill the notebook, and a forgotten one's number isn't used again" {
  var session = Session.guessed()
  sights = session.sights_seen_with("library clock at twelve")
    + session.sights_seen_with("gallery clock at nine")
  guesses = Set.of(sights)
    .keys()
    .filter(sight => not sight.starts_with("hall"))
    .map(sight => "guess hall window underwater means {sight}")
  for at, line in guesses[..16] {
    reply = session.type_in("Ann", line)
    expect reply.starts_with("Guess {5 + at} (Ann): ") and reply.ends_with("(seen 0).")
  }

  expect session.type_in("Ann", guesses[16]) == "The notebook is full. Forget a guess first."
  expect session.type_in("Ann", guesses[0]) == "That's guess 5 already."
  expect session.type_in("Bob", "close,forget 4") == "Bob strikes out guess 4."
  expect session.heard_by("Ann") == "Bob strikes out guess 4."
  for number in ["4", "0", "-1", "21", "18446744073709551617"] {
    expect session.type_in("Bob", "forget {number}") == "There's no such guess."
  }

  expect session.type_in("Ann", "close,{guesses[16]}").starts_with("Guess 21 (Ann): ")
}

// Bob and a doll hold the two posts, and Ann is one step from the door.
fn Session.nearly_out() -> Session {
  var session = Session.guessed()
  _ = session.type_in("Bob", "n,b,b")
  _ = session.type_in("Ann", "w,s,e,e,take,b,drop,w,w,n")
  expect not session.heard_by("Bob").contains("broken")
  session
}

// Lists the numbers of the guesses that these lines tell of.
fn guess_numbers(text: Str) -> List<Text> {
  text.lines().filter_map(line => split_at(try line.strip_prefix("Guess "), " ").0)
}

test "a guess is struck out by the first pair that contradicts it, and everyone is told" {
  var session = Session.nearly_out()
  broken = "Guess 3 is broken: library armchair upright was seen with gallery window underwater."
  reply = session.type_in("Ann", "e")
  expect reply.contains("stands OPEN") and reply == "{session.type_in("Ann", "look")}\n{broken}"
  expect session.heard_by("Bob") == "Ann leaves for the library.\n{broken}"
  expect guess_numbers(session.type_in("Ann", "notes")) == ["1", "2", "4"]

  // Walking into a room that was already watched counted nothing.
  notes = session.type_in("Ann", "notes greenhouse trapdoor painted on")
  expect notes.lines().has("  library armchair: upright 4")
  expect notes.lines().has("  gallery clock: at nine 3, at six 1")
}

test "an arrival can break several guesses, which are told in order after its usual messages" {
  var session = Session.new(["Ann"])
  hall = sights_in(session.type_in("Ann", "share"))
  _ = session.type_in("Ann", "e")
  for sight in hall.reversed() {
    _ = session.type_in("Ann", "guess gallery clock at nine means {sight}")
  }

  welcome = session.join("Bob")
  broken = session.heard_by("Ann").trim_prefix("Bob falls asleep and joins the dream.\n")
  expect welcome.ends_with("{session.type_in("Bob", "look")}\n{broken}")
  numbers = guess_numbers(broken)
  expect numbers.size >= 2 and numbers.is_sorted() and broken.count(" is broken: ") == numbers.size
}

test "standing guesses get their verdicts at the door, and the next notebook starts blank" {
  var session = Session.nearly_out()
  _ = session.type_in("Ann", "e")
  _ = game.wake_up(edit session.house, "Bob")
  expect session.type_in("Ann", "enter").contains("""
        just when the library armchair was upright or floating.
    Ann was right: gallery clock at nine means library clock at twelve.
    Bob was right: library armchair upright means study piano playing or silent.
    Ann was wrong: library armchair shrouded means gallery piano playing.

    ~~~ Dream 2 ~~~
    """)
  expect session.type_in("Ann", "notes") == "== The notebook ==\nhall: clock, portrait, teapot"
  expect session.type_in("Ann", "forget 1") == "There's no such guess."
}

test "of the dreamers who make one guess at once, or forget it, just one does" with scenarios {
  names = ["ann", "bob", "cy"]
  with_server(names, () => {
    _ = type_in("ann", "e")
    guess = "guess gallery clock at nine means hall window underwater"
    made = simulate(only: [], () => tasks.map(names, name => type_in(name, guess)))
    expect made.all(reply => reply.count("Guess ") == 1)
    expect made.count(reply => reply.ends_with("That's guess 1 already.\n")) == 2

    struck = simulate(only: [], () => tasks.map(names, name => type_in(name, "forget 1")))
    expect struck.all(reply => reply.count("strikes out guess 1.") == 1)
    expect struck.count(reply => reply.ends_with("There's no such guess.\n")) == 2
  })
}
