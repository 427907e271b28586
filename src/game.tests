import random { Rng }
import ./command
import ./tests/helpers/reading { columns_in, sights_in, split_at, things_in, wishes_in }

// A house with what each of its players has been told.
type Session { house: House, unread: Map<Text, List<Text>> = Map() }

// Starts a seed's first dream with these players, who have read their welcome.
fn Session.new(names: [Str], seed: u64 = 1) -> Session {
  var house = House.new(seed)
  for name in names { _ = join(edit house, name) }
  Session { house }
}

// Types each of these comma-separated lines, and returns what the last one tells the player.
fn Session.enter(edit self, name: Str, lines: Str) -> Text {
  for line in lines.split(',') {
    _ = @heard_by(name)
    messages = play(edit @house, name, command.parse(line))
    @deliver(messages)
  }

  @heard_by(name)
}

fn Session.deliver(edit self, messages: [Message]) {
  for message in messages {
    for receiver in message.to { @unread.get_or_insert(receiver, []).push(message.text) }
  }
}

// Returns what the newcomer is told.
fn Session.admit(edit self, name: Str) -> Text {
  messages = join(edit @house, name) else panic("{name} is here already")
  @deliver(messages)
  @heard_by(name)
}

fn Session.heard_by(edit self, name: Str) -> Text { (@unread.swap_remove(name) else []).join("\n") }

test "the map shows the rooms, the archways and where you are" {
  var session = Session.new(["Ann"])
  expect session.enter("Ann", "map") == """
    [ greenhouse  ]---[   library   ]---[   kitchen   ]
           |
    [    study    ]---[   @hall*    ]---[   gallery   ]
    @ you   * watched
    """
}

test "dreamers walk through archways, and those in both rooms are told" {
  var session = Session.new(["Ann", "Bob", "Cy"])
  expect session.enter("Ann", "north") == "No archway leads there from here."
  expect session.enter("Ann", "w").ends_with("north to the greenhouse and east to the hall.")
  expect session.enter("Bob", "go study").contains("With you: Ann.")
  expect session.heard_by("Ann") == "Bob comes in from the hall."
  expect session.heard_by("Cy") == "Ann leaves for the study.\nBob leaves for the study."
  expect session.enter("Cy", "who").starts_with("Ann is watching the study")
}

// Returns all that's unread, as in "Bob: Ann leaves for the study.", in order of who was told.
fn Session.news(edit self) -> List<Text> {
  @unread.keys().sorted().map(name => "{name}: {@heard_by(name)}")
}

// Ann and Ed are in the hall, Bob is in the study, Cy in the greenhouse and Di in the library.
fn Session.spread_out() -> Session {
  var session = Session.new(["Ann", "Bob", "Cy", "Di", "Ed"])
  _ = session.enter("Bob", "w")
  _ = session.enter("Cy", "w,n")
  _ = session.enter("Di", "w,n,e")
  _ = session.news()
  session
}

const library_view = """
  == The library ==
  All the books have your name on the spine.
    The armchair is toppled.
    The candle is lit.
    The clock is at nine.
    The white door is shut. Words are carved above it:
      I open when the armchair is upright
      and the clock is at nine,
      but never while I have a choice.
  """

const library_archways = "You can go east to the kitchen and west to the greenhouse."

test "a long walk shows only where it ends, and the others along the way each read one line" {
  var session = Session.spread_out()
  expect session.enter("Ann", each("go library", "go to library", "go to the library", "LIBRARY"))
    == "{library_view}\nWith you: Di.\n{library_archways}"
  expect session.news() == [
    "Bob: Ann passes through on the way to the library.",
    "Cy: Ann passes through on the way to the library.",
    "Di: Ann comes in from the greenhouse.",
    "Ed: Ann leaves for the library.",
  ]
}

test "closed eyes along the way are told of a walk too, and those elsewhere aren't" {
  var session = Session.spread_out()
  _ = session.enter("Ann", "go library")
  _ = session.enter("Cy", "close")
  _ = session.news()
  expect session.enter("Di", "close,Go To The STUDY") == """
    == The study ==
    Your eyes are closed.
    With you: Bob.
    You can go north to the greenhouse and east to the hall.
    """
  expect session.news() == [
    "Ann: Di leaves for the study.",
    "Bob: Di comes in from the greenhouse.",
    "Cy: Di passes through on the way to the study.",
  ]

  // None of these goes anywhere, or is told to anyone else.
  for (line, reply) in [
    ("go library", "You're there already."),
    ("library", "You're there already."),
    ("go attic", "This dream has no such room."),
    ("go to attic", "This dream has no such room."),
    ("go home", "The dream doesn't understand. Try help."),
    ("go to", "The dream doesn't understand. Try help."),
    ("go to the", "The dream doesn't understand. Try help."),
    ("n", "No archway leads there from here."),
  ] {
    expect session.enter("Ann", line) == reply
  }

  expect session.news().is_empty()
  expect session.enter("Ann", "look") == "{library_view}\n{library_archways}"
}

test "naming your own room, or one that this dream lacks, changes nothing and tells nobody" {
  var session = Session.spread_out(), untouched = Session.spread_out()
  expect session.enter("Ann", each("go hall", "hall")) == "You're there already."
  expect session.enter("Ann", each("go attic", "attic")) == "This dream has no such room."
  expect session.news().is_empty()
  for line in ["who", "look", "notes", "e"] {
    expect session.enter("Ann", line) == untouched.enter("Ann", line)
  }
}

test "a dreamer who sets out with closed eyes arrives with them closed" {
  var session = Session.new(["Ann"])
  expect session.enter("Ann", "close,library")
    == "== The library ==\nYour eyes are closed.\n{library_archways}"
  expect session.enter("Ann", "open")
    .contains("The armchair is toppled.\n  The candle is guttering.\n  The clock is at twelve.")
}

test "a step by name shows what it always did, and a long walk can find the door open" {
  var session = Session.new(["Ann"])
  expect session.enter("Ann", "go gallery")
    .contains("The clock is at nine.\n  The piano is playing.\n  The window is sunlit.")
  expect session.enter("Ann", "b,b,drop,close,go to greenhouse,open,b,b,drop,s,go library")
    .contains("""
        The armchair is upright.
        The candle is snuffed.
        The clock is at nine.
        The white door stands OPEN.
      """)
}

test "of two equally short ways, a walk takes the first of north, east, south and west" {
  var session = Session.new(["Ann", "Bob", "Cy"], seed: 5)
  _ = session.enter("Cy", "s,e")
  _ = session.enter("Ann", "close,s")
  _ = session.news()
  _ = session.enter("Ann", "go gallery")
  expect session.news() == ["Bob: Ann passes through on the way to the gallery."]
  _ = session.enter("Ann", "go ballroom")
  expect session.news() == ["Cy: Ann passes through on the way to the ballroom."]
}

// Returns the different things that the player sees in many blinks.
fn Session.blinks(edit self, name: Str) -> Set<Text> {
  var seen = Set<Text>()
  for _ in 0..100 { seen.add(@enter(name, "blink")) }
  seen
}

test "a room holds still until its other watcher lets go" {
  var session = Session.new(["Ann", "Bob"])
  [held] = session.blinks("Ann").keys() else panic("a watched room changed")
  expect held.ends_with("(Other eyes are holding this room still.)")
  expect session.enter("Bob", "share") == "Bob sees in the hall: {held.lines()[0]}"

  _ = session.enter("Bob", each("close", "close,w,e"))
  expect session.blinks("Ann").size > 10
}

// Types these lines many times, and counts how often Ann ends up with each view.
fn Session.tally(edit self, lines: Str, times: Int) -> Map<Text, Int> {
  var counts = Map<Text, Int>()
  for _ in 0..times { counts.increment(@enter("Ann", "{lines},share")) }
  counts
}

test "however a dreamer comes to see a room again, each of its views is about as likely" {
  var session = Session.new(["Ann"])
  counts = session.tally(each("blink", "close,open", "w,e", "close,w,e,open"), 3200)

  // The hall's three things aren't tied to each other.
  expect counts.size == 4 * 4 * 4 and counts.all((_, count) => 25 <= count <= 75)
}

test "the door's room shows every view but those that the door wants" {
  var session = Session.new(["Ann"])
  _ = session.enter("Ann", "w,n,e")
  views = session.tally("blink", 1500).keys()
  expect views.size == (4 * 4 - 1) * 4
  expect not views.any(view => view.contains("armchair upright") and view.contains("clock at nine"))
}

test "looking, or opening eyes that are open, changes nothing" {
  var session = Session.new(["Ann"])
  expect session.enter("Ann", "look") == session.enter("Ann", "open,n,look,open")
}

test "closed eyes see nothing" {
  var session = Session.new(["Ann"])
  expect session.enter("Ann", "close,share") == "Your eyes are closed. Type open to open them."
  expect session.enter("Ann", "e") == """
    == The gallery ==
    Your eyes are closed.
    You can go west to the hall.
    """
  expect session.enter("Ann", "who") == """
    Ann has their eyes closed in the gallery.
    The way out takes 3 pairs of eyes. You have 2 dolls to drop.
    """
}

fn Session.blink_until(edit self, name: Str, sight: Str) {
  for _ in 0..200 {
    if @enter(name, "blink").contains(sight) { return }
  }

  panic("{name} never saw {sight}")
}

// Ann and Bob hold the two posts of the first dream, and Cy is in the study.
fn Session.posted() -> Session {
  var session = Session.new(["Ann", "Bob", "Cy"])
  _ = session.enter("Ann", "e")
  session.blink_until("Ann", "clock at six")
  _ = session.enter("Bob", "w,n")
  session.blink_until("Bob", "trapdoor painted on")
  _ = session.enter("Cy", "w")
  session
}

test "two friends force the door, and a third takes everyone through" {
  var session = Session.posted()
  expect session.enter("Cy", "enter") == "The white door isn't in this room."
  expect session.enter("Cy", "n,e").contains("The white door stands OPEN.")
  expect session.enter("Cy", "close,enter") == "Your eyes are closed. Type open to open them."
  expect session.enter("Cy", "open,enter").starts_with("""
    Cy steps through the white door, and the house folds up behind you all.
    As it goes, you understand it:
      The gallery clock ran three hours behind the library clock.
      The kitchen clock was at twelve or at three
        just when the library clock was at nine or at three.
      The greenhouse trapdoor followed the library armchair:
        painted on when upright
        bolted when toppled
        rattling when shrouded
        lifted when floating
      The study piano was playing or silent
        just when the library armchair was upright or floating.

    ~~~ Dream 2 ~~~
    The way out takes 4 pairs of eyes. You have 1 doll to drop.

    == The hall ==
    """)
  expect session.heard_by(each("Ann", "Bob")).contains("1 doll to drop.\n\n== The hall ==")
}

test "the door is shut if one friend looks away first" {
  var session = Session.posted()
  _ = session.enter(each("Ann", "Bob"), "close")
  expect session.enter("Cy", "n,e").contains("""
      The white door is shut. Words are carved above it:
        I open when the armchair is upright
        and the clock is at nine,
        but never while I have a choice.
    """)
  expect session.blinks("Cy").all(seen => seen.ends_with("door shut"))
  expect session.enter("Cy", "enter") == "The white door is shut, and has no handle."
}

test "an open door stays open for as long as it's watched" {
  var session = Session.posted()
  _ = session.enter("Cy", "n,e")
  _ = session.enter("Ann", "w,e,w")
  _ = session.enter("Bob", "s,n,s")
  expect session.enter("Cy", "share").ends_with("door OPEN")
  expect session.enter("Cy", "blink").ends_with("door shut")
}

test "the house starts over once its last dreamer quits" {
  var session = Session.posted()
  _ = session.enter("Cy", "n,e,enter")
  _ = leave(edit session.house, "Ann")
  expect session.enter("Bob", "quit") == "You wake up."
  expect session.house.depth == 2 and session.heard_by("Cy") == "Bob wakes up and is gone."
  expect session.enter("Cy", "quit") == "You wake up."
  expect session.house.depth == 1
}

test "help says what ends a dream, and how long a line can be" {
  var session = Session.new(["Ann"])
  help = session.enter("Ann", "help")
  expect help.contains("the last of you to quit ends the dream")
  expect help.contains("goes without typing quit, the dream is kept")
  expect help.contains("A line can be up to 512 bytes long")
}

test "a lone dreamer gets out with dolls, which stay behind" {
  var session = Session.new(["Ann"])
  _ = session.enter("Ann", "e")
  session.blink_until("Ann", "clock at six")
  expect session.enter("Ann", "drop") == "Ann leaves a doll to watch the gallery."
  expect session.enter("Ann", "drop") == "A doll is already watching this room."
  expect session.blinks("Ann").size == 1

  _ = session.enter("Ann", "w,w,n")
  session.blink_until("Ann", "trapdoor painted on")
  expect session.enter("Ann", "close,drop").starts_with("Your eyes are closed.")
  _ = session.enter("Ann", "open")
  session.blink_until("Ann", "trapdoor painted on")
  expect session.enter("Ann", "drop,e,drop").starts_with("There's no doll to spare.")
  expect session.enter("Ann", "enter").contains("You have 3 dolls to drop.")
  expect session.house.dolls.is_empty()
}

test "anyone may take a doll back" {
  var session = Session.new(["Ann", "Bob"])
  _ = session.enter("Ann", "e,drop,w")
  expect session.enter("Bob", "take") == "There's no doll here."
  expect session.enter("Bob", "e,take") == "Bob takes the doll from the gallery."
  expect session.house.spare_dolls() == 2 and session.blinks("Bob").size > 10
}

test "a doll that's taken back can be dropped again, though a newcomer has arrived" {
  var session = Session.new(["Ann"])
  _ = session.enter("Ann", "e,drop,w,drop")
  _ = join(edit session.house, "Bob")
  expect session.enter("Ann", "take,who")
    .ends_with("The way out takes 3 pairs of eyes. You have 1 doll to drop.")
  expect session.enter("Ann", "w,drop") == "Ann leaves a doll to watch the study."
  expect session.enter("Ann", "n,drop")
    == "There's no doll to spare. Take one back, or ask a friend to watch."
}

test "the notebook has only what open eyes saw, and starts blank once the last dreamer quits" {
  var session = Session.new(["Ann"])
  expect session.enter("Ann", "close,w,n,e,notes")
    == "== The notebook ==\nhall: mirror, trapdoor, window"

  _ = session.enter("Ann", "quit")
  welcome = session.admit("Cy")
  things = things_in(welcome).map(thing => split_at(thing, " ").0)
  expect things.size == 3 and welcome.contains("Type notes")
  expect session.enter("Cy", "notes") == "== The notebook ==\nhall: {things.join(", ")}"
}

test "the carving isn't noted until someone has seen the door shut" {
  var session = Session.posted()
  expect session.enter("Cy", "n,e").contains("The white door stands OPEN.")
  expect session.enter("Ann", "notes").ends_with("study: piano, portrait, rose")
  _ = session.enter("Bob", "close")
  expect session.enter("Cy", "b").ends_with("door shut")
  _ = leave(edit session.house, "Cy")
  expect session.enter("Bob", "notes")
    .ends_with("rose\nThe door wants: library armchair upright, library clock at nine.")
  expect session.heard_by("Ann") == ""
}

const no_such_sight = "The notebook has no such sight. Name a room, a thing and a state."

test "a lone dreamer's notebook has just the sights that she saw, and none of them together" {
  var session = Session.new(["Ann"])
  expect session.enter("Ann", "notes") == "== The notebook ==\nhall: mirror, trapdoor, window"
  for sight in [
    "library armchair upright",
    "attic clock at six",
    "hall mirror cracked",
    "hall mirror",
  ] {
    expect session.enter("Ann", "notes {sight}") == no_such_sight
  }

  expect session.enter("Ann", "e,notes Gallery CLOCK at nine")
    == "Seen with gallery clock at nine:\n  nothing yet"
}

// A doll holds the gallery, while Ann has walked to the library and blinked there.
fn Session.explored() -> Session {
  var session = Session.new(["Ann"])
  _ = session.enter("Ann", "e,drop,w,w,n,e,b,b,b,b,b")
  session
}

test "each glance is counted with what a doll is watching, and looking again counts nothing" {
  var session = Session.explored()
  for line in ["", "look", "open", "share"] {
    expect session.enter("Ann", "{line},notes gallery clock at nine") == """
      Seen with gallery clock at nine:
        greenhouse birdcage: empty 1
        greenhouse trapdoor: bolted 1
        greenhouse wardrobe: locked 1
        hall mirror: clear 1
        hall trapdoor: rattling 1
        hall window: moonlit 1
        library armchair: shrouded 2, toppled 2, upright 2
        library candle: burning blue 3, guttering 1, snuffed 2
        library clock: at twelve 6
        study piano: toothless 1
        study portrait: turned away 1
        study rose: withered 1
      """
  }
}

const explored_notes = """
  == The notebook ==
  gallery: clock, piano, window
  greenhouse: birdcage, trapdoor, wardrobe
  hall: mirror, trapdoor, window
  library: armchair, candle, clock
  study: piano, portrait, rose
  The door wants: library armchair upright, library clock at nine.
  """

test "a latecomer reads what was seen before they came, and adds to it" {
  var session = Session.explored()
  _ = session.admit("Bob")
  expect session.enter("Bob", "notes") == explored_notes
  notes = session.enter("Bob", "w,b,b,b,b,b,b,b,b,notes library armchair upright")
  expect notes.lines().size == 1 + 9
  for line in [
    "gallery clock: at nine 2",
    "hall mirror: fogged 1",
    "study piano: playing 6, silent 3",
  ] {
    expect notes.lines().has("  {line}")
  }

  expect session.heard_by("Ann") == "Bob falls asleep and joins the dream."
}

test "a room with several watchers is counted once" {
  var session = Session.new(["Ann", "Bob", "Cy"])
  mirror = sights_in(session.enter("Ann", "drop,share"))[0]
  notes = session.enter("Ann", "e,notes {mirror}")
  expect notes.lines().size == 1 + 3 and notes.lines()[1..].all(line => line.ends_with(" 1"))
}

const four_guesses = [
  "Guess 1 (Ann): gallery clock at nine means library clock at twelve (seen 6).",
  "Guess 2 (Bob): library armchair upright means study piano playing or silent (seen 9).",
  "Guess 3 (Bob): library armchair upright means gallery window sunlit (seen 2).",
  "Guess 4 (Ann): library armchair shrouded means gallery piano playing (seen 2).",
]

// Bob has joined Ann and blinked in the study, and both have read each guess as it was made.
fn Session.guessed() -> Session {
  var session = Session.explored()
  _ = session.admit("Bob")
  _ = session.enter("Bob", "w,b,b,b,b,b,b,b,b")
  for at, (name, other, words) in [
    ("Ann", "Bob", "gallery clock at nine means library clock at twelve"),
    ("Bob", "Ann", "library armchair upright means study piano silent or playing"),
    ("Bob", "Ann", "library armchair upright means gallery window sunlit"),
    ("Ann", "Bob", "library armchair shrouded means gallery piano playing"),
  ] {
    expect session.enter(name, "guess {words}") == four_guesses[at]
    expect session.heard_by(other) == four_guesses[at]
  }

  session
}

test "a guess gets the first refusal that applies, which only the guesser hears" {
  var session = Session.guessed()
  for (words, refusal) in [
    ("library armchair upright means study piano playing or silent", "That's guess 2 already."),
    ("library armchair upright means gallery window sunlit or sunlit", "That's guess 3 already."),
    ("gallery clock at six means library clock at nine", no_such_sight),
    ("gallery clock at nine means library clock at twelve or at nine", no_such_sight),
    ("library armchair upright means library clock at nine", no_such_sight),
    ("this means that", no_such_sight),
    (
      "library armchair upright means library clock at twelve",
      "Laws tie things in different rooms.",
    ),
    ("gallery clock at nine means library armchair upright", "The notebook says otherwise."),
  ] {
    expect session.enter("Ann", "guess {words}") == refusal
  }

  expect session.heard_by("Bob") == ""
  expect session.enter("Bob", "notes") == "{explored_notes}\n{four_guesses.join("\n")}"
}

test "twenty guesses fill the notebook, and a forgotten one's number isn't used again" {
  var session = Session.guessed()
  sights = session.sights_seen_with("library clock at twelve")
    + session.sights_seen_with("gallery clock at nine")
  guesses = Set.of(sights)
    .keys()
    .filter(sight => not sight.starts_with("hall"))
    .map(sight => "guess hall window underwater means {sight}")
  for at, line in guesses[..16] {
    reply = session.enter("Ann", line)
    expect reply.starts_with("Guess {5 + at} (Ann): ") and reply.ends_with("(seen 0).")
  }

  expect session.enter("Ann", guesses[16]) == "The notebook is full. Forget a guess first."
  expect session.enter("Ann", guesses[0]) == "That's guess 5 already."
  expect session.enter("Bob", "close,forget 4") == "Bob strikes out guess 4."
  expect session.heard_by("Ann") == "Bob strikes out guess 4."
  for number in ["4", "0", "-1", "21", "18446744073709551617"] {
    expect session.enter("Bob", "forget {number}") == "There's no such guess."
  }

  expect session.enter("Ann", "close,{guesses[16]}").starts_with("Guess 21 (Ann): ")
}

fn Session.sights_seen_with(edit self, sight: Str) -> List<Text> {
  @enter("Ann", "notes {sight}").lines()[1..].flat_map(line => {
    (thing, counts) = split_at(line.trim(), ": ")
    counts.split_text(", ").map(count => "{thing} {count.cut_last(' ').0}")
  })
}

// Bob and a doll hold the two posts, and Ann is one step from the door.
fn Session.nearly_out() -> Session {
  var session = Session.guessed()
  _ = session.enter("Bob", "n,b,b")
  _ = session.enter("Ann", "w,s,e,e,take,b,drop,w,w,n")
  expect not session.heard_by("Bob").contains("broken")
  session
}

// Lists the numbers of the guesses that these lines tell of.
fn guess_numbers(text: Str) -> List<Text> {
  text.lines().filter_map(line => split_at(try line.strip_prefix("Guess "), " ").0)
}

test "a guess is struck out by the first pair that contradicts it, and everyone is told" {
  var session = Session.nearly_out()
  broken = "Guess 3 is broken: library armchair upright was seen with gallery window underwater."
  reply = session.enter("Ann", "e")
  expect reply.contains("stands OPEN") and reply == "{session.enter("Ann", "look")}\n{broken}"
  expect session.heard_by("Bob") == "Ann leaves for the library.\n{broken}"
  expect guess_numbers(session.enter("Ann", "notes")) == ["1", "2", "4"]

  // Walking into a room that was already watched counted nothing.
  notes = session.enter("Ann", "notes greenhouse trapdoor painted on")
  expect notes.lines().has("  library armchair: upright 4")
  expect notes.lines().has("  gallery clock: at nine 3, at six 1")
}

test "an arrival can break several guesses, which are told in order after its usual messages" {
  var session = Session.new(["Ann"])
  hall = sights_in(session.enter("Ann", "share"))
  _ = session.enter("Ann", "e")
  for sight in hall.reversed() {
    _ = session.enter("Ann", "guess gallery clock at nine means {sight}")
  }

  welcome = session.admit("Bob")
  broken = session.heard_by("Ann").trim_prefix("Bob falls asleep and joins the dream.\n")
  expect welcome.ends_with("{session.enter("Bob", "look")}\n{broken}")
  numbers = guess_numbers(broken)
  expect numbers.size >= 2 and numbers.is_sorted() and broken.count(" is broken: ") == numbers.size
}

test "standing guesses get their verdicts at the door, and the next notebook starts blank" {
  var session = Session.nearly_out()
  _ = session.enter("Ann", "e")
  _ = leave(edit session.house, "Bob")
  expect session.enter("Ann", "enter").contains("""
        just when the library armchair was upright or floating.
    Ann was right: gallery clock at nine means library clock at twelve.
    Bob was right: library armchair upright means study piano playing or silent.
    Ann was wrong: library armchair shrouded means gallery piano playing.

    ~~~ Dream 2 ~~~
    """)
  expect session.enter("Ann", "notes") == "== The notebook ==\nhall: clock, portrait, teapot"
  expect session.enter("Ann", "forget 1") == "There's no such guess."
}

type Player = ann | bob | cy
type Move = n | e | s | w | look | blink | open | close | drop | take_doll | enter

test "nothing that one dreamer does changes what another sees" (moves: List<(Player, Move)>) {
  names: List<Text> = ["Ann", "Bob", "Cy"]
  var session = Session.posted()
  _ = session.enter("Cy", "n,e,close")
  for (player, move) in moves {
    actor = names[Int(player)]
    others = names.filter(name => name != actor)
    before = others.map(name => session.enter(name, "share"))
    reply = session.enter(actor, move.name.replace("_", " "))
    if not reply.contains("{actor} steps through") {
      expect others.map(name => session.enter(name, "share")) == before
    }
  }
}

// The rest of this file plays the game as a person would, knowing only what it's told.

fn Session.wander_to(edit self, room: Str, edit rng: Rng) {
  while not @enter("Ann", "look").starts_with("== The {room} ==") {
    _ = @enter("Ann", ["n", "e", "s", "w"][rng.below(4)])
  }
}

// Finds the white door. Returns its room, and the sights that it asks for.
fn Session.read_door(edit self, rooms: [Text], edit rng: Rng) -> (Text, List<Text>) {
  for room in rooms {
    @wander_to(room, edit rng)
    wishes = wishes_in(@enter("Ann", "look"))
    if not wishes.is_empty() { return (room, wishes) }
  }

  panic("there's no door")
}

// A thing in some room, with the sights of it that have been noted.
data Clue { room: Text, sights: Set<Text> = Set() }

// Has a doll hold one of the door's wishes true, and notes what the other rooms can then show.
// Returns the things that are left with the fewest states.
fn Session.investigate(
  edit self,
  rooms: [Text],
  door_room: Str,
  wish: Str,
  edit rng: Rng,
) -> List<Clue> {
  var clues = Map<Text, Clue>()
  for _ in 0..50 {
    @wander_to(door_room, edit rng)
    @blink_until("Ann", wish)
    _ = @enter("Ann", "drop")
    for room in rooms.filter(room => room != door_room) {
      @wander_to(room, edit rng)
      for sight in columns_in(@enter("Ann", "blink")) + columns_in(@enter("Ann", "blink")) {
        clues.get_or_insert("{room} {sight.cut(' ').0}", Clue { room }).sights.add(sight)
      }
    }

    @wander_to(door_room, edit rng)
    _ = @enter("Ann", "take")
  }

  fewest = clues.values().map(clue => clue.sights.size).min()
  clues.values().filter(clue => clue.sights.size == fewest)
}

test "a lone dreamer can discover the laws of six dreams in a row" {
  set_time_limit(120s)
  var session = Session { house: House.new(each(1, 2, 3)) }, rng = random.new(0)
  _ = join(edit session.house, "Ann")
  for depth in 1..=6 {
    map = session.enter("Ann", "map")
    rooms: List<Text> = Room.all.filter(room => map.contains(room.name)).map(room => copy room.name)
    (door_room, wishes) = session.read_door(rooms, edit rng)
    clues = wishes.flat_map(wish => session.investigate(rooms, door_room, wish, edit rng))
    for clue in clues {
      session.wander_to(clue.room, edit rng)
      session.blink_until("Ann", clue.sights.keys()[0])
      expect session.enter("Ann", "drop").starts_with("Ann leaves a doll")
    }

    session.wander_to(door_room, edit rng)
    expect session.enter("Ann", "enter").contains("~~~ Dream {depth + 1} ~~~")
  }
}
