// Compares all that players are told of the notebook with a plain one, which goes by words alone.
import random { Rng }
import /src/command
import /src/floor_plan { Room }
import /src/game { Message }
import /src/house { House }
import /src/things { Kind }
import ./helpers/reading { room_of, state_of, thing_of, things_in, wishes_in }

// Sights are as players type them, as in "hall clock at six".
data PlainGuess { number: Int, author: Text, given: Text, outcomes: List<Text> }

type PlainNotebook {
  views: Map<Room, List<Text>> = Map(),  // how each room looked when it was last seen
  seen: List<Text> = [],
  pairs: List<(Text, Text)> = [],  // an entry each way round, for each time that they were seen
  carving: List<Text> = [],
  guesses: List<PlainGuess> = [],
  last_number: Int = 0,
}

fn in_order(words: [Text]) -> List<Text> { Set.of(words).keys().sorted() }

fn PlainNotebook.partners(self, sight: Str) -> List<Text> {
  @pairs.filter(pair => pair.0 == sight).map(pair => pair.1)
}

fn PlainNotebook.exception(self, guess: PlainGuess) -> Text? {
  for other in @partners(guess.given) {
    if thing_of(other) == thing_of(guess.outcomes[0]) and not guess.outcomes.has(other) {
      return other
    }
  }

  none
}

// Returns what's said of the guesses that this breaks.
fn PlainNotebook.glance(edit self, room: Room, look: Str, held: [Room]) -> List<Text> {
  sights = things_in(look).map(thing => "{room.name} {thing}")
  @carving.append(wishes_in(look).map(wish => "{room.name} {wish}"))
  for other_room, others in @views {
    if not held.has(other_room) { continue }
    for sight in sights {
      for other in others { @pairs.append([(sight, other), (other, sight)]) }
    }
  }

  @seen.extend(sights)
  @views[room] = sights
  broken = @guesses.filter_map(
    guess => "Guess {guess.number} is broken: {guess.given} was seen with {try @exception(guess)}."
  )
  @guesses = @guesses.filter(guess => @exception(guess) is none)
  broken
}

fn PlainNotebook.tell(self, guess: PlainGuess) -> Text {
  states = guess.outcomes.map(sight => state_of(sight)).join(" or ")
  words = "{guess.given} means {thing_of(guess.outcomes[0])} {states}"
  times = @partners(guess.given).count(other => guess.outcomes.has(other))
  "Guess {guess.number} ({guess.author}): {words} (seen {times})."
}

fn PlainNotebook.notes(self) -> Text {
  var text = "== The notebook =="
  for room in in_order(@seen.map(sight => room_of(sight))) {
    kinds = @seen.filter_map(sight => copy try thing_of(sight).strip_prefix("{room} "))
    text.add("\n{room}: {in_order(kinds).join(", ")}")
  }

  if not @carving.is_empty() {
    text.add("\nThe door wants: {in_order(@carving).join(", ")}.")
  }

  for guess in @guesses { text.add("\n{@tell(guess)}") }
  text
}

const unseen = "The notebook has no such sight. Name a room, a thing and a state."

fn PlainNotebook.notes_on(self, sight: Text) -> Text {
  if not @seen.has(sight) { return unseen }
  partners = @partners(sight)
  lines = in_order(partners.map(other => thing_of(other))).map(thing => {
    counts = in_order(partners.filter(other => thing_of(other) == thing))
      .map(other => "{state_of(other)} {partners.count(same => same == other)}")
    "{thing}: {counts.join(", ")}"
  })

  "Seen with {sight}:\n  {if lines.is_empty() { "nothing yet" } else { lines.join("\n  ") }}"
}

fn PlainNotebook.guess(edit self, author: Str, given: Text, named: [Text]) -> Text {
  guess = PlainGuess { number: @last_number + 1, author, given, outcomes: in_order(named) }
  if not @seen.has(given) or named.any(sight => not @seen.has(sight)) { return unseen }
  if room_of(given) == room_of(named[0]) { return "Laws tie things in different rooms." }
  if @exception(guess) is not none { return "The notebook says otherwise." }
  for other in @guesses {
    if other.given == given and other.outcomes == guess.outcomes {
      return "That's guess {other.number} already."
    }
  }

  if @guesses.size == 20 { return "The notebook is full. Forget a guess first." }
  @last_number += 1
  @guesses.push(guess)
  @tell(guess)
}

// Chooses a sight that has been seen.
fn PlainNotebook.pick(self, edit rng: Rng) -> Text {
  rng.choice(@seen) else panic("a dream begins with a sight of the hall")
}

// The same thing in any of its states, which may not have been seen.
fn vary(sight: Str, edit rng: Rng) -> Text {
  kind = Kind.from_name(sight.words().list()[1]) else panic("no thing in {sight}")
  "{thing_of(sight)} {kind.states[rng.below(4)]}"
}

type Trial { house: House, plain: PlainNotebook = PlainNotebook {} }

fn Trial.enter(edit self, name: Str, line: Str) -> List<Message> {
  game.play(edit @house, name, command.parse(line))
}

// Only a guess that's made or struck out is told to everyone.
fn Trial.check(edit self, name: Str, line: Str, text: Str) {
  is_news = text.starts_with("Guess ") or text.contains(" strikes out ")
  to: List<Text> = if is_news { @house.dreamers.keys() } else { [name] }
  expect @enter(name, line) == [Message { to, text }]
}

// A player who isn't in the house joins it instead.
fn Trial.move(edit self, name: Str, line: Str) {
  before = @house.dreamers.get(name).map(dreamer => copy dreamer)
  held = @house.dolls
    + @house.dreamers.filter_map((other, dreamer) => if other != name and dreamer.has_eyes_open {
      dreamer.room
    } else {
      none
    })

  messages = game.join(edit @house, name) else @enter(name, line)
  now = @house.dreamer(name)
  var broken = List<Text>()
  if now.has_eyes_open and not held.has(now.room) and (before != now or line == "blink") {
    look = @enter(name, "look")[0].text
    broken = @plain.glance(now.room, look, held)
  }

  expect messages.count(message => message.text.contains("broken")) == broken.size
  expect messages.last_items(broken.size)
    == broken.map(text => Message { to: @house.dreamers.keys(), text })
}

fn Trial.use_notebook(edit self, name: Str, edit rng: Rng) {
  (given, outcome) = (@plain.pick(edit rng), @plain.pick(edit rng))
  other = vary(outcome, edit rng)
  reply = @plain.guess(name, given, [outcome, other])
  @check(name, "guess {given} means {outcome} or {state_of(other)}", reply)
  second_reply = @plain.guess(name, given, [other])
  @check(name, "guess {given} means {other}", second_reply)

  number = rng.below(@plain.last_number + 2)
  is_standing = @plain.guesses.any(guess => guess.number == number)
  @plain.guesses.retain(guess => guess.number != number)
  @check(
    name,
    "forget {number}",
    if is_standing { "{name} strikes out guess {number}." } else { "There's no such guess." },
  )

  @check(name, "notes", @plain.notes())
  @check(name, "notes {other}", @plain.notes_on(other))
}

test "all that's said of the notebook agrees with a plain one" (seed: u64) {
  set_time_limit(120s)
  var trial = Trial { house: House.new(seed) }, rng = random.new(seed)
  moves = ["n", "e", "s", "w", "blink", "blink", "open", "close", "drop", "take"]
  for _ in 0..80 {
    name = ["Ann", "Bob", "Cy"][rng.below(3)]
    trial.move(name, moves[rng.below(moves.size)])
    if rng.below(4) == 0 {
      trial.move(name, "go {Room.all[rng.below(Room.all.size)].name}")
    }

    trial.use_notebook(name, edit rng)
    if rng.below(8) == 0 { _ = game.wake_up(edit trial.house, name) }
    if trial.house.dreamers.has(name) and rng.below(16) == 0 {
      _ = trial.enter(name, "quit")
      if trial.house.dreamers.is_empty() { trial.plain = PlainNotebook {} }
    }
  }
}
