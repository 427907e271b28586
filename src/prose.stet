// Puts what a player may know into words. All that the server says to players is worded here, apart
// from the rooms' moods and the names of rooms, things and states.
import ./command { max_line_size, max_name_size }
import ./dream { Door, Dream, View }
import ./floor_plan { Direction, FloorPlan, Room, columns }
import ./house { Dreamer, House, Refusal }
import ./laws { Half, Law, Thread }
import ./notebook { Guess, Hunch, Notebook, Objection }
import ./things { Kind, Sight, State, Thing, advance, state_count }

// --- Naming things ---

// As in "hall clock".
fn title(thing: Thing) -> Text { "{thing.room.name} {thing.kind.name}" }

// As in "at six".
fn state_name(thing: Thing, state: State) -> Str { thing.kind.states[state] }

// As in "hall clock at six".
fn caption(sight: Sight) -> Text {
  "{title(sight.thing)} {state_name(sight.thing, sight.state)}"
}

// As in "clock is at six".
fn statement(sight: Sight) -> Text {
  "{sight.thing.kind.name} is {state_name(sight.thing, sight.state)}"
}

// As in "at six or at nine".
fn either(thing: Thing, half: Half) -> Text {
  "{state_name(thing, half.one)} or {state_name(thing, half.other)}"
}

// Joins words as in "a, b and c".
fn listed(words: [Text]) -> Text {
  last = words.last() else return ""
  if words.size == 1 { last } else { "{words[..words.size - 1].join(", ")} and {last}" }
}

expect listed(["a"]) == "a" and listed(["a", "b", "c"]) == "a, b and c"

// --- Arriving and leaving ---

pub const banner = "THE HOUSE NOBODY WATCHES"
pub const name_prompt = "What is your name, dreamer?"
pub const bad_name = "A name is 1 to {max_name_size} letters, from A to Z."

pub fn name_taken(name: Str) -> Text { "{name} is already dreaming." }

pub fn welcome(name: Str) -> Text {
  """
    You fall asleep, {name}.

    Whatever is watched here holds still. All the rest is different at every
    glance, though hidden laws tie things in one room to things in others.
    Somewhere there is a white door, which stays shut for as long as it can.
    Learn the laws, and watch the right rooms until it has no choice.
    Type notes for what you have all seen, and help for the commands.
    """
}

pub fn opening(house: House, name: Str) -> Text {
  "\n~~~ Dream {house.depth} ~~~\n{eyes(house)}\n\n{surroundings(house, name)}"
}

pub fn joins(name: Str) -> Text { "{name} falls asleep and joins the dream." }

pub fn is_gone(name: Str) -> Text { "{name} wakes up and is gone." }

// Each of these is the last thing that a connection is sent.
pub const goodbye = "You wake up."
pub const house_full = "The house is full. Try again later."
pub const name_too_long = "That line is too long. You wake up."
pub const silent_too_long = "You have been still for too long. You wake up."
pub const fell_behind = "The dream runs on too fast. You wake up."
pub const shutdown = "Morning comes, and everyone wakes up."

// --- Help and refusals ---

pub const help = """
  look          describe your room
  blink         let your room change, and look again (or just b)
  close, open   close your eyes to let your room go, or open them
  go ROOM       walk to any room by the shortest way (or just name the room)
  n, e, s, w    take one step north, east, south or west
  drop, take    leave a doll to watch your room, or pick it up
  enter         step through the white door, once it's open
  map           draw the house
  who           list the dreamers and the dolls
  say WORDS     talk to everyone
  share         tell everyone what you see
  notes         read the notebook that you all share, which writes itself
  notes SIGHT   list what was seen with a sight, as in notes hall clock at six
  guess SIGHT means SIGHT
                guess that whenever the first is so, the second is too
                (end with or STATE to allow the second thing one more state)
  forget N      strike out guess N
  quit          wake up (the last of you to quit ends the dream)

  To find a law, have a friend or a doll watch one room while you blink in
  another. Whatever won't change, or changes less than it could, is tied to
  something that they can see. Every thing has four states.
  Fifteen minutes of silence wakes you up, so press Enter if you're on watch.
  If the last of you goes without typing quit, the dream is kept for whoever
  comes next.
  A line can be up to {max_line_size} bytes long, and one character may take several.
  """

pub const not_understood = "The dream doesn't understand. Try help."
pub const line_dropped = "That line is too long. Try a shorter one."

pub table refusal(reason: Refusal) -> Str {
  :no_archway    => "No archway leads there from here."
  :no_such_room  => "This dream has no such room."
  :there_already => "You're there already."
  :eyes_closed   => "Your eyes are closed. Type open to open them."
  :no_door       => "The white door isn't in this room."
  :door_shut     => "The white door is shut, and has no handle."
  :no_doll_lent  => "There's no doll to spare. Ask a friend to watch."
  :no_spare_doll => "There's no doll to spare. Take one back, or ask a friend to watch."
  :doll_is_here  => "A doll is already watching this room."
  :no_doll_here  => "There's no doll here."
}

pub table objection(reason: Objection) -> Text {
  :no_such_sight          => "The notebook has no such sight. Name a room, a thing and a state."
  :one_room               => "Laws tie things in different rooms."
  :contradicted           => "The notebook says otherwise."
  :stands_already(number) => "That's guess {number} already."
  :full                   => "The notebook is full. Forget a guess first."
  :no_such_guess          => "There's no such guess."
}

// --- A room ---

pub fn surroundings(house: House, name: Str) -> Text {
  room = house.dreamer(name).room
  company = others_in(house.dreamers, room, name)
  describe_room(house.plan(), room, house.seen_by(name), house.dolls.has(room), company)
}

fn others_in(dreamers: Map<Text, Dreamer>, room: Room, name: Str) -> List<Text> {
  dreamers.keys().filter(other => other != name and dreamers.get(other)?.room == room)
}

fn describe_room(
  plan: FloorPlan,
  room: Room,
  seen: View?,
  has_doll: Bool,
  company: [Text],
) -> Text {
  var lines: List<Text> = ["== The {room.name} =="]
  if seen is some(view) {
    lines.push(room.mood)
    for sight in in_order(view.sights) { lines.push("  The {statement(sight)}.") }
    if view.door is some(door) { lines.push(describe_door(door)) }
  } else {
    lines.push("Your eyes are closed.")
  }

  if has_doll { lines.push("A porcelain doll sits here, watching.") }
  if not company.is_empty() { lines.push("With you: {listed(company)}.") }
  lines.push(archways(plan, room))
  lines.join("\n")
}

// The order in which things are stored would give away which of them are tied.
fn in_order(sights: [Sight]) -> List<Sight> { sights.sorted_by(sight => sight.thing.kind.name) }

fn describe_door(door: Door) -> Text {
  if door.is_open {
    return "  The white door stands OPEN. Type enter to step through."
  }

  wishes = in_order(door.inscription).map(sight => "the {statement(sight)}")
  [
    "  The white door is shut. Words are carved above it:",
    "    I open when {wishes.join("\n    and ")},",
    "    but never while I have a choice.",
  ].join("\n")
}

fn archways(plan: FloorPlan, room: Room) -> Text {
  ways = Direction.all.filter_map(
    direction => "{direction.name} to the {(try plan.beyond(room, direction)).name}"
  )
  "You can go {listed(ways)}."
}

// Puts a room on one line. Each thing keeps its column, so a run of blinks reads as a table.
fn glimpse(view: View) -> Text {
  var cells = in_order(view.sights).map(sight => {
    width = sight.thing.kind.states.map(state => state.size).max() else panic("a kind has states")
    "{sight.thing.kind.name} {state_name(sight.thing, sight.state).pad_end(width)}"
  })

  if view.door is some(door) {
    cells.push(if door.is_open { "door OPEN" } else { "door shut" })
  }

  cells.join(" | ").trim_end()
}

pub fn blink(view: View, is_held: Bool) -> Text {
  seen = glimpse(view)
  if is_held { "{seen}\n(Other eyes are holding this room still.)" } else { seen }
}

pub const eyes_close = "You close your eyes."

// --- What dreamers are seen to do ---

pub fn says(name: Str, words: Str) -> Text { "{name} says: {words}" }

pub fn shares(name: Str, room: Room, view: View) -> Text {
  "{name} sees in the {room.name}: {glimpse(view)}"
}

pub fn sets_out(name: Str, goal: Room) -> Text { "{name} leaves for the {goal.name}." }

pub fn passes_through(name: Str, goal: Room) -> Text {
  "{name} passes through on the way to the {goal.name}."
}

pub fn comes_in(name: Str, from: Room) -> Text { "{name} comes in from the {from.name}." }

pub fn drops_doll(name: Str, room: Room) -> Text {
  "{name} leaves a doll to watch the {room.name}."
}

pub fn takes_doll(name: Str, room: Room) -> Text { "{name} takes the doll from the {room.name}." }

// --- The whole house ---

pub fn roll_call(house: House) -> Text {
  dreamers = house.dreamers.map((name, dreamer) => {
    doing = if dreamer.has_eyes_open { "is watching" } else { "has their eyes closed in" }
    "{name} {doing} the {dreamer.room.name}."
  })

  dolls = house.dolls.map(room => "A doll is watching the {room.name}.")
  (dreamers + dolls + [eyes(house)]).join("\n")
}

fn eyes(house: House) -> Text {
  needed = "The way out takes {house.watchers_needed()} pairs of eyes."
  spare = house.spare_dolls()
  if spare == 0 {
    needed
  } else {
    "{needed} You have {spare.with_noun("doll", "dolls")} to drop."
  }
}

pub fn map(house: House, name: Str) -> Text {
  var lines = List<Text>()
  for row in house.plan().cells.chunks(columns) {
    var above = "", across = ""
    for column, cell in row {
      if column > 0 {
        above.add("   ")
        across.add(if cell.opens_west { "---" } else { "   " })
      }

      above.add(centered(if cell.opens_north { "|" } else { "" }) + "  ")
      across.add("[{centered(label(house, name, cell.room))}]")
    }

    if not above.is_blank() { lines.push(" {above.trim_end()}") }
    lines.push(across)
  }

  lines.push("@ you   * watched")
  lines.join("\n")
}

fn label(house: House, name: Str, room: Room) -> Text {
  you = if house.dreamer(name).room == room { "@" } else { "" }
  watched = if house.watched_rooms().has(room) { "*" } else { "" }
  "{you}{room.name}{watched}"
}

fn centered(text: Str) -> Text {
  width = 13
  text.pad_start((width + text.size) / 2).pad_end(width)
}

// --- The notebook ---

// All that any dream could show, in the alphabetical order in which the notebook is read.
const all_sights: List<Sight> = Room.all
  .flat_map(room => Kind.all.flat_map(kind => Thing { room, kind }.sights()))
  .sorted_by(sight => caption(sight))

// This and `notes_on` ask the notebook their questions, and leave any loop to a helper that's given
// only the answers. `notes_keep_secrets` can't be proved of a loop that can see the whole notebook.
pub fn notes(notebook: Notebook) -> Text {
  var lines: List<Text> = ["== The notebook =="]
  lines.append(things_by_room(all_sights.filter(sight => notebook.has_seen(sight))))
  lines.append(door_wishes(all_sights.filter(sight => notebook.door_wants(sight))))
  lines.append(notebook.guesses.map(guess => standing(notebook, guess)))
  lines.join("\n")
}

fn things_by_room(seen: [Sight]) -> List<Text> {
  var lines = List<Text>()
  for in_room in seen.chunks_by(sight => sight.thing.room) {
    var kinds = in_room.map(sight => sight.thing.kind.name)
    kinds.dedup()
    lines.push("{in_room[0].thing.room.name}: {kinds.join(", ")}")
  }

  lines
}

fn door_wishes(wishes: [Sight]) -> List<Text> {
  if wishes.is_empty() { return [] }
  ["The door wants: {wishes.map(wish => caption(wish)).join(", ")}."]
}

// A sight, and how often it has been seen with the one that was asked about.
data Partner { sight: Sight, times: Int }

pub fn notes_on(notebook: Notebook, asked: Sight) -> Text {
  partners =
    all_sights.map(sight => Partner { sight, times: notebook.times_together(asked, sight) })
  "Seen with {caption(asked)}:\n{counts_by_thing(partners)}"
}

fn counts_by_thing(partners: [Partner]) -> Text {
  seen = partners.filter(partner => partner.times > 0)
  if seen.is_empty() { return "  nothing yet" }
  var lines = List<Text>()
  for of_thing in seen.chunks_by(partner => partner.sight.thing) {
    thing = of_thing[0].sight.thing
    counts = of_thing.map(partner => "{state_name(thing, partner.sight.state)} {partner.times}")
    lines.push("  {title(thing)}: {counts.join(", ")}")
  }

  lines.join("\n")
}

fn describe_hunch(hunch: Hunch) -> Text {
  states = hunch.outcomes().map(outcome => state_name(outcome.thing, outcome.state)).sorted()
  "{caption(hunch.given)} means {title(hunch.thing)} {states.join(" or ")}"
}

pub fn standing(notebook: Notebook, guess: Guess) -> Text {
  times = notebook.times_borne_out(guess.hunch)
  "Guess {guess.number} ({guess.author}): {describe_hunch(guess.hunch)} (seen {times})."
}

pub fn forgets(name: Str, number: Int) -> Text { "{name} strikes out guess {number}." }

pub fn broken(guess: Guess, exception: Sight) -> Text {
  "Guess {guess.number} is broken: {caption(guess.hunch.given)} was seen with {caption(exception)}."
}

// --- The end of a dream ---

pub fn ending(dream: Dream, name: Str) -> Text {
  var text = "{name} steps through the white door, and the house folds up behind you all.\n"
  text.add("As it goes, you understand it:")
  for thread in dream.threads {
    if thread.lock is none { continue }
    for law in thread.laws { text.add("\n  {describe_law(thread, law)}") }
  }

  text
}

fn describe_law(thread: Thread, law: Law) -> Text {
  (first, second) = (thread.things[law.first], thread.things[law.second])
  match law.tie {
    :ahead(steps) if first.kind == :clock and second.kind == :clock => {
      lead = ["level with", "three hours ahead of", "six hours ahead of", "three hours behind"]
      "The {title(second)} ran {lead[steps]} the {title(first)}."
    }
    :ahead(steps) => {
      var text = "The {title(second)} followed the {title(first)}:"
      for state in 0..state_count {
        text.add(
          "\n    {state_name(second, advance(state, steps))} when {state_name(first, state)}"
        )
      }

      text
    }
    :together(left, right) => "The {title(second)} was {either(second, right)}\n    just when the {title(first)} was {either(first, left)}."
  }
}

pub fn verdict(ended: Dream, guess: Guess) -> Text {
  outcome = if ended.bears_out(guess.hunch) { "right" } else { "wrong" }
  "{guess.author} was {outcome}: {describe_hunch(guess.hunch)}."
}

// --- Secrets ---

// What a dreamer is told depends on nothing hidden. Two houses that look alike to them get the same
// words, whatever their laws are, and whatever is in their other rooms.
pub proof fn keeps_secrets(one: House, other: House, name: Str) {
  require one.plan() == other.plan(), one.depth == other.depth
  require identical(one.dreamers, other.dreamers), one.dolls == other.dolls
  require one.watchers_needed() == other.watchers_needed(), one.lent_dolls == other.lent_dolls
  require one.seen_by(name) == other.seen_by(name)
  claim surroundings(one, name) == surroundings(other, name)
  claim opening(one, name) == opening(other, name)
  claim roll_call(one) == roll_call(other)
  claim map(one, name) == map(other, name)
}

// What's said of the notebook depends only on what was seen and guessed, and not on the order in
// which a dream stores its things.
pub proof fn notes_keep_secrets(one: Notebook, other: Notebook, asked: Sight, guess: Guess) {
  require one.guesses == other.guesses
  require every sight: Sight {
    one.has_seen(sight) == other.has_seen(sight)
      and one.door_wants(sight) == other.door_wants(sight)
      and every partner: Sight {
        one.times_together(sight, partner) == other.times_together(sight, partner)
      }
  }

  claim notes(one) == notes(other)
  claim notes_on(one, asked) == notes_on(other, asked)
  claim standing(one, guess) == standing(other, guess)
  claim one.exception_to(guess.hunch) == other.exception_to(guess.hunch)
}
