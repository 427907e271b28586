// What's watched holds still, and all the rest is drawn afresh at the next glance.
import tasks
import server/scenarios
import /src/house { dream_of }
import /src/things { Sight }
import /src/way_out
import ./helpers/clients { hang_up, receive, type_in, with_server }
import ./helpers/houses { Depth, house_at, reply_to }
import ./helpers/reading { sights_in, things_in, wishes_in }
import ./helpers/seed_one { to_door }
import ./helpers/session { Session }

test "a room holds still until its other watcher lets go" {
  var session = Session.new(["Ann", "Bob"])
  [held] = session.blinks("Ann").keys() else panic("a watched room changed")
  expect held.ends_with("(Other eyes are holding this room still.)")
  expect session.type_in("Bob", "share") == "Bob sees in the hall: {held.lines()[0]}"

  _ = session.type_in("Bob", each("close", "close,w,e"))
  expect session.blinks("Ann").size > 10
}

test "looking, or opening eyes that are open, changes nothing" {
  var session = Session.new(["Ann"])
  expect session.type_in("Ann", "look") == session.type_in("Ann", "open,n,look,open")
}

test "closed eyes see nothing" {
  var session = Session.new(["Ann"])
  expect session.type_in("Ann", "close,share") == "Your eyes are closed. Type open to open them."
  expect session.type_in("Ann", "e") == """
    == The gallery ==
    Your eyes are closed.
    You can go west to the hall.
    """
  expect session.type_in("Ann", "who") == """
    Ann has their eyes closed in the gallery.
    The way out takes 3 pairs of eyes. You have 2 dolls to drop.
    """
}

// Types these lines many times, and counts how often Ann ends up with each view.
fn Session.tally(edit self, lines: Str, times: Int) -> Map<Text, Int> {
  var counts = Map<Text, Int>()
  for _ in 0..times { counts.increment(@type_in("Ann", "{lines},share")) }
  counts
}

test "however a dreamer comes to see a room again, each of its views is about as likely" {
  var session = Session.new(["Ann"])
  counts = session.tally(each("blink", "close,open", "w,e", "close,w,e,open"), 3200)

  // The hall's three things aren't tied to each other.
  expect counts.size == 4 * 4 * 4 and counts.all((_, count) => 25 <= count <= 75)
}

test "the door's room shows every view but those that the door wants" {
  var session = Session.new(["Ann"])
  _ = session.type_in("Ann", "w,n,e")
  views = session.tally("blink", 1500).keys()
  expect views.size == (4 * 4 - 1) * 4
  expect not views.any(view => view.contains("armchair upright") and view.contains("clock at nine"))
}

fn in_words(sights: [Sight]) -> List<Text> {
  sights.map(sight => "{sight.thing.kind.name} {sight.thing.kind.states[sight.state]}").sorted()
}

test "looking and sharing name just what's in the room, and the carving just its locks" (
  seed: u64,
  depth: Depth,
) {
  var house = house_at(seed, depth)
  for room in house.plan().rooms() {
    way_out.walk_to(edit house, "Ann", room)
    house.open_eyes("Ann")
    view = dream_of(house).view(room)
    look = reply_to(edit house, "Ann", :look)
    var columns = in_words(view.sights)
    expect things_in(look) == columns
    if view.door is some(door) {
      columns.push("door shut")
      expect wishes_in(look) == in_words(door.inscription)
    }

    expect sights_in(reply_to(edit house, "Ann", :share))
      == columns.map(column => "{room.name} {column}")
  }
}

type Actor = ann | bob | cy
type Move = n | e | s | w | look | blink | open | close | drop | take_doll | enter

test "nothing that one dreamer does changes what another sees" (moves: List<(Actor, Move)>) {
  names: List<Text> = ["Ann", "Bob", "Cy"]
  var session = seed_one.with_posts_held()
  _ = session.type_in("Cy", "{to_door},close")
  for (who, move) in moves {
    actor = names[Int(who)]
    others = names.filter(name => name != actor)
    before = others.map(name => session.type_in(name, "share"))
    reply = session.type_in(actor, move.name.replace("_", " "))
    if not reply.contains("{actor} steps through") {
      expect others.map(name => session.type_in(name, "share")) == before
    }
  }
}

test "dreamers who come into a room at once all see the same things" with scenarios {
  names = ["ann", "bob", "cy"]
  with_server(names, () => {
    replies = simulate(only: [], () => tasks.map(names, name => type_in(name, "e")))
    views = replies.map(reply => things_in(reply))
    expect views[0][0].starts_with("clock ") and views.all(view => view == views[0])
  })
}

test "a dropped connection lets go of its room" with scenarios {
  with_server(["ann", "bob"], () => {
    expect type_in("ann", "blink").contains("Other eyes")
    hang_up("bob")
    expect receive("ann") == "Bob wakes up and is gone.\n"
    expect not type_in("ann", "blink").contains("Other eyes")
  })
}
