// Carries out players' commands in the house, and decides who is told what. The words themselves
// are in prose.stet.
import ./command { Command }
import ./dream { View }
import ./floor_plan { Room }
import ./house { Dreamer, House, Refusal }
import ./notebook { Guess, Objection }
import ./prose

pub data Message { to: List<Text>, text: Text }

fn to_one(name: Str, take text: Text) -> Message { Message { to: [name], text } }

fn to_everyone(house: House, take text: Text) -> Message {
  Message { to: house.dreamers.keys(), text }
}

fn to_others(house: House, name: Str, take text: Text) -> Message {
  Message { to: house.dreamers.keys().filter(other => other != name), text }
}

fn to_others_in(house: House, room: Room, name: Str, take text: Text) -> Message {
  to = house.dreamers.keys().filter(other => other != name and house.dreamer(other).room == room)
  Message { to, text }
}

// Returns none if the name is taken.
pub fn join(edit house: House, name: Str) -> List<Message>? {
  claim if result is none {
    (old house).dreamers.has(name) and identical(house, old house)
  } else {
    house.dreamers.get(name) == Dreamer { room: :hall, has_eyes_open: true }
  }

  claim house.leaves_others_alone(old house, name) and house.dolls == (old house).dolls
  claim house.holds_still_for_others(old house, name)
  claim house.depth == (old house).depth and house.spare_dolls() == (old house).spare_dolls()

  claim if result is not none and not (old house).has_watcher(:hall) {
    house.is_fresh(:hall, old house)
  }

  if not house.join(name) { return none }
  guesses = copy house.notebook.guesses
  house.open_eyes(name)
  messages: List<Message> = [
    to_others(house, name, prose.joins(name)),
    to_one(name, prose.welcome(name)),
    to_one(name, prose.opening(house, name)),
  ]
  messages + report_broken(house, guesses)
}

// Takes a dreamer out of the house, and keeps the dream. `Hub.disconnect` has the ways to get here.
pub fn wake_up(edit house: House, name: Str) -> List<Message> {
  claim not house.dreamers.has(name) and house.leaves_others_alone(old house, name)
  claim house.has_only_lost_dreamers(old house) and house.holds_still_for_others(old house, name)

  house.leave(name)
  [to_everyone(house, prose.is_gone(name))]
}

pub fn play(edit house: House, name: Str, command: Command) -> List<Message> {
  spec depth = (old house).depth
  spec player = (old house).dreamer(name)

  // A dream ends only at the door, or when the last dreamer quits. Then the house starts again.
  spec is_last_to_quit = command is :quit
    and every other: Text { other == name or not (old house).dreamers.has(other) }
  spec steps_through = command is :enter and (old house).sees_open_door(name)
  spec goes_on = not is_last_to_quit and not steps_through
  claim if goes_on { house.depth == depth }
  claim if is_last_to_quit { house.is_untouched() }

  // Only a move changes anything but the guesses, and it does to the player what they asked.
  claim match command {
    :blink | :open_eyes => house.dreamers.get(name) == Dreamer { ..player, has_eyes_open: true }
    :close_eyes => house.dreamers.get(name) == Dreamer { ..player, has_eyes_open: false }
    :go(direction) => if (old house).plan().beyond(player.room, direction) is some(room) {
      house.dreamers.get(name) == Dreamer { ..player, room }
    } else {
      identical(house, old house)
    }
    :go_to(room) => if (old house).plan().has(room) and room != player.room {
      house.dreamers.get(name) == Dreamer { ..player, room }
    } else {
      identical(house, old house)
    }
    :drop_doll | :take_doll => identical(house.dreamers, (old house).dreamers)
    :enter => house.depth == depth + 1 or identical(house, old house)
    :guess(_) | :forget(_) => house.differs_only_in_guesses(old house)
    :quit =>
      not house.dreamers.has(name) and (is_last_to_quit or house.has_only_lost_dreamers(old house))
    else => identical(house, old house)
  }

  // Entering works for whoever sees the door open, and everyone arrives in the hall, looking at it.
  claim if steps_through { house.depth == depth + 1 and has_arrived(house, old house) }

  // No command moves anyone else, shuts their eyes or changes what they see.
  claim if goes_on {
    house.leaves_others_alone(old house, name) and house.holds_still_for_others(old house, name)
  }

  // Whoever blinks, or comes to watch a room, finds it drawn afresh unless others were holding it.
  claim if goes_on
      and house.dreamers.get(name) is some(now)
      and now.has_eyes_open
      and (command is :blink or now != player)
      and not (old house).is_held_by_others(now.room, name) {
    house.is_fresh(now.room, old house)
  }

  // A player who keeps watching their room, and doesn't blink, never sees it change.
  claim if goes_on
      and command is not :blink
      and player.has_eyes_open
      and house.dreamers.get(name) == player {
    house.seen_by(name) == (old house).seen_by(name)
  }

  // Dropping leaves a doll if the player is looking and there's one to spare, and taking leaves
  // none.
  claim if command is :drop_doll {
    house.dolls.has(player.room)
      == ((old house).dolls.has(player.room)
        or (player.has_eyes_open and (old house).spare_dolls() > 0))
  }

  claim if command is :take_doll { not house.dolls.has(player.room) }

  // No other command gains or loses a doll, so one that's taken back can be dropped again.
  claim if goes_on and command is not :quit { house.lent_dolls == (old house).lent_dolls }

  // Only the doll in the player's own room can come or go, and only when they ask.
  claim every room: Room {
    if goes_on and house.dolls.has(room) != (old house).dolls.has(room) {
      room == player.room and command is :drop_doll | :take_doll
    }
  }

  guesses = copy house.notebook.guesses
  messages = carry_out(edit house, name, command) catch failure {
    match failure {
      Refusal(reason) => [to_one(name, prose.refusal(reason))]
      Objection(reason) => [to_one(name, prose.objection(reason))]
    }
  }

  messages + report_broken(house, guesses)
}

// Takes the guesses that stood before a move, and tells everyone of those that it has contradicted.
fn report_broken(house: House, guesses: [Guess]) -> List<Message> {
  guesses.filter_map(guess => {
    exception = try house.notebook.exception_to(guess.hunch)
    to_everyone(house, prose.broken(guess, exception))
  })
}

fn carry_out(edit house: House, name: Str, command: Command) -> List<Message> {
  match command {
    :look => [to_one(name, prose.surroundings(house, name))]
    :blink => [to_one(name, blink(edit house, name))]
    :close_eyes => {
      house.close_eyes(name)
      [to_one(name, prose.eyes_close)]
    }
    :open_eyes => {
      house.open_eyes(name)
      [to_one(name, prose.surroundings(house, name))]
    }
    :go(direction) => {
      here = house.dreamer(name).room
      go(edit house, name, house.plan().beyond(here, direction) else fail Refusal.no_archway)
    }
    :go_to(room) => go(edit house, name, room)
    :enter => step_through(edit house, name)
    :drop_doll => {
      house.drop_doll(name)
      [to_everyone(house, prose.drops_doll(name, house.dreamer(name).room))]
    }
    :take_doll => {
      house.take_doll(name)
      [to_everyone(house, prose.takes_doll(name, house.dreamer(name).room))]
    }
    :map => [to_one(name, prose.map(house, name))]
    :who => [to_one(name, prose.roll_call(house))]
    :say(words) => [to_everyone(house, prose.says(name, words))]
    :share => {
      view = view_of(house, name)
      [to_everyone(house, prose.shares(name, house.dreamer(name).room, view))]
    }
    :notes => [to_one(name, prose.notes(house.notebook))]
    :notes_on(some(sight)) if house.notebook.has_seen(sight) => [
      to_one(name, prose.notes_on(house.notebook, sight)),
    ]
    :guess(some(hunch)) => {
      guess = house.guess(name, hunch)
      [to_everyone(house, prose.standing(house.notebook, guess))]
    }
    :notes_on(_) | :guess(none) => fail Objection.no_such_sight
    :forget(some(number)) => {
      house.forget(number)
      [to_everyone(house, prose.forgets(name, number))]
    }
    :forget(none) => fail Objection.no_such_guess
    :help => [to_one(name, prose.help)]
    :quit => quit(edit house, name)
    :unknown => [to_one(name, prose.not_understood)]
    :dropped_line => [to_one(name, prose.line_dropped)]
    :nothing => []
  }
}

// Unlike any other way to go, this ends the dream if nobody is left.
fn quit(edit house: House, name: Str) -> List<Message> {
  claim if every other: Text { other == name or not (old house).dreamers.has(other) } {
    house.is_untouched()
  }

  news = wake_up(edit house, name)
  if house.dreamers.is_empty() { house.start_again() }
  news + [to_one(name, prose.goodbye)]
}

fn view_of(house: House, name: Str) -> View { house.seen_by(name) else fail Refusal.eyes_closed }

// Whether this dreamer has let go of their room and is now like this, and nothing else has
// happened.
spec fn has_moved(after: House, before: House, name: Str, now: Dreamer) -> Bool {
  after.dreamers.get(name) == now
    and after.depth == before.depth
    and after.dolls == before.dolls
    and after.lent_dolls == before.lent_dolls
    and after.leaves_others_alone(before, name)
    and after.holds_still_for_others(before, name)
    and if now.has_eyes_open and not before.is_held_by_others(now.room, name) {
      after.is_fresh(now.room, before)
    }
}

fn blink(edit house: House, name: Str) -> Text {
  spec blinker = (old house).dreamer(name)
  claim succeeds and has_moved(house, old house, name, Dreamer { ..blinker, has_eyes_open: true })

  house.close_eyes(name)
  is_held = house.watched_rooms().has(house.dreamer(name).room)
  house.open_eyes(name)
  prose.blink(view_of(house, name), is_held)
}

fn go(edit house: House, name: Str, room: Room) -> List<Message> {
  spec walker = (old house).dreamer(name)
  claim if (old house).plan().has(room) and room != walker.room {
    succeeds and has_moved(house, old house, name, Dreamer { ..walker, room })
  } else {
    fails and identical(house, old house)
  }

  way = house.walk(name, room)
  var messages = List<Message>()
  for at, place in way {
    news = if at == 0 {
      prose.sets_out(name, room)
    } else if place == room {
      prose.comes_in(name, way[at - 1])
    } else {
      prose.passes_through(name, room)
    }

    messages.push(to_others_in(house, place, name, news))
  }

  messages + [to_one(name, prose.surroundings(house, name))]
}

spec fn has_arrived(after: House, before: House) -> Bool {
  every name, _ in before.dreamers {
    after.dreamers.get(name) == Dreamer { room: :hall, has_eyes_open: true }
  }
}

fn step_through(edit house: House, name: Str) -> List<Message> {
  claim if (old house).sees_open_door(name) {
    succeeds and house.depth == (old house).depth + 1 and has_arrived(house, old house)
  } else {
    fails and identical(house, old house)
  }

  guesses = copy house.notebook.guesses
  ended = house.step_through(name)
  var messages: List<Message> = [to_everyone(house, prose.ending(ended, name))]
  messages.append(guesses.map(guess => to_everyone(house, prose.verdict(ended, guess))))
  names = house.dreamers.keys()
  for at, dreamer in names {
    invariant house.depth == (old house).depth + 1
    invariant every other in names { house.dreamers.get(other) is some(now) and now.room == :hall }
    invariant every done in names[..at] {
      house.dreamers.get(done) is some(now) and now.has_eyes_open
    }

    house.open_eyes(dreamer)
    messages.push(to_one(dreamer, prose.opening(house, dreamer)))
  }

  messages
}
