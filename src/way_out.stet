// Takes the way out of a dream, by nothing but the moves that dreamers have. The server never calls
// this. It's here for its claims, which say that those moves are enough.
import ./dream { Dream }
import ./floor_plan { Room }
import ./house { Dreamer, House }
import ./laws { thread_size }
import ./things { Sight }

// However many dreamers there are, wherever they are and wherever the dolls have been left, they
// can get out if they know the dream. None of their moves is refused.
pub fn escape(edit house: House, known: Dream) {
  proved require not house.dreamers.is_empty() and house.hidden_dream().is_same_dream(known)
  claim succeeds and house.depth == (old house).depth + 1

  leader = force_door(edit house, known)
  _ = house.step_through(leader)
}

// Returns the dreamer who is left looking at the open door.
pub fn force_door(edit house: House, known: Dream) -> Text {
  proved require not house.dreamers.is_empty() and house.hidden_dream().is_same_dream(known)
  claim succeeds and house.depth == (old house).depth and house.sees_open_door(result)

  team = house.dreamers.keys()
  leader = team[team.size - 1]
  close_all_eyes(edit house)
  gather_dolls(edit house, leader)

  // Each friend takes a post, and the leader leaves dolls at the rest.
  posts = known.way_out()
  for at, post in posts {
    invariant is_same_game(house, old house) and is_on_course(house)
    invariant every room: Room {
      house.has_watcher(room) == any done in posts[..at] { done.thing.room == room }
    }

    invariant every next in min(at, team.size - 1)..team.size { is_idle(house, team[next]) }
    invariant house.dolls.size == max(at - (team.size - 1), 0)

    proof has_same_way_out(house.hidden_dream(), known)
    if at < team.size - 1 {
      hold_post(edit house, team[at], post)
    } else {
      leave_doll_at(edit house, leader, post)
    }
  }

  proof has_same_way_out(house.hidden_dream(), known)
  look_at_door(edit house, leader, known.door_room)
  leader
}

// Whether it's still the same dream, with as many dreamers.
spec fn is_same_game(after: House, before: House) -> Bool {
  after.hidden_dream().is_same_dream(before.hidden_dream())
    and after.depth == before.depth
    and after.dreamers.size == before.dreamers.size
}

proof fn has_same_way_out(dream: Dream, known: Dream) {
  require dream.is_same_dream(known)
  claim dream.post_count() == known.post_count()
  claim every post: Sight { dream.has_post(post) == known.has_post(post) }
  claim every room: Room { dream.has_post_in(room) == known.has_post_in(room) }
}

spec fn is_idle(house: House, name: Str) -> Bool {
  house.dreamers.get(name) is some(dreamer) and not dreamer.has_eyes_open
}

// Whether all in this room that's tied to the door is as the way out has it.
spec fn fits_way_out(dream: Dream, room: Room) -> Bool {
  every thread in dream.threads {
    every slot in 0..thread_size {
      if thread.lock is some(lock) and thread.things[slot].room == room {
        thread.scene[slot] == lock.key[slot]
      }
    }
  }
}

spec fn is_on_course(house: House) -> Bool {
  every room: Room {
    if house.has_watcher(room) { fits_way_out(house.hidden_dream(), room) }
  }
}

// A dreamer who was idle adds at most their own room to those that are watched.
proof fn adds_own_room(after: House, before: House, name: Str) {
  require is_idle(before, name),
    after.leaves_others_alone(before, name),
    after.dolls == before.dolls
  claim every room: Room {
    after.has_watcher(room)
      == (before.has_watcher(room)
        or after.dreamers.get(name) == Dreamer { room, has_eyes_open: true })
  }
}

proof fn keeps_fitting(after: House, before: House, name: Str) {
  require is_idle(before, name), is_on_course(before), after.holds_still_for_others(before, name)
  claim every room: Room {
    if before.has_watcher(room) { fits_way_out(after.hidden_dream(), room) }
  }

  prove every room: Room {
    if before.has_watcher(room) {
      after.hidden_dream().is_unchanged_in(room, before.hidden_dream())
    }
  }
}

fn close_all_eyes(edit house: House) {
  claim is_same_game(house, old house)
  claim every name: Text { house.dreamers.has(name) == (old house).dreamers.has(name) }
  claim every _, dreamer in house.dreamers { not dreamer.has_eyes_open }
  claim terminates
  claim never panics

  names = house.dreamers.keys()
  for at, name in names {
    invariant is_same_game(house, old house)
    invariant every other: Text { house.dreamers.has(other) == (old house).dreamers.has(other) }
    invariant every done in names[..at] { is_idle(house, done) }

    house.close_eyes(name)
  }
}

fn gather_dolls(edit house: House, name: Str) {
  proved require is_idle(house, name)
  claim succeeds and house.dolls.is_empty()
  claim is_same_game(house, old house)
    and is_idle(house, name)
    and house.leaves_others_alone(old house, name)
  claim terminates
  claim never panics

  while house.dolls.first() is some(room) {
    invariant is_same_game(house, old house)
      and is_idle(house, name)
      and house.leaves_others_alone(old house, name)
    decreases house.dolls.size

    walk_to(edit house, name, room)
    house.take_doll(name)
  }
}

// Whether a dreamer who is free could go and take this post.
spec fn can_take(house: House, name: Str, post: Sight) -> Bool {
  is_idle(house, name)
    and is_on_course(house)
    and house.hidden_dream().has_post(post)
    and not house.has_watcher(post.thing.room)
}

// Whether this post is now watched as well, and nobody but this dreamer has moved.
spec fn has_taken(after: House, before: House, name: Str, post: Sight) -> Bool {
  is_same_game(after, before)
    and is_on_course(after)
    and after.leaves_others_alone(before, name)
    and every room: Room {
      after.has_watcher(room) == (room == post.thing.room or before.has_watcher(room))
    }
}

// Goes to a post, and blinks until it looks right. This is the one loop that takes luck to end.
fn hold_post(edit house: House, name: Str, post: Sight) {
  proved require can_take(house, name, post)
  claim succeeds and has_taken(house, old house, name, post) and house.dolls == (old house).dolls
  claim house.dreamers.get(name) == Dreamer { room: post.thing.room, has_eyes_open: true }
  claim never panics

  walk_to(edit house, name, post.thing.room)
  loop {
    invariant can_take(house, name, post) and house.dreamer(name).room == post.thing.room
    invariant is_same_game(house, old house) and house.leaves_others_alone(old house, name)
    invariant house.dolls == (old house).dolls

    proof has_a_chance(house, post)
    proof adds_own_room(house, old house, name)
    is_found = try_luck(edit house, name, post)
    proof adds_own_room(house, old house, name)
    if is_found { return }
    house.close_eyes(name)
    proof adds_own_room(house, old house, name)  // This makes the invariant quicker to prove.
  }
}

// Whether the next glance into the post's room may find it as the way out has it.
spec fn may_find(house: House, post: Sight) -> Bool {
  any thread in house.hidden_dream().threads {
    thread.lock is some(lock)
      and thread.has_post(post)
      and thread.could_become(lock.key, house.watched_apart_from(post.thing.room))
  }
}

proof fn has_a_chance(house: House, post: Sight) {
  require is_on_course(house), house.hidden_dream().has_post(post)
  claim may_find(house, post)
}

// Opens the dreamer's eyes, and returns whether they see what they hoped for.
fn try_luck(edit house: House, name: Str, post: Sight) -> Bool {
  proved require can_take(house, name, post) and house.dreamer(name).room == post.thing.room

  // No try is hopeless. Each is a fresh draw, which may find the post as it should be.
  proved require may_find(house, post)
  claim house.is_fresh(post.thing.room, old house)

  claim house.dreamers.get(name) == Dreamer { room: post.thing.room, has_eyes_open: true }
  claim is_same_game(house, old house)
    and house.leaves_others_alone(old house, name)
    and house.dolls == (old house).dolls
  claim every room: Room {
    if (old house).has_watcher(room) { fits_way_out(house.hidden_dream(), room) }
  }

  claim result == fits_way_out(house.hidden_dream(), post.thing.room)

  house.open_eyes(name)
  proof keeps_fitting(house, old house, name)
  proof adds_own_room(house, old house, name)
  proof is_told_by_sight(house.hidden_dream(), post)
  house.seen_by(name) is some(view) and view.sights.has(post)
}

// A dreamer can tell by looking whether a post's room fits the way out.
proof fn is_told_by_sight(dream: Dream, post: Sight) {
  require dream.has_post(post)
  claim fits_way_out(dream, post.thing.room) == dream.shows(post)
}

fn leave_doll_at(edit house: House, name: Str, post: Sight) {
  proved require can_take(house, name, post)
  proved require house.dreamers.size + house.dolls.size <= house.hidden_dream().post_count()
  claim succeeds and has_taken(house, old house, name, post)
  claim is_idle(house, name) and house.dolls.size == (old house).dolls.size + 1
  claim never panics

  hold_post(edit house, name, post)
  proof has_same_way_out(house.hidden_dream(), (old house).hidden_dream())
  house.drop_doll(name)
  house.close_eyes(name)
  proof adds_doll_room(house, old house, name, post.thing.room)  // This makes the proof steadier.
}

// A dreamer who leaves a doll and is idle again has added just its room to those that are watched.
proof fn adds_doll_room(after: House, before: House, name: Str, doll: Room) {
  require is_idle(before, name), is_idle(after, name), after.leaves_others_alone(before, name)
  require after.dolls == before.dolls + [doll]
  claim every room: Room {
    after.has_watcher(room) == (room == doll or before.has_watcher(room))
  }
}

fn look_at_door(edit house: House, name: Str, door_room: Room) {
  proved require is_idle(house, name)
    and is_on_course(house)
    and door_room == house.hidden_dream().door_room
  proved require every room: Room {
    house.has_watcher(room) == house.hidden_dream().has_post_in(room)
  }

  claim succeeds and house.depth == (old house).depth and house.sees_open_door(name)

  walk_to(edit house, name, door_room)
  proof adds_own_room(house, old house, name)
  spec before = house
  house.open_eyes(name)
  proof adds_own_room(house, old house, name)
  proof is_all_posted(before.hidden_dream(), house.watched_apart_from(door_room))
}

proof fn is_all_posted(dream: Dream, watched: [Room]) {
  require every room: Room {
    if dream.has_post_in(room) { watched.has(room) and fits_way_out(dream, room) }
  }

  claim dream.is_posted(watched)

  prove every thread in dream.threads {
    if thread.lock is some(lock) {
      every post in lock.posts { dream.has_post_in(thread.things[post].room) }
    }
  }
}

// Whether nothing has happened but that this dreamer is now here, with their eyes closed.
spec fn has_only_moved(after: House, before: House, name: Str, room: Room) -> Bool {
  after.dreamers.get(name) == Dreamer { room, has_eyes_open: false }
    and after.leaves_others_alone(before, name)
    and after.dreamers.size == before.dreamers.size
    and after.dolls == before.dolls
    and after.depth == before.depth
    and identical(after.hidden_dream(), before.hidden_dream())
}

// Anyone can get to any room, from wherever they are.
pub fn walk_to(edit house: House, name: Str, room: Room) {
  proved require house.dreamers.has(name) and house.plan().has(room)
  claim succeeds and has_only_moved(house, old house, name, room)
  claim terminates
  claim never panics

  house.close_eyes(name)
  if house.dreamer(name).room != room { _ = house.walk(name, room) }
}
