// One dream: its rooms, its things, and what a glance does to them.
import random { Rng }
import ./floor_plan { FloorPlan, Room }
import ./laws { Thread, thread_size }
import ./notebook { Hunch }
import ./things { Sight, State, Thing }

pub type Dream {
  pub readonly plan: FloorPlan,
  pub readonly door_room: Room,
  pub readonly threads: List<Thread>,
}
  claim has_locks_in(@door_room, @threads)
  claim has_lock(@threads) and has_posts_apart(@threads)
  claim is_in_reach(@threads, @plan)
  claim can_tell_apart(@threads)

pub spec fn has_lock(threads: [Thread]) -> Bool {
  any thread in threads { thread.lock is not none }
}

// Nothing else in a post's room is tied to the door. So no two posts share a room, none stands by
// the door, and holding one can't spoil another.
pub spec fn has_posts_apart(threads: [Thread]) -> Bool {
  every at, thread in threads {
    every other_at, other in threads {
      every room: Room {
        if thread.has_post_in(room) and other.ties_to_door(room) { at == other_at }
      }
    }
  }
}

// All that's tied to the door is in the house, and away from the hall, where newcomers linger.
pub spec fn is_in_reach(threads: [Thread], plan: FloorPlan) -> Bool {
  every thread in threads {
    every room: Room {
      if thread.ties_to_door(room) { plan.has(room) and room != :hall }
    }
  }
}

// No room has two things of one kind, so "the clock" is never in doubt.
pub spec fn can_tell_apart(threads: [Thread]) -> Bool {
  every at, thread in threads {
    every other_at, other in threads {
      every thing: Thing {
        if thread.holds(thing) and other.holds(thing) { at == other_at }
      }
    }
  }
}

// The locks stand beside the door, so whoever watches it holds them still too.
pub spec fn has_locks_in(room: Room, threads: [Thread]) -> Bool {
  every thread in threads {
    if thread.lock is not none { thread.things[0].room == room }
  }
}

// The door shows the states in which it wants its locks.
pub data Door { is_open: Bool, inscription: List<Sight> }

// What anyone who watches a room sees.
pub data View { sights: List<Sight>, door: Door? }

pub fn Dream.new(take plan: FloorPlan, door_room: Room, take threads: List<Thread>) -> Dream {
  proved require has_locks_in(door_room, threads)
  proved require has_lock(threads) and has_posts_apart(threads)
  proved require is_in_reach(threads, plan)
  proved require can_tell_apart(threads)

  Dream { plan, door_room, threads }
}

// Whether two dreams differ in nothing but the states of their things.
pub spec fn Dream.is_same_dream(self, other: Dream) -> Bool {
  @plan == other.plan
    and @door_room == other.door_room
    and @threads.size == other.threads.size
    and every at in 0..@threads.size { @threads[at].is_same_thread(other.threads[at]) }
}

// Whether each thing in the room is in the state that it was in before.
pub spec fn Dream.is_unchanged_in(self, room: Room, before: Dream) -> Bool {
  @threads.size == before.threads.size and every at, thread in @threads {
    every slot in 0..thread_size {
      if thread.things[slot].room == room { thread.scene[slot] == before.threads[at].scene[slot] }
    }
  }
}

// Whether every thread has been drawn once since, with just these rooms held still.
pub spec fn Dream.is_drawn_since(self, before: Dream, watched: [Room]) -> Bool {
  @threads.size == before.threads.size
    and every at, thread in @threads { thread.is_drawn_since(before.threads[at], watched) }
}

pub spec fn Dream.has_post_in(self, room: Room) -> Bool {
  any thread in @threads { thread.has_post_in(room) }
}

// Whether every post is watched, in the state that the known way out has for it.
pub spec fn Dream.is_posted(self, watched: [Room]) -> Bool {
  every thread in @threads { thread.is_posted(watched) }
}

// Whether what's watched leaves the door no way to stay shut.
pub spec fn Dream.is_forced(self, watched: [Room]) -> Bool {
  every thread in @threads { thread.is_forced(watched) }
}

// Watching more rooms never gives the door back its choice.
pub proof fn stays_forced(dream: Dream, watched: [Room], more: [Room]) {
  require every room in watched { more.has(room) }
  claim if dream.is_forced(watched) { dream.is_forced(more) }

  prove every thread in dream.threads {
    if thread.is_forced(watched) { thread.is_forced(more) }
  } by {
    laws.stays_forced(thread, watched, more)
  }
}

pub spec fn Dream.has_post(self, post: Sight) -> Bool {
  any thread in @threads { thread.has_post(post) }
}

pub spec fn Dream.post_count(self) -> Int { @threads.sum(thread => thread.post_count()) }

// Lists the posts of the known way out.
pub fn Dream.way_out(self) -> List<Sight> {
  claim every post: Sight { result.has(post) == @has_post(post) }
  claim every room: Room {
    @has_post_in(room) == any post in result { post.thing.room == room }
  }

  claim result.all_distinct(post => post.thing.room)
  claim result.size == @post_count()

  var posts = List<Sight>()
  for at, thread in @threads {
    invariant every post: Sight {
      posts.has(post) == any done in @threads[..at] { done.has_post(post) }
    }

    invariant every room: Room {
      (any done in @threads[..at] { done.has_post_in(room) })
        == any post in posts { post.thing.room == room }
    }

    invariant posts.all_distinct(post => post.thing.room)
    invariant posts.size == @threads[..at].sum(done => done.post_count())

    posts.append(thread.posts())
  }

  posts
}

// How many watchers the known way out takes: one for each post, and one to go through the door.
pub fn Dream.watchers_needed(self) -> Int {
  claim result == @post_count() + 1

  @way_out().size + 1
}

pub fn Dream.is_door_open(self) -> Bool {
  claim result == every thread in @threads {
    if thread.lock is some(lock) { thread.scene[0] == lock.key[0] }
  }

  not @threads.any(thread => thread.bars_door(thread.scene))
}

fn Dream.inscription(self) -> List<Sight> {
  claim every wish: Sight {
    result.has(wish) == any thread in @threads { thread.wishes_for(wish) }
  }

  @threads.flat_map(thread => thread.wishes())
}

fn Dream.sights(self, room: Room) -> List<Sight> {
  claim every sight: Sight {
    result.has(sight) == (sight.thing.room == room and @shows(sight))
  }

  @threads.flat_map(thread => thread.sights(room))
}

pub fn Dream.view(self, room: Room) -> View {
  // It shows the room's things as they are, so what's seen obeys the laws that they do.
  claim every sight: Sight {
    result.sights.has(sight) == (sight.thing.room == room and @shows(sight))
  }

  claim (result.door is not none) == (room == @door_room)
  claim if result.door is some(door) { door.is_open == @is_door_open() }

  // The carving names each lock in the state that undoes it, and nothing else.
  claim if result.door is some(door) {
    every wish: Sight {
      door.inscription.has(wish) == any thread in @threads { thread.wishes_for(wish) }
    }
  }

  // And it never lies: the door is open just when all that it asks for can be seen beside it.
  claim if result.door is some(door) {
    not door.inscription.is_empty()
      and door.is_open == every wish in door.inscription { result.sights.has(wish) }
  }

  door: Door? = if room == @door_room {
    Door { is_open: @is_door_open(), inscription: @inscription() }
  } else {
    none
  }

  // No other thing in the room can pass for a lock that's in the wrong state.
  prove every thread in @threads {
    if thread.lock is some(lock) and thread.bars_door(thread.scene) {
      wish = Sight { thing: thread.things[0], state: lock.key[0] }
      thread.wishes_for(wish) and every other in @threads { not other.shows(wish) }
    }
  }

  View { sights: @sights(room), door }
}

// Whether the thing is in the dream, and in that state now.
pub spec fn Dream.shows(self, sight: Sight) -> Bool {
  any thread in @threads { thread.shows(sight) }
}

// Whether the door is shut now, and its carving asks for this.
pub spec fn Dream.shows_wish(self, sight: Sight) -> Bool {
  sight.thing.room == @door_room
    and not @is_door_open()
    and any thread in @threads { thread.wishes_for(sight) }
}

// Lists what's in these rooms, looking at each once however often it's named.
pub fn Dream.sights_in(self, rooms: [Room]) -> List<Sight> {
  claim every sight: Sight {
    result.has(sight) == (rooms.has(sight.thing.room) and @shows(sight))
  }

  var all = List<Sight>()
  distinct = Room.all.filter(room => rooms.has(room))
  for at, room in distinct {
    invariant every sight: Sight {
      all.has(sight) == (distinct[..at].has(sight.thing.room) and @shows(sight))
    }

    all.append(@sights(room))
  }

  all
}

// What can be read above the door in this room. An open door shows no carving.
pub fn Dream.carving(self, room: Room) -> List<Sight> {
  claim every wish: Sight {
    result.has(wish) == (wish.thing.room == room and @shows_wish(wish))
  }

  if room != @door_room or @is_door_open() { return [] }
  @inscription()
}

// Whether the laws let both sights be so at once. No thread affects another.
pub spec fn Dream.could_show(self, one: Sight, other: Sight) -> Bool {
  opaque

  every thread in @threads { thread.could_show(one, other) }
}

// What a dream shows is lawful, and no glance changes what is.
pub proof fn shows_what_it_could(dream: Dream, before: Dream) {
  require dream.is_same_dream(before)
  claim every one: Sight {
    every other: Sight {
      if before.could_show(one, other) or (dream.shows(one) and dream.shows(other)) {
        dream.could_show(one, other)
      }
    }
  }

  prove every sight: Sight {
    if dream.shows(sight) {
      every thread in dream.threads { thread.fits(thread.scene, sight) }
    }
  }
}

// Whether the laws allow no exception to a hunch.
pub spec fn Dream.makes_right(self, hunch: Hunch) -> Bool {
  every state: State {
    if @could_show(hunch.given, Sight { thing: hunch.thing, state }) {
      state == hunch.low or state == hunch.high
    }
  }
}

pub fn Dream.bears_out(self, hunch: Hunch) -> Bool {
  claim result == @makes_right(hunch)

  hunch.thing.sights().all(
    other => hunch.allows(other.state)
      or not @threads.all(thread => thread.allows_both(hunch.given, other))
  )
}

// Someone glances into a room, and all that's outside the watched rooms is chosen afresh.
pub fn Dream.glance(edit self, room: Room, watched: [Room], edit rng: Rng) {
  claim @is_same_dream(old self)
  claim every held in watched { @view(held) == (old self).view(held) }
  claim every held in watched { @is_unchanged_in(held, old self) }
  claim @is_drawn_since(old self, watched)

  // Chance is overruled only for someone who would otherwise find the door open.
  claim before Thread.resist(_, _, _) {
    room == old @door_room and last Dream.is_door_open returned true
  }

  // The door is never found open by luck, or with a post unwatched.
  claim if room == @door_room and @is_door_open() { @is_forced(watched) }
  claim if room == @door_room and not watched.has(room) and @is_door_open() {
    every post: Room {
      if @has_post_in(post) { watched.has(post) }
    }
  }

  // The known way out always works, and so does any other that leaves the door no choice.
  claim if (old self).is_posted(watched) { @is_door_open() }
  claim if (old self).is_forced(watched) { @is_door_open() }

  for edit thread in @threads { thread.redraw(watched, edit rng) }

  // A forced door is open after any draw, and has no thread left that could resist.
  prove if (old self).is_posted(watched) or (old self).is_forced(watched) { @is_forced(watched) }

  if room == @door_room and @is_door_open() {
    unforced =
      List.filled_by(@threads.size, at => at).filter(at => @threads[at].can_resist(watched))
    if rng.choice(unforced) is some(at) { @threads[at].resist(watched, edit rng) }
  }
}
