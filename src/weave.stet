// Makes up dreams, starting from the way out. Each thread begins with a scene in which the door is
// open, and is then given laws that are true of that scene.
import random { Rng }
import ./dream { Dream, can_tell_apart, has_lock, has_locks_in, has_posts_apart, is_in_reach }
import ./floor_plan { FloorPlan, Room, Rows }
import ./laws { Half, Law, Lock, Scene, Slot, Thread, are_apart, is_lawful, obeys, thread_size }
import ./things { Kind, State, Thing, advance, state_count }

// A number of steps that leads to a different state.
type Offset = Int where 0 < it < state_count

// Holds what has been placed so far.
type Loom { rng: Rng, placed: List<Thing> = [] }

// A dream that's being made.
type Draft {
  loom: Loom,
  plan: FloorPlan,
  door_room: Room,
  posts: List<Room>,  // Each of these is kept for a post that's still to come.
  spare: List<Room>,  // These will have no post, so any number of locks may have an echo there.
  threads: List<Thread> = [],
}
  claim has_locks_in(@door_room, @threads)
  claim has_posts_apart(@threads)
  claim is_in_reach(@threads, @plan)
  claim can_tell_apart(@threads)
  claim every thread in @threads {
    every thing: Thing {
      if thread.holds(thing) { @loom.placed.has(thing) }
    }
  }
  claim @posts.all_distinct(room => room)
  claim not @posts.has(@door_room) and not @spare.has(@door_room)
  claim every room in @posts { not @spare.has(room) }
  claim every room: Room {
    if room == @door_room or @posts.has(room) or @spare.has(room) {
      @plan.has(room) and room != :hall
    }
  }
  claim every thread in @threads {
    every room in @posts { not thread.ties_to_door(room) }
      and every room in @spare { not thread.has_post_in(room) }
  }

// A plain lock takes one post, and a split lock takes two.
data Recipe { rows: Rows, plain_locks: Size, split_locks: Size }

table recipe_for(depth: Int) -> Recipe {
  1    => Recipe { rows: 2, plain_locks: 2, split_locks: 0 }
  2    => Recipe { rows: 3, plain_locks: 3, split_locks: 0 }
  3    => Recipe { rows: 3, plain_locks: 1, split_locks: 1 }
  4    => Recipe { rows: 3, plain_locks: 2, split_locks: 1 }
  else => Recipe { rows: 3, plain_locks: 1, split_locks: 2 }
}

pub fn new_dream(depth: Int, edit rng: Rng) -> Dream {
  recipe = recipe_for(depth)
  plan = FloorPlan.draw(recipe.rows, edit rng)
  var loom = Loom { rng: random.new(rng.next()) }

  // The hall has nothing to do with the door, so newcomers who linger there can't hold a lock.
  rooms = plan.rooms()
  var spare = loom.barest(rooms.filter(room => room != :hall))
  door_room = reserve(edit spare)
  posts = spare.split_off(spare.size - recipe.plain_locks - 2 * recipe.split_locks)

  var draft = Draft { loom, plan, door_room, posts, spare }
  for done in 0..recipe.plain_locks {
    invariant done == 0 or has_lock(draft.threads)

    draft.add_plain_lock()
  }

  for _ in 0..recipe.split_locks { draft.add_split_lock() }

  while draft.threads.size < rooms.size { draft.add_decoy() }

  Dream.new(draft.plan, draft.door_room, draft.threads)
}

fn Draft.add_plain_lock(edit self) {
  claim has_lock(@threads)

  post = reserve(edit @posts)
  @threads.push(@loom.plain_lock(@door_room, post, @loom.barest(@spare)[0]))
}

fn Draft.add_split_lock(edit self) {
  claim has_lock(@threads)

  (one, other) = (reserve(edit @posts), reserve(edit @posts))
  @threads.push(@loom.split_lock(@door_room, one, other))
}

fn Draft.add_decoy(edit self) {
  claim if has_lock(old @threads) { has_lock(@threads) }

  @threads.push(@loom.decoy(@plan.rooms()))
}

fn reserve(edit spare: List<Room>) -> Room {
  spare.pop() else panic("a dream has more rooms than posts")
}

// Whether these things are new, and are all that's been placed since.
spec fn Loom.has_added(self, things: [Thing; thread_size], before: Loom) -> Bool {
  every slot in 0..thread_size { not before.placed.has(things[slot]) }
    and @placed == before.placed + [things[0], things[1], things[2]]
}

// A lock that one friend can force. The thing in `echo` only narrows it to two states.
fn Loom.plain_lock(edit self, door_room: Room, post: Room, echo: Room) -> Thread {
  proved require are_apart(door_room, post, echo)
  claim @has_added(result.things, old self)
  claim result.lock is not none and result.things[0].room == door_room
  claim every room: Room {
    result.has_post_in(room) == (room == post)
      and result.ties_to_door(room) == (room == door_room or room == post or room == echo)
  }

  things = @furnish([door_room, post, echo])
  key = @any_scene()
  offset = @any_offset()
  laws: List<Law> = [lockstep(key, 0, 1), halves(key, 0, offset, 2, @any_offset())]

  // While only the echo is held, the lock can move to the other state in its half.
  prove every scene: Scene {
    if is_lawful(scene, laws) and scene[0] == key[0] {
      is_lawful([advance(key[0], offset), advance(key[1], offset), scene[2]], laws)
    }
  }

  Thread.new(things, laws, key, Lock { key, posts: [1] })
}

// A lock that takes two friends. Each narrows it to two states, and only the key is among both.
fn Loom.split_lock(edit self, door_room: Room, one_post: Room, other_post: Room) -> Thread {
  proved require are_apart(door_room, one_post, other_post)
  claim @has_added(result.things, old self)
  claim result.lock is not none and result.things[0].room == door_room
  claim every room: Room {
    result.has_post_in(room) == (room == one_post or room == other_post)
      and result.ties_to_door(room) == (room == door_room or result.has_post_in(room))
  }

  things = @furnish([door_room, one_post, other_post])
  key = @any_scene()
  offset = @any_offset()
  other_offset = next_offset(offset)
  (one_step, other_step) = (@any_offset(), @any_offset())
  laws: List<Law> = [
    halves(key, 0, offset, 1, one_step),
    halves(key, 0, other_offset, 2, other_step),
  ]

  // While only one post is held, the lock can move to the other state in that post's half.
  prove every scene: Scene {
    if is_lawful(scene, laws) and scene[0] == key[0] {
      is_lawful(
        [advance(key[0], other_offset), advance(key[1], next_offset(one_step)), scene[2]],
        laws,
      )
        and is_lawful(
          [advance(key[0], offset), scene[1], advance(key[2], next_offset(other_step))],
          laws,
        )
    }
  }

  Thread.new(things, laws, key, Lock { key, posts: [1, 2] })
}

// Things that are tied to each other, but not to the door.
fn Loom.decoy(edit self, rooms: [Room]) -> Thread {
  proved require rooms.all_distinct(room => room)
  claim @has_added(result.things, old self) and result.lock is none

  chosen = @barest(rooms)
  things = @furnish([chosen[0], chosen[1], chosen[2]])
  scene = @any_scene()
  laws: List<Law> = [lockstep(scene, 0, 1), halves(scene, 0, @any_offset(), 2, @any_offset())]
  Thread.new(things, laws, scene)
}

// Sorts rooms by how many things they have, and breaks ties at random.
fn Loom.barest(edit self, rooms: [Room]) -> List<Room> {
  claim @placed == old @placed
  claim every room: Room { result.has(room) == rooms.has(room) }
  claim if rooms.all_distinct(room => room) { result.all_distinct(room => room) }

  var shuffled = copy rooms
  @rng.shuffle(edit shuffled)
  shuffled.sorted_by(room => @placed.count(thing => thing.room == room))
}

// Puts a thing in each of three rooms, of a kind that the room doesn't have yet. Clocks are tied
// only to clocks, and the dream's first thread is always made of them.
fn Loom.furnish(edit self, rooms: [Room; thread_size]) -> [Thing; thread_size] {
  claim every slot in 0..thread_size { result[slot].room == rooms[slot] }
  claim @has_added(result, old self)

  are_clocks = rooms.all(room => not @placed.has(Thing { room, kind: :clock }))
  [@place(rooms[0], are_clocks), @place(rooms[1], are_clocks), @place(rooms[2], are_clocks)]
}

fn Loom.place(edit self, room: Room, is_clock: Bool) -> Thing {
  claim result.room == room and not (old @placed).has(result) and @placed == old @placed + [result]

  kinds =
    Kind.all.filter(kind => (kind == :clock) == is_clock and not @placed.has(Thing { room, kind }))
  kind = @rng.choice(kinds) else panic("a room holds fewer things than there are kinds")
  @placed.push(Thing { room, kind })
  Thing { room, kind }
}

fn Loom.any_scene(edit self) -> Scene {
  [@rng.below(state_count), @rng.below(state_count), @rng.below(state_count)]
}

fn Loom.any_offset(edit self) -> Offset { @rng.between(1, state_count - 1) }

fn next_offset(offset: Offset) -> Offset { offset % (state_count - 1) + 1 }

// A law by which either thing settles the other.
fn lockstep(scene: Scene, first: Slot, second: Slot) -> Law {
  claim obeys(scene, result)

  Law { first, second, tie: :ahead((scene[second] - scene[first]).floor_mod(state_count)) }
}

// A law by which either thing leaves the other two states. The offsets choose which state goes
// with each thing's own in its half.
fn halves(
  scene: Scene,
  first: Slot,
  first_offset: Offset,
  second: Slot,
  second_offset: Offset,
) -> Law {
  claim obeys(scene, result)

  left = Half { one: scene[first], other: advance(scene[first], first_offset) }
  right = Half { one: scene[second], other: advance(scene[second], second_offset) }
  Law { first, second, tie: :together(left, right) }
}
