// Makes up dreams, starting from the way out. Each thread begins with a scene in which the door is
// open, and is then given laws that are true of that scene.
import random { Rng }
import ./dream { Dream, has_locks_in }
import ./floor_plan { FloorPlan, Room, Rows }
import ./laws { Half, Law, Lock, Scene, Slot, Thread, obeys, thread_size }
import ./things { Kind, State, Thing, advance, state_count }

// A number of steps that leads to a different state.
type Offset = Int where 0 < it < state_count

// Holds what has been placed so far.
type Loom { rng: Rng, placed: List<Thing> = [] }

// A plain lock takes one post, and a split lock takes two.
data Recipe { rows: Rows, plain_locks: Size, split_locks: Size }

table recipe_for(depth: Int) -> Recipe {
  1    => Recipe { rows: 2, plain_locks: 2, split_locks: 0 }
  2    => Recipe { rows: 3, plain_locks: 3, split_locks: 0 }
  3    => Recipe { rows: 3, plain_locks: 1, split_locks: 1 }
  4    => Recipe { rows: 3, plain_locks: 2, split_locks: 1 }
  else => Recipe { rows: 3, plain_locks: 1, split_locks: 2 }
}

pub fn new_dream(depth: Int, edit rng: Rng) -> Dream {
  recipe = recipe_for(depth)
  plan = FloorPlan.draw(recipe.rows, edit rng)
  var loom = Loom { rng: random.new(rng.next()) }

  // The hall has nothing to do with the door, so newcomers who linger there get in nobody's way.
  rooms = plan.rooms()
  var spare = loom.barest(rooms.filter(room => room != :hall))
  door_room = reserve(edit spare)
  posts = List.filled_by(recipe.plain_locks, _ => reserve(edit spare))
  post_pairs = List.filled_by(recipe.split_locks, _ => (reserve(edit spare), reserve(edit spare)))

  var threads = List<Thread>()
  for post in posts {
    threads.push(loom.plain_lock(door_room, post, loom.barest(spare)[0]))
  }

  for (one, other) in post_pairs { threads.push(loom.split_lock(door_room, one, other)) }

  while threads.size < rooms.size {
    invariant has_locks_in(door_room, threads)

    threads.push(loom.decoy(rooms))
  }

  Dream.new(plan, door_room, threads)
}

fn reserve(edit spare: List<Room>) -> Room {
  spare.pop() else panic("a dream has more rooms than posts")
}

// A lock that one friend can force. The thing in `echo` only narrows it to two states.
fn Loom.plain_lock(edit self, door_room: Room, post: Room, echo: Room) -> Thread {
  things = @furnish([door_room, post, echo])
  key = @any_scene()
  laws: List<Law> = [lockstep(key, 0, 1), halves(key, 0, @any_offset(), 2, @any_offset())]
  Thread.new(things, laws, key, Lock { key, posts: [1] })
}

// A lock that takes two friends. Each narrows it to two states, and only the key is among both.
fn Loom.split_lock(edit self, door_room: Room, one_post: Room, other_post: Room) -> Thread {
  things = @furnish([door_room, one_post, other_post])
  key = @any_scene()
  offset = @any_offset()
  other_offset = offset % (state_count - 1) + 1
  laws: List<Law> = [
    halves(key, 0, offset, 1, @any_offset()),
    halves(key, 0, other_offset, 2, @any_offset()),
  ]
  Thread.new(things, laws, key, Lock { key, posts: [1, 2] })
}

// Things that are tied to each other, but not to the door.
fn Loom.decoy(edit self, rooms: [Room]) -> Thread {
  chosen = @barest(rooms)
  things = @furnish([chosen[0], chosen[1], chosen[2]])
  scene = @any_scene()
  laws: List<Law> = [lockstep(scene, 0, 1), halves(scene, 0, @any_offset(), 2, @any_offset())]
  Thread.new(things, laws, scene)
}

// Sorts rooms by how many things they have, and breaks ties at random.
fn Loom.barest(edit self, rooms: [Room]) -> List<Room> {
  var shuffled = copy rooms
  @rng.shuffle(edit shuffled)
  shuffled.sorted_by(room => @placed.count(thing => thing.room == room))
}

// Puts a thing in each of three rooms, of a kind that the room doesn't have yet. Clocks are tied
// only to clocks, and the dream's first thread is always made of them.
fn Loom.furnish(edit self, rooms: [Room; thread_size]) -> [Thing; thread_size] {
  claim every slot in 0..thread_size { result[slot].room == rooms[slot] }

  are_clocks = rooms.all(room => not @placed.has(Thing { room, kind: :clock }))
  [@place(rooms[0], are_clocks), @place(rooms[1], are_clocks), @place(rooms[2], are_clocks)]
}

fn Loom.place(edit self, room: Room, is_clock: Bool) -> Thing {
  kinds =
    Kind.all.filter(kind => (kind == :clock) == is_clock and not @placed.has(Thing { room, kind }))
  kind = @rng.choice(kinds) else panic("a room holds fewer things than there are kinds")
  @placed.push(Thing { room, kind })
  Thing { room, kind }
}

fn Loom.any_scene(edit self) -> Scene {
  [@rng.below(state_count), @rng.below(state_count), @rng.below(state_count)]
}

fn Loom.any_offset(edit self) -> Offset { @rng.between(1, state_count - 1) }

// A law by which either thing settles the other.
fn lockstep(scene: Scene, first: Slot, second: Slot) -> Law {
  claim obeys(scene, result)

  Law { first, second, tie: :ahead((scene[second] - scene[first]).floor_mod(state_count)) }
}

// A law by which either thing leaves the other two states. The offsets choose which state goes
// with each thing's own in its half.
fn halves(
  scene: Scene,
  first: Slot,
  first_offset: Offset,
  second: Slot,
  second_offset: Offset,
) -> Law {
  claim obeys(scene, result)

  left = Half { one: scene[first], other: advance(scene[first], first_offset) }
  right = Half { one: scene[second], other: advance(scene[second], second_offset) }
  Law { first, second, tie: :together(left, right) }
}
