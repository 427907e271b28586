// The rooms of a dream, and the archways between them. These stay put until the dream ends.
import random { Rng }

pub table Room | mood: Str {
  hall         | "Every dream begins here, among coats that belong to no one."
  kitchen      | "Something has just stopped simmering."
  library      | "All the books have your name on the spine."
  nursery      | "The wallpaper animals are facing the other way."
  attic        | "It's on the same floor as everything else."
  cellar       | "The walls smell of apples and rain."
  parlor       | "The cushions are still warm."
  study        | "A letter to you lies unfinished on the desk."
  gallery      | "Your footsteps arrive a little before you do."
  greenhouse   | "The ferns lean in to listen."
  ballroom     | "The dust has been danced in."
  chapel       | "Snow falls here, very slowly, and never lands."
}

pub type Direction = north | east | south | west

pub const columns = 3

// A room, with the archways in its north and west walls. Its neighbors have the other two.
pub data Cell { room: Room, opens_north: Bool, opens_west: Bool }

// The cells are in reading order.
pub type FloorPlan { pub readonly cells: List<Cell> }
  claim @cells.all_distinct(cell => cell.room)
  claim @has(:hall)
  claim every at, cell in @cells { is_joined(cell, at) }

// Every cell but the first opens to an earlier one, and no archway leads out of the house.
spec fn is_joined(cell: Cell, at: Int) -> Bool {
  (at == 0 or cell.opens_north or cell.opens_west)
    and (at >= columns or not cell.opens_north)
    and (at % columns > 0 or not cell.opens_west)
}

pub spec fn FloorPlan.has(self, room: Room) -> Bool {
  any cell in @cells { cell.room == room }
}

pub type Rows = Int where 2 <= it <= 3

pub fn FloorPlan.draw(rows: Rows, edit rng: Rng) -> FloorPlan {
  var rooms = rng.sample(Room.all.filter(room => room != :hall), rows * columns - 1)
  rooms.push(:hall)
  spec unshuffled = rooms
  prove rooms.all_distinct(room => room)
  rng.shuffle(edit rooms)
  proof permutation_distinct(rooms, unshuffled, room => room)

  var cells = List<Cell>()
  for at, room in rooms {
    invariant cells.size == at and every i in 0..at { cells[i].room == rooms[i] }
    invariant every i, cell in cells { is_joined(cell, i) }

    has_north = at >= columns
    has_west = at % columns > 0
    opens_north = has_north and (not has_west or rng.chance(0.6))
    opens_west = has_west and (not opens_north or rng.chance(0.5))
    cells.push(Cell { room, opens_north, opens_west })
  }

  FloorPlan { cells }
}

pub fn FloorPlan.rooms(self) -> List<Room> {
  claim every room: Room { result.has(room) == @has(room) }
  claim result.all_distinct(room => room)

  @cells.map(cell => cell.room)
}

// Returns the room beyond the archway in that direction, or none if there's only wall.
pub fn FloorPlan.beyond(self, room: Room, direction: Direction) -> Room? {
  claim result != room
  claim if result is some(next) { @has(next) }

  at = try @cells.find_where(cell => cell.room == room)
  (next, is_open) = match direction {
    :north => (at - columns, @cells[at].opens_north)
    :west => (at - 1, @cells[at].opens_west)
    :south => (at + columns, (try @cells.get(at + columns)).opens_north)
    :east => (at + 1, (try @cells.get(at + 1)).opens_west)
  }

  if is_open { @cells[next].room } else { none }
}

pub spec fn FloorPlan.leads_to(self, from: Room, to: Room) -> Bool {
  any direction: Direction { @beyond(from, direction) == to }
}

// Whether these rooms lead from one to the other, with an archway between each and the next.
pub spec fn FloorPlan.is_way(self, way: [Room], from: Room, to: Room) -> Bool {
  way.size > 0
    and way[0] == from
    and way[way.size - 1] == to
    and every at in 1..way.size { @leads_to(way[at - 1], way[at]) }
}

pub spec fn FloorPlan.is_shortest_way(self, way: [Room], from: Room, to: Room) -> Bool {
  opaque

  @is_way(way, from, to) and every other: List<Room> {
    if @is_way(other, from, to) { other.size >= way.size }
  }
}

// Whether just this many archways can lead from one room to the other.
spec fn FloorPlan.reaches(self, from: Room, to: Room, steps: Int) -> Bool {
  decreases max(steps, 0)

  if steps <= 0 { return from == to }
  any next: Room { @leads_to(from, next) and @reaches(next, to, steps - 1) }
}

// Lists the rooms along the way with the fewest archways, including both ends. Of equally short
// ways, it leaves each room by the first direction that lies on one.
pub fn FloorPlan.route(self, from: Room, to: Room) -> List<Room> {
  proved require @has(from) and @has(to)
  claim @is_shortest_way(result, from, to)
  claim terminates
  claim never panics

  // Some way gets there, so its length bounds the search.
  spec enough = @detour(@position(from), @position(to))
  proof detour_arrives(self, @position(from), @position(to))

  // Work back from the end. Ring n has the rooms from which n archways can lead there.
  var rings = List<List<Room>>(), outer: List<Room> = [to]
  while not outer.has(from) {
    invariant @is_ring(outer, to, rings.size) and every n, ring in rings { @is_ring(ring, to, n) }
    invariant rings.size <= enough and every n in 0..rings.size { not @reaches(from, to, n) }
    decreases enough - rings.size

    wider = @rooms().filter(room => @first_step(room, outer) is not none)

    // The next ring has just the rooms that open to this one.
    prove every room: Room {
      wider.has(room) == any next in outer { @leads_to(room, next) }
    }

    rings.push(replace(edit outer, wider))
  }

  var way: List<Room> = [from], here = from
  for left, ring in reverse rings {
    invariant @is_way(way, from, here) and @reaches(here, to, left)
    invariant way.size + left == rings.size + 1

    here = @first_step(here, ring) else panic("each ring opens to the one inside it")
    way.push(here)
  }

  proof none_is_shorter(self, way, from, to)
  way
}

spec fn FloorPlan.is_ring(self, ring: [Room], to: Room, steps: Int) -> Bool {
  every room: Room { ring.has(room) == @reaches(room, to, steps) }
}

// Returns the first of these rooms that lies beyond an archway, trying north, east, south and west.
fn FloorPlan.first_step(self, from: Room, goals: [Room]) -> Room? {
  claim if result is some(next) {
    @leads_to(from, next) and goals.has(next)
  } else {
    every goal in goals { not @leads_to(from, goal) }
  }

  for direction in Direction.all {
    if @beyond(from, direction) is some(next) and goals.has(next) { return next }
  }

  none
}

proof fn none_is_shorter(plan: FloorPlan, way: [Room], from: Room, to: Room) {
  require plan.is_way(way, from, to), every n in 0..way.size - 1 { not plan.reaches(from, to, n) }
  claim plan.is_shortest_way(way, from, to)

  prove every other: List<Room> {
    if plan.is_way(other, from, to) { plan.reaches(from, to, other.size - 1) }
  } by {
    if plan.is_way(other, from, to) { way_reaches(plan, other, from, to) }
  }
}

proof fn way_reaches(plan: FloorPlan, way: [Room], from: Room, to: Room) {
  require plan.is_way(way, from, to)
  claim plan.reaches(from, to, way.size - 1)

  if way.size > 1 { way_reaches(plan, way[1..], way[1], to) }
}

// The rest of this file proves that there's always a way, so that the search for one ends.

spec fn FloorPlan.position(self, room: Room) -> Size {
  @cells.find_where(cell => cell.room == room) else 0
}

// The earlier cell that this one opens to.
spec fn FloorPlan.earlier(self, at: Int) -> Int {
  if @cells.get(at) is some(cell) and cell.opens_north { at - columns } else { at - 1 }
}

// The length of a way between two cells, which works in from whichever end is later.
spec fn FloorPlan.detour(self, from: Int, to: Int) -> Int {
  claim result >= 0
  decreases max(from + to, 0)

  if from == to or from < 0 or to < 0 { return 0 }
  1 + if from > to { @detour(@earlier(from), to) } else { @detour(from, @earlier(to)) }
}

proof fn detour_arrives(plan: FloorPlan, from: Int, to: Int) {
  require 0 <= from < plan.cells.size, 0 <= to < plan.cells.size
  claim plan.reaches(plan.cells[from].room, plan.cells[to].room, plan.detour(from, to))
  decreases from + to

  if from > to {
    detour_arrives(plan, plan.earlier(from), to)
  } else if from < to {
    before = plan.earlier(to)
    detour_arrives(plan, from, before)
    reaches_one_more(
      plan,
      plan.cells[from].room,
      plan.cells[before].room,
      plan.cells[to].room,
      plan.detour(from, before),
    )
  }
}

proof fn reaches_one_more(plan: FloorPlan, from: Room, via: Room, to: Room, steps: Int) {
  require steps >= 0, plan.reaches(from, via, steps), plan.leads_to(via, to)
  claim plan.reaches(from, to, steps + 1)
  decreases steps

  if steps > 0 {
    prove every next: Room {
      if plan.reaches(next, via, steps - 1) { plan.reaches(next, to, steps) }
    } by {
      if plan.reaches(next, via, steps - 1) { reaches_one_more(plan, next, via, to, steps - 1) }
    }
  }
}
