// The rooms of a dream, and the archways between them. These stay put until the dream ends.
import random { Rng }

pub table Room | mood: Str {
  hall         | "Every dream begins here, among coats that belong to no one."
  kitchen      | "Something has just stopped simmering."
  library      | "All the books have your name on the spine."
  nursery      | "The wallpaper animals are facing the other way."
  attic        | "It's on the same floor as everything else."
  cellar       | "The walls smell of apples and rain."
  parlor       | "The cushions are still warm."
  study        | "A letter to you lies unfinished on the desk."
  gallery      | "Your footsteps arrive a little before you do."
  greenhouse   | "The ferns lean in to listen."
  ballroom     | "The dust has been danced in."
  chapel       | "Snow falls here, very slowly, and never lands."
}

pub type Direction = north | east | south | west

pub const columns = 3

// A room, with the archways in its north and west walls. Its neighbors have the other two.
pub data Cell { room: Room, opens_north: Bool, opens_west: Bool }

// The cells are in reading order.
pub type FloorPlan { pub readonly cells: List<Cell> }
  claim @cells.all_distinct(cell => cell.room)
  claim @has(:hall)
  claim every at, cell in @cells { is_joined(cell, at) }

// Every cell but the first opens to an earlier one, and no archway leads out of the house.
spec fn is_joined(cell: Cell, at: Int) -> Bool {
  (at == 0 or cell.opens_north or cell.opens_west)
    and (at >= columns or not cell.opens_north)
    and (at % columns > 0 or not cell.opens_west)
}

pub spec fn FloorPlan.has(self, room: Room) -> Bool {
  any cell in @cells { cell.room == room }
}

pub type Rows = Int where 2 <= it <= 3

pub fn FloorPlan.draw(rows: Rows, edit rng: Rng) -> FloorPlan {
  var rooms = rng.sample(Room.all.filter(room => room != :hall), rows * columns - 1)
  rooms.push(:hall)
  spec unshuffled = rooms
  prove rooms.all_distinct(room => room)
  rng.shuffle(edit rooms)
  proof permutation_distinct(rooms, unshuffled, room => room)

  var cells = List<Cell>()
  for at, room in rooms {
    invariant cells.size == at and every i in 0..at { cells[i].room == rooms[i] }
    invariant every i, cell in cells { is_joined(cell, i) }

    has_north = at >= columns
    has_west = at % columns > 0
    opens_north = has_north and (not has_west or rng.chance(0.6))
    opens_west = has_west and (not opens_north or rng.chance(0.5))
    cells.push(Cell { room, opens_north, opens_west })
  }

  FloorPlan { cells }
}

pub fn FloorPlan.rooms(self) -> List<Room> {
  claim every room: Room { result.has(room) == @has(room) }
  claim result.all_distinct(room => room)

  @cells.map(cell => cell.room)
}

// Returns the room beyond the archway in that direction, or none if there's only wall.
pub fn FloorPlan.beyond(self, room: Room, direction: Direction) -> Room? {
  claim result != room
  claim if result is some(next) { @has(next) }

  at = try @cells.find_where(cell => cell.room == room)
  (next, is_open) = match direction {
    :north => (at - columns, @cells[at].opens_north)
    :west => (at - 1, @cells[at].opens_west)
    :south => (at + columns, (try @cells.get(at + columns)).opens_north)
    :east => (at + 1, (try @cells.get(at + 1)).opens_west)
  }

  if is_open { @cells[next].room } else { none }
}

pub spec fn FloorPlan.leads_to(self, from: Room, to: Room) -> Bool {
  any direction: Direction { @beyond(from, direction) == to }
}

// Lists the rooms along the way with the fewest archways, including both ends. Of equally short
// ways, it leaves each room by the first direction that lies on one.
pub fn FloorPlan.route(self, from: Room, to: Room) -> List<Room> {
  proved require @has(from) and @has(to)

  // Work back from the end. Ring n has the rooms from which n archways can lead there.
  var rings = List<List<Room>>(), outer: List<Room> = [to]
  while not outer.has(from) {
    wider = @rooms().filter(room => @first_step(room, outer) is not none)
    rings.push(replace(edit outer, wider))
  }

  var way: List<Room> = [from], here = from
  for ring in reverse rings {
    here = @first_step(here, ring) else panic("each ring opens to the one inside it")
    way.push(here)
  }

  way
}

// Returns the first of these rooms that lies beyond an archway, trying north, east, south and west.
fn FloorPlan.first_step(self, from: Room, goals: [Room]) -> Room? {
  for direction in Direction.all {
    if @beyond(from, direction) is some(next) and goals.has(next) { return next }
  }

  none
}
