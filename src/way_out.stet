// Takes the way out of a dream, by nothing but the moves that dreamers have. The server never calls
// this. It's here for its claims, which say that those moves are enough.
import ./floor_plan { Room, columns }
import ./house { Dreamer, House }

// Whether nothing has happened but that this dreamer is now here, with their eyes closed.
spec fn has_only_moved(after: House, before: House, name: Str, room: Room) -> Bool {
  after.dreamers.get(name) == Dreamer { room, has_eyes_open: false }
    and after.leaves_others_alone(before, name)
    and after.dreamers.size == before.dreamers.size
    and after.dolls == before.dolls
    and after.depth == before.depth
    and identical(after.hidden_dream(), before.hidden_dream())
}

// Anyone can get to any room, from wherever they are.
pub fn walk_to(edit house: House, name: Str, room: Room) {
  proved require house.dreamers.has(name) and house.plan().has(room)
  claim succeeds and has_only_moved(house, old house, name, room)
  claim terminates
  claim never panics except ["deep recursion"]

  house.close_eyes(name)
  walk_between(edit house, name, position(house, house.dreamer(name).room), position(house, room))
}

fn position(house: House, room: Room) -> Size {
  proved require house.plan().has(room)
  claim result < house.plan().cells.size and house.plan().cells[result].room == room

  house.plan().cells.find_where(cell => cell.room == room) else panic("the room is in the plan")
}

// Every cell has an archway to an earlier one, so this works in from whichever end is later.
fn walk_between(edit house: House, name: Str, from: Size, to: Size) {
  spec cells = (old house).plan().cells
  proved require from < cells.size and to < cells.size
  proved require house.dreamers.get(name)
    == Dreamer { room: cells[from].room, has_eyes_open: false }
  claim succeeds and has_only_moved(house, old house, name, cells[to].room)
  decreases from + to

  if from == to { return }
  later = max(from, to)
  opens_north = house.plan().cells[later].opens_north
  earlier = if opens_north { later - columns } else { later - 1 }
  if later == from {
    house.walk(name, if opens_north { :north } else { :west })
    walk_between(edit house, name, earlier, to)
  } else {
    walk_between(edit house, name, from, earlier)
    house.walk(name, if opens_north { :south } else { :east })
  }
}
