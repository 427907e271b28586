// Makes houses of any seed and depth, and moves in them, for the tests whose inputs are generated.
import /src/command { Command }
import /src/floor_plan { Room }
import /src/game
import /src/house { House, dream_of }
import /src/way_out

pub type Player = ann | bob | cy | di | ed | flo | gus
pub type Move = join | leave | quit | walk(Room) | open_eyes | close_eyes | drop_doll | take_doll
pub type Moves = List<(Player, Move)> where it.size <= 60

// Makes a move, if the dreamer is there to make it and it isn't refused.
pub fn attempt(edit house: House, name: Str, move: Move) {
  if move is not :join and not house.dreamers.has(name) { return }
  match move {
    :join => _ = house.join(name)
    :leave => house.leave(name)
    :quit => _ = reply_to(edit house, name, :quit)
    :walk(room) => _ = house.walk(name, room) catch _ {}
    :open_eyes => house.open_eyes(name)
    :close_eyes => house.close_eyes(name)
    :drop_doll => house.drop_doll(name) catch _ {}
    :take_doll => house.take_doll(name) catch _ {}
  }
}

// Carries out a command, and returns what it tells the player.
pub fn reply_to(edit house: House, name: Str, command: Command) -> Text {
  game.play(edit house, name, command)
    .filter(message => message.to.has(name))
    .map(message => message.text)
    .join("\n")
}

pub type Depth = Int where 1 <= it <= 5

// Ann stands with her eyes closed in the hall of a dream of this depth.
pub fn house_at(seed: u64, depth: Depth) -> House {
  var house = House.new(seed)
  _ = house.join("Ann")
  while house.depth < depth { way_out.escape(edit house, dream_of(house)) }
  house
}

// Puts a dreamer in every room, who is named after it and has their eyes closed.
pub fn fill_every_room(edit house: House) {
  for room in house.plan().rooms() {
    _ = house.join(room.name)
    way_out.walk_to(edit house, room.name, room)
  }
}
