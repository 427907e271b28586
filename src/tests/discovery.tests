// Plays the game as a person would, knowing only what it's told.
import random { Rng }
import /src/floor_plan { Room }
import ./helpers/reading { columns_in, wishes_in }
import ./helpers/session { Session }

fn Session.wander_to(edit self, room: Str, edit rng: Rng) {
  while not @type_in("Ann", "look").starts_with("== The {room} ==") {
    _ = @type_in("Ann", ["n", "e", "s", "w"][rng.below(4)])
  }
}

fn Session.blink_until(edit self, sight: Str) {
  for _ in 0..200 {
    if @type_in("Ann", "blink").contains(sight) { return }
  }

  panic("Ann never saw {sight}")
}

// Finds the white door. Returns its room, and the sights that it asks for.
fn Session.read_door(edit self, rooms: [Text], edit rng: Rng) -> (Text, List<Text>) {
  for room in rooms {
    @wander_to(room, edit rng)
    wishes = wishes_in(@type_in("Ann", "look"))
    if not wishes.is_empty() { return (room, wishes) }
  }

  panic("there's no door")
}

// A thing in some room, with the sights of it that have been noted.
data Clue { room: Text, sights: Set<Text> = Set() }

// Has a doll hold one of the door's wishes true, and notes what the other rooms can then show.
// Returns the things that are left with the fewest states.
fn Session.investigate(
  edit self,
  rooms: [Text],
  door_room: Str,
  wish: Str,
  edit rng: Rng,
) -> List<Clue> {
  var clues = Map<Text, Clue>()
  for _ in 0..50 {
    @wander_to(door_room, edit rng)
    @blink_until(wish)
    _ = @type_in("Ann", "drop")
    for room in rooms.filter(room => room != door_room) {
      @wander_to(room, edit rng)
      for sight in columns_in(@type_in("Ann", "blink")) + columns_in(@type_in("Ann", "blink")) {
        clues.get_or_insert("{room} {sight.cut(' ').0}", Clue { room }).sights.add(sight)
      }
    }

    @wander_to(door_room, edit rng)
    _ = @type_in("Ann", "take")
  }

  fewest = clues.values().map(clue => clue.sights.size).min()
  clues.values().filter(clue => clue.sights.size == fewest)
}

test "a lone dreamer can discover the laws of six dreams in a row" {
  set_time_limit(120s)
  var session = Session.new(["Ann"], seed: each(1, 2, 3)), rng = random.new(0)
  for depth in 1..=6 {
    map = session.type_in("Ann", "map")
    rooms: List<Text> = Room.all.filter(room => map.contains(room.name)).map(room => copy room.name)
    (door_room, wishes) = session.read_door(rooms, edit rng)
    clues = wishes.flat_map(wish => session.investigate(rooms, door_room, wish, edit rng))
    for clue in clues {
      session.wander_to(clue.room, edit rng)
      session.blink_until(clue.sights.keys()[0])
      expect session.type_in("Ann", "drop").starts_with("Ann leaves a doll")
    }

    session.wander_to(door_room, edit rng)
    expect session.type_in("Ann", "enter").contains("~~~ Dream {depth + 1} ~~~")
  }
}
