// Puts what a player may know into words.
import ./floor_plan { Direction, Room, columns }
import ./house { House, Refusal }

pub const help = """
  look          describe your room
  go ROOM       walk to the next room (or just n, e, s, w)
  map           draw the house
  who           list the dreamers
  say WORDS     talk to everyone
  quit          wake up
  """

pub table refusal(reason: Refusal) -> Str { :no_archway => "No archway leads there from here." }

// Joins words as in "a, b and c".
pub fn listed(words: [Text]) -> Text {
  last = words.last() else return ""
  if words.size == 1 { last } else { "{words[..words.size - 1].join(", ")} and {last}" }
}

expect listed(["a"]) == "a" and listed(["a", "b", "c"]) == "a, b and c"

pub fn surroundings(house: House, name: Str) -> Text {
  room = house.dreamer(name).room
  var lines: List<Text> = ["== The {room.name} ==", room.mood]
  company =
    house.dreamers.keys().filter(other => other != name and house.dreamer(other).room == room)
  if not company.is_empty() { lines.push("With you: {listed(company)}.") }
  lines.push(archways(house, room))
  lines.join("\n")
}

fn archways(house: House, room: Room) -> Text {
  ways = Direction.all.filter_map(
    direction => "{direction.name} to the {(try house.plan.beyond(room, direction)).name}"
  )
  "You can go {listed(ways)}."
}

pub fn roll_call(house: House) -> Text {
  house.dreamers.map((name, dreamer) => "{name} is in the {dreamer.room.name}.").join("\n")
}

pub fn map(house: House, name: Str) -> Text {
  here = house.dreamer(name).room
  var lines = List<Text>()
  for row in house.plan.cells.chunks(columns) {
    var above = "", across = ""
    for column, cell in row {
      if column > 0 {
        above.add("   ")
        across.add(if cell.opens_west { "---" } else { "   " })
      }

      above.add(centered(if cell.opens_north { "|" } else { "" }) + "  ")
      across.add(
        "[{centered(if cell.room == here { "@{cell.room.name}" } else { cell.room.name })}]"
      )
    }

    if not above.is_blank() { lines.push(" {above.trim_end()}") }
    lines.push(across)
  }

  lines.push("@ you")
  lines.join("\n")
}

fn centered(label: Str) -> Text {
  width = 13
  label.pad_start((width + label.size) / 2).pad_end(width)
}
