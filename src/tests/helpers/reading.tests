// Picks the game's text apart, as a player would. It shares no code with what writes that text.

// Returns what comes before these words, and what comes after them.
pub fn split_at(text: Str, words: Str) -> (Text, Text) {
  (before, some(after)) = text.cut_text(words) else panic("no {words} in {text}")
  (before, after)
}

// Lists the things in a room's description, as in "clock at six".
pub fn things_in(look: Str) -> List<Text> {
  lines =
    look.lines().filter(line => line.starts_with("  The ") and not line.contains("white door"))
  lines.map(line => {
    without_is(line.trim_prefix("  The ").strip_suffix(".") else panic("no full stop in {line}"))
  })
}

// Lists what the carving in a room's description asks for, as in "clock at nine". That's nothing,
// unless the door is there and shut.
pub fn wishes_in(look: Str) -> List<Text> {
  carving = look.cut_text("I open when the ").1 else return []
  split_at(carving, ",\n").0.split_text("\n    and the ").map(wish => without_is(wish))
}

fn without_is(statement: Str) -> Text {
  (thing, state) = split_at(statement, " is ")
  "{thing} {state}"
}

// Lists the columns of the reply to a `blink`, as in "clock at six" or "door shut".
pub fn columns_in(blink: Str) -> List<Text> { blink.split('|').map(cell => copy cell.trim()) }

// Lists the sights in the reply to a `share`, as in "hall clock at six".
pub fn sights_in(share: Str) -> List<Text> {
  (room, columns) = split_at(split_at(share, " sees in the ").1, ": ")
  columns_in(columns).map(column => "{room} {column}")
}

// These take a sight as players type it, as in "hall clock at six".

pub fn room_of(sight: Str) -> Text { sight.cut(' ').0 }

pub fn thing_of(sight: Str) -> Text { sight.words().list()[..2].join(" ") }

pub fn state_of(sight: Str) -> Text { sight.words().list()[2..].join(" ") }
