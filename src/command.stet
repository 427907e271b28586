// Reads what players type.
import ./floor_plan { Direction, Room }
import ./notebook { Hunch }
import ./things { Kind, Sight, State, Thing }

pub const max_name_size = 16
pub const max_line_size = 512  // in bytes, without the line ending

pub type Command =
  | look
  | blink
  | close_eyes
  | open_eyes
  | go(Direction)
  | go_to(Room)
  | enter
  | drop_doll
  | take_doll
  | map
  | who
  | say(Text)
  | share
  | notes
  | notes_on(Sight?)  // This is none if no dream could have such a sight.
  | guess(Hunch?)     // So is this.
  | forget(Int?)      // This is none if the number is too large for any guess to have.
  | help
  | quit
  | nothing
  | unknown
  | dropped_line  // This stands for a line that was too long to read.

// A name is letters alone, so it can't pass for a message. "ann" and "ANN" are both Ann.
pub fn parse_name(line: [u8]) -> Text? {
  name = try line.trim().utf8()
  if not (1 <= name.size <= max_name_size and name.bytes.all(byte => byte.is_letter())) {
    return none
  }

  name[..1].upper_ascii() + name[1..].lower_ascii()
}

pub fn parse(line: [u8]) -> Command {
  text = line.trim().utf8() else return :unknown

  // A control character in someone's speech could redraw the other players' screens.
  if text.char_list().any(char => char.is_unsafe_to_print()) { return :unknown }

  if text.cut(' ') is (verb, some(words)) and verb.lower_ascii() == "say" {
    return :say(words.trim())
  }

  lowered = text.lower_ascii()
  words = lowered.words().list()
  match words {
    [] => :nothing
    ["look" | "l" | "read" | "examine", ..] => :look
    ["blink" | "b"] => :blink
    ["close"] | ["close", "eyes"] => :close_eyes
    ["open"] | ["open", "eyes"] => :open_eyes
    ["enter"] | ["enter" | "open" | "go", "door"] => :enter
    ["drop"] | ["drop", "doll"] => :drop_doll
    ["take"] | ["take" | "get", "doll"] => :take_doll
    ["share"] => :share
    ["notes"] => :notes
    ["notes", ..] => :notes_on(parse_sight(words[1..]))
    ["guess", ..] if words.find("means") is some(at) =>
      :guess(parse_hunch(words[1..at], words[at + 1..]))
    ["forget", number] if is_whole_number(number) => :forget(number.to_int())
    ["map" | "m"] => :map
    ["who"] => :who
    ["help" | "?"] => :help
    ["quit"] => :quit
    ["go", place] | [place] => parse_place(place)
    ["go", "to", room] | ["go", "to", "the", room] => parse_room(room)
    else => :unknown
  }
}

fn parse_place(word: Str) -> Command {
  for direction in Direction.all {
    if word == direction.name or word == direction.name[..1] { return :go(direction) }
  }

  parse_room(word)
}

fn parse_room(word: Str) -> Command { :go_to(Room.from_name(word) else return :unknown) }

fn parse_sight(words: [Str]) -> Sight? {
  [room, kind, ..] = words else return none
  thing = Thing { room: try Room.from_name(room), kind: try Kind.from_name(kind) }
  Sight { thing, state: try parse_state(thing.kind, words[2..]) }
}

fn parse_state(kind: Kind, words: [Str]) -> State? { try kind.states.find(words.join(" ")) }

// Takes the words before `means`, and those after it.
fn parse_hunch(first: [Str], second: [Str]) -> Hunch? {
  or_at = second.find("or")
  Sight { thing, state } = try parse_sight(second[..(or_at else second.size)])
  other = if or_at is some(at) { try parse_state(thing.kind, second[at + 1..]) } else { state }
  Hunch { given: try parse_sight(first), thing, low: min(state, other), high: max(state, other) }
}

fn is_whole_number(word: Str) -> Bool {
  digits = word.trim_prefix("-")
  not digits.is_empty() and digits.bytes.all(byte => byte.is_digit())
}

expect parse_name(" aNN ") == "Ann"
expect parse_name("a".repeat(16)) is not none
expect parse_name(each("", "ann lee", "ann:", "zoë", "a".repeat(17))) is none
expect parse("SAY  Hello, Zoë ") == :say("Hello, Zoë")
expect parse(each("say", "say a\rBob says: b", "say \u{1b}[2J", "quit now")) == :unknown
expect parse(each("n", "North", "go n", "go  NORTH")) == :go(:north)
expect parse(each("attic", "go attic", "go to attic", "Go  To The ATTIC")) == :go_to(:attic)
expect parse(each("go", "go home", "north pole")) == :unknown
expect parse("go {each("to", "to the", "to north", "to the door", "the attic")}") == :unknown
expect parse(each("l", "look at the clock", "read door")) == :look
expect parse(each("enter", "open door", "go door")) == :enter
expect parse(each("take", "get doll")) == :take_doll
expect parse(each("help", "?")) == :help
expect parse([0xff]) == :unknown

expect parse(
  each("notes hall", "notes hall clock", "notes hall clock lit", "notes hall rose in bud now")
) == :notes_on(none)

expect parse("NOTES Hall  clock AT  six")
  == :notes_on(Sight { thing: Thing { room: :hall, kind: :clock }, state: 2 })

expect parse(
  each("guess", "guess hall clock at six", "forget", "forget it", "forget -", "forget 1 2")
) == :unknown

expect parse("guess means") == :guess(none)

expect parse(
  "guess hall rose in bud means attic candle {each("", "or lit", "lit or", "lit or ajar", "lit or lit or lit")}"
) == :guess(none)

expect parse("Forget 07") == :forget(7) and parse("forget {"9".repeat(30)}") == :forget(none)
