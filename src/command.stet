// Reads what players type.

pub const max_name_size = 16

pub type Command = say(Text) | quit | nothing | unknown

// A name is letters alone, so it can't pass for a message. "ann" and "ANN" are both Ann.
pub fn parse_name(line: [u8]) -> Text? {
  name = try line.trim().utf8()
  if not (1 <= name.size <= max_name_size and name.bytes.all(byte => byte.is_letter())) {
    return none
  }

  name[..1].upper_ascii() + name[1..].lower_ascii()
}

pub fn parse(line: [u8]) -> Command {
  text = line.trim().utf8() else return :unknown

  // A control character in someone's speech could redraw the other players' screens.
  if text.char_list().any(char => char.is_unsafe_to_print()) { return :unknown }

  (verb, rest) = text.cut(' ')
  match (verb.lower_ascii(), (rest else "").trim()) {
    ("", _) => :nothing
    ("say", words) if words != "" => :say(words)
    ("quit", "") => :quit
    else => :unknown
  }
}

expect parse_name(" aNN ") == "Ann"
expect parse_name(each("", "ann lee", "ann:", "zoë", "a".repeat(17))) is none
expect parse("SAY  Hello, Zoë ") == :say("Hello, Zoë")
expect parse(each("say", "say a\rBob says: b", "say \u{1b}[2J", "quit now")) == :unknown
expect parse([0xff]) == :unknown
