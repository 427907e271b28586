// Plays the game by its text, with no server. Most tests of its rules need no more than this.
import /src/command
import /src/game { Message }
import /src/house { House }

// A house, with what each of its players has been told and hasn't read yet.
pub type Session { pub house: House, unread: Map<Text, List<Text>> = Map() }

// Starts a seed's first dream. These players have joined, and have nothing left to read.
pub fn Session.new(names: [Str], seed: u64 = 1) -> Session {
  var house = House.new(seed)
  for name in names { _ = game.join(edit house, name) }
  Session { house }
}

// Returns what the newcomer is told.
pub fn Session.join(edit self, name: Str) -> Text {
  messages = game.join(edit @house, name) else panic("{name} is here already")
  @deliver(messages)
  @heard_by(name)
}

// Types each of these comma-separated lines, and returns what the last one tells the player.
pub fn Session.type_in(edit self, name: Str, lines: Str) -> Text {
  for line in lines.split(',') {
    _ = @heard_by(name)
    messages = game.play(edit @house, name, command.parse(line))
    @deliver(messages)
  }

  @heard_by(name)
}

fn Session.deliver(edit self, messages: [Message]) {
  for message in messages {
    for receiver in message.to { @unread.get_or_insert(receiver, []).push(message.text) }
  }
}

// Reads all that this player has yet to read.
pub fn Session.heard_by(edit self, name: Str) -> Text {
  (@unread.swap_remove(name) else []).join("\n")
}

// Reads all that anyone has yet to read, as in "Bob: Ann leaves for the study.", in order of who
// was told.
pub fn Session.news(edit self) -> List<Text> {
  @unread.keys().sorted().map(name => "{name}: {@heard_by(name)}")
}

// Returns the different things that the player sees in many blinks.
pub fn Session.blinks(edit self, name: Str) -> Set<Text> {
  var seen = Set<Text>()
  for _ in 0..100 { seen.add(@type_in(name, "blink")) }
  seen
}
