// The state that all connections share. A command and the messages that it causes are one change,
// so every player hears of things in the order in which they happened.
import shared_state { Queue, SharedState, Table, Tx, Visitor }
import tasks
import ./command { Command }
import ./game { Message }
import ./house { House }

// This has to hold all that a full house can say in a burst and a further second at talk.stet's
// pace, since that may come before a connection has had its turn to send.
pub const max_unsent_size = 1 << 20
const mail_arrived = tasks.Notify.new()

pub shared port Shared = SharedState<State>

// What a player has yet to be sent. Messages that go to many players are shared between them.
type Outbox { messages: Queue<Frozen<Text>> = Queue(), size: Int = 0 }

fn Outbox.visit_tables(edit self, edit visitor: Visitor) { @messages.visit(edit visitor) }

// Once this is true, messages are being lost, so the player's connection has to end.
fn Outbox.has_overflowed(self) -> Bool { @size > max_unsent_size }

pub type State { house: House, outboxes: Table<Text, Outbox> = Table() }

fn State.visit_tables(edit self, edit visitor: Visitor) {
  @outboxes.visit_with_rows(edit visitor, Outbox.visit_tables)
}

pub fn new(seed: u64) -> SharedState<State> {
  shared_state.new(State { house: House.new(seed) }, State.visit_tables)
}

// Is woken whenever this player's outbox changes.
pub fn mail_for(name: Str) -> tasks.Notify { mail_arrived.derive_from_text(name) }

// Returns false if the name is taken. One who has quit keeps theirs until their mail has been sent.
pub fn State.join(edit self, edit tx: Tx, name: Str) -> Bool {
  if @outboxes.has(name) { return false }
  messages = game.join(edit @house, name) else return false
  @outboxes.put(name, Outbox {})
  @deliver(edit tx, messages)
  true
}

// Ends a player's connection. If they've quit, they have left the house already.
pub fn State.leave(edit self, edit tx: Tx, name: Str) {
  @outboxes.remove(name)
  if not @house.dreamers.has(name) { return }
  messages = game.leave(edit @house, name)
  @deliver(edit tx, messages)
}

pub fn State.play(edit self, edit tx: Tx, name: Str, command: Command) {
  messages = game.play(edit @house, name, command)
  @deliver(edit tx, messages)
}

fn State.deliver(edit self, edit tx: Tx, messages: [Message]) {
  for message in messages {
    text: Frozen<Text> = Frozen.of("{message.text}\n")
    for name in message.to {
      edit outbox = @outboxes.at_to_edit(name)
      if outbox.has_overflowed() { continue }
      outbox.messages.push_back(text)
      outbox.size += text.size
      tx.wake_all(mail_for(name))
    }
  }
}

pub fn State.has_mail(self, name: Str) -> Bool { @outboxes.at(name).size > 0 }

// Empties a player's outbox. Returns none if it has overflowed.
pub fn State.collect_mail(edit self, name: Str) -> Text? {
  edit outbox = @outboxes.at_to_edit(name)
  if outbox.has_overflowed() { return none }
  var mail = ""
  while outbox.messages.pop_front() is some(text) { mail.add(text) }
  outbox.size = 0
  mail
}
