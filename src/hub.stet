// All that the connections share, which is the house and each player's outbox. A command and the
// messages that it causes are one change, so every player hears of things in the order in which
// they happened.
import shared_state { Queue, SharedState, Table, Tx, Visitor }
import tasks
import ./command { Command }
import ./game { Message }
import ./house { House }

// This has to hold all that a full house can say in a burst and a further second at talk.stet's
// pace, since that may come before a connection has had its turn to send.
pub const max_unsent_size = 1 << 20
const mail_arrived = tasks.Notify.new()

pub shared port Shared = SharedState<Hub>

// What a player has yet to be sent. Messages that go to many players are shared between them.
type Outbox { messages: Queue<Frozen<Text>> = Queue(), size: Int = 0 }

fn Outbox.visit_tables(edit self, edit visitor: Visitor) { @messages.visit(edit visitor) }

// Once this is true, messages are being lost, so the player's connection has to end.
fn Outbox.has_overflowed(self) -> Bool { @size > max_unsent_size }

pub type Hub { house: House, outboxes: Table<Text, Outbox> = Table() }

fn Hub.visit_tables(edit self, edit visitor: Visitor) {
  @outboxes.visit_with_rows(edit visitor, Outbox.visit_tables)
}

pub fn new(seed: u64) -> SharedState<Hub> {
  shared_state.new(Hub { house: House.new(seed) }, Hub.visit_tables)
}

// Is woken whenever this player's outbox changes.
pub fn mail_for(name: Str) -> tasks.Notify { mail_arrived.derive_from_text(name) }

// Returns false if the name is taken. One who has quit keeps theirs until their mail has been sent.
pub fn Hub.join(edit self, edit tx: Tx, name: Str) -> Bool {
  if @outboxes.has(name) { return false }
  messages = game.join(edit @house, name) else return false
  @outboxes.put(name, Outbox {})
  @deliver(edit tx, messages)
  true
}

// Frees a player's name as their connection ends. They leave the house in one of two ways:
// - If they type `quit`, they leave as `game.quit` carries it out, which ends the dream if they
//   were the last. Their outbox stays until their last replies are sent, and this then only removes
//   it.
// - If they go in any other way, as by silence or a lost connection, they leave here, and the dream
//   is kept.
// Either way, `game.wake_up` takes them out by `House.leave`, and tells the others.
pub fn Hub.disconnect(edit self, edit tx: Tx, name: Str) {
  @outboxes.remove(name)
  if not @house.dreamers.has(name) { return }
  messages = game.wake_up(edit @house, name)
  @deliver(edit tx, messages)
}

pub fn Hub.play(edit self, edit tx: Tx, name: Str, command: Command) {
  messages = game.play(edit @house, name, command)
  @deliver(edit tx, messages)
}

fn Hub.deliver(edit self, edit tx: Tx, messages: [Message]) {
  for message in messages {
    text: Frozen<Text> = Frozen.of("{message.text}\n")
    for name in message.to {
      edit outbox = @outboxes.at_to_edit(name)
      if outbox.has_overflowed() { continue }
      outbox.messages.push_back(text)
      outbox.size += text.size
      tx.wake_all(mail_for(name))
    }
  }
}

pub fn Hub.has_mail(self, name: Str) -> Bool { @outboxes.at(name).size > 0 }

// Empties a player's outbox. Returns none if it has overflowed.
pub fn Hub.collect_mail(edit self, name: Str) -> Text? {
  edit outbox = @outboxes.at_to_edit(name)
  if outbox.has_overflowed() { return none }
  var mail = ""
  while outbox.messages.pop_front() is some(text) { mail.add(text) }
  outbox.size = 0
  mail
}
