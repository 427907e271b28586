// The state that all connections share. A command and the messages that it causes are one change,
// so every player hears of things in the order in which they happened.
import shared_state { SharedState, Table, Tx, Visitor }
import tasks
import ./command { Command }
import ./game { Message }
import ./house { House }

pub const max_unsent_size = 64 << 10
const mail_arrived = tasks.Notify.new()

pub shared port Shared = SharedState<State>

// What a player has yet to be sent. Once it has overflowed, their connection has to end.
pub data Outbox { unsent: Text = "", has_overflowed: Bool = false }

pub type State { house: House, outboxes: Table<Text, Outbox> = Table() }

fn State.visit_tables(edit self, edit visitor: Visitor) { @outboxes.visit(edit visitor) }

pub fn new(seed: u64) -> SharedState<State> {
  shared_state.new(State { house: House.new(seed) }, State.visit_tables)
}

// Is woken whenever this player's outbox changes.
pub fn mail_for(name: Str) -> tasks.Notify { mail_arrived.derive_from_text(name) }

// Returns false if the name is taken.
pub fn State.join(edit self, edit tx: Tx, name: Str) -> Bool {
  messages = game.join(edit @house, name) else return false
  @outboxes.put(name, Outbox {})
  @deliver(edit tx, messages)
  true
}

pub fn State.leave(edit self, edit tx: Tx, name: Str) {
  @outboxes.remove(name)
  messages = game.leave(edit @house, name)
  @deliver(edit tx, messages)
}

pub fn State.play(edit self, edit tx: Tx, name: Str, command: Command) {
  messages = game.play(edit @house, name, command)
  @deliver(edit tx, messages)
}

fn State.deliver(edit self, edit tx: Tx, messages: [Message]) {
  for message in messages {
    for name in message.to {
      @outboxes.at_to_edit(name).add_line(message.text)
      tx.wake_all(mail_for(name))
    }
  }
}

fn Outbox.add_line(edit self, text: Str) {
  if @has_overflowed or @unsent.size + text.size >= max_unsent_size {
    self = Outbox { has_overflowed: true }
  } else {
    @unsent.add("{text}\n")
  }
}

pub fn State.has_mail(self, name: Str) -> Bool { @outboxes.at(name) != Outbox {} }

pub fn State.collect_mail(edit self, name: Str) -> Outbox {
  replace(edit @outboxes.at_to_edit(name), Outbox {})
}
