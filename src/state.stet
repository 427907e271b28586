// The state that all connections share. A command and the messages that it causes are one change,
// so every player hears of things in the order in which they happened.
import shared_state { SharedState, Table, Tx, Visitor }
import tasks
import ./command { Command }

pub const max_unsent_size = 64 << 10
const mail_arrived = tasks.Notify.new()

pub shared port Shared = SharedState<State>

// What a player has yet to be sent. Once it has overflowed, their connection has to end.
pub data Outbox { unsent: Text = "", has_overflowed: Bool = false }

pub type State { outboxes: Table<Text, Outbox> = Table() }

fn State.visit_tables(edit self, edit visitor: Visitor) { @outboxes.visit(edit visitor) }

pub fn new() -> SharedState<State> { shared_state.new(State {}, State.visit_tables) }

// Is woken whenever this player's outbox changes.
pub fn mail_for(name: Str) -> tasks.Notify { mail_arrived.derive_from_text(name) }

// Returns false if the name is taken.
pub fn State.join(edit self, edit tx: Tx, name: Str) -> Bool {
  if @outboxes.has(name) { return false }
  @outboxes.put(name, Outbox {})
  @deliver(edit tx, @outboxes.keys(), "{name} falls asleep and joins the dream.")
  true
}

pub fn State.leave(edit self, edit tx: Tx, name: Str) {
  @outboxes.remove(name)
  @deliver(edit tx, @outboxes.keys(), "{name} wakes up and is gone.")
}

pub fn State.play(edit self, edit tx: Tx, name: Str, command: Command) {
  match command {
    :say(words) => @deliver(edit tx, @outboxes.keys(), "{name} says: {words}")
    :quit => @deliver(edit tx, [name], "You wake up.")
    :unknown => @deliver(edit tx, [name], "The dream doesn't understand.")
    :nothing => {}
  }
}

fn State.deliver(edit self, edit tx: Tx, names: [Text], text: Str) {
  for name in names {
    edit outbox = @outboxes.at_to_edit(name)
    if outbox.has_overflowed { continue }
    if outbox.unsent.size + text.size >= max_unsent_size {
      outbox = Outbox { has_overflowed: true }
    } else {
      outbox.unsent.add("{text}\n")
    }

    tx.wake_all(mail_for(name))
  }
}

pub fn State.has_mail(self, name: Str) -> Bool { @outboxes.at(name) != Outbox {} }

pub fn State.collect_mail(edit self, name: Str) -> Outbox {
  replace(edit @outboxes.at_to_edit(name), Outbox {})
}
