// Handles one connection: asks for a name, and then passes commands in and messages out.
import net
import rate_limit { Bucket, BucketLimit }
import shared_state
import tasks
import server/listener { Connection, EndReason }
import ./command { Command, max_line_size }
import ./hub { Shared }
import ./prose

// A player who has walked away from the keyboard mustn't hold a room still forever.
const max_silence = 15m

// Faster lines wait their turn, so that one player's flood can't overflow the others' outboxes.
// A line takes one turn, and one more for each whole `bytes_per_turn` in it.
const pace = BucketLimit { n: 10, per: 1s, burst: 15 }
const bytes_per_turn = 64

// A connection may be sending a whole outbox's worth of mail while its outbox fills again, so this
// is 2 MiB. The listener gives connections only half of the memory limit, so README.md asks for 4
// MiB for each, or 800 MiB for a full house.
const memory_per_connection = 2 * hub.max_unsent_size

pub const options: listener.Options = listener.Options {
  max_connections: 200,
  idle_timeout: max_silence,
  shutdown_timeout: 4s,
  files_per_connection: 0,
  memory_per_connection,
  limits: tasks.Limits { cpu: :per_slice(10s), memory: 32 << 20 },
}

// However the connection ends, dropping this tells the hub. `Hub.disconnect` says what follows.
unique type Presence { name: Text } cleanup end_presence(name)

fn end_presence(name: Str) {
  shared_state.change(Shared, (hub, tx) => hub.disconnect(edit tx, name))
}

// A player's outbox has overflowed, so they've missed some of what happened.
type FellBehind {}

// Keeps a connection from sending lines too often, or too seldom.
type Timing { allowance: Bucket, last_line_at: MonotonicTime }

// A connection has to earn its burst, or a player could get a new one just by reconnecting.
fn Timing.new() -> Timing {
  now = Clock.monotonic()
  var allowance = Bucket.full(pace, now)
  _ = allowance.try_take_many(pace, now, pace.burst) catch _ { panic("a full bucket has a burst") }
  Timing { allowance, last_line_at: now }
}

pub fn handle_connection(edit connection: Connection) {
  // These are its only ways to wait for the client, and main.stet claims that each is under the
  // limit on silence.
  claim never uses network.io except [
    Connection.send,
    flush_without_limit,
    Connection.read_line,
    Connection.read_line_or,
  ]

  var timing = Timing.new()
  send_line(edit connection, timing, prose.banner)
  presence = admit(edit connection, edit timing)
  converse(edit connection, edit timing, presence)

  // When the talk ends with input unread, replies may still be held back. The listener would send
  // those with no limit on silence, so they're sent here.
  flush(edit connection, timing)
}

// Asks for a name until it gets one that's free.
fn admit(edit connection: Connection, edit timing: Timing) -> Presence {
  loop {
    send_line(edit connection, timing, prose.name_prompt)
    name = read_name(edit connection, edit timing) else {
      send_line(edit connection, timing, prose.bad_name)
      continue
    }

    if shared_state.change(Shared, (hub, tx) => hub.join(edit tx, name)) {
      return Presence { name }
    }

    send_line(edit connection, timing, prose.name_taken(name))
  }
}

// Returns none if the line isn't a name. Only here does a line that's too long end the connection.
fn read_name(edit connection: Connection, edit timing: Timing) -> Text? {
  connection.mark_idle()
  line = limit_silence(timing, () => connection.read_line(max_line_size)) catch EndReason.too_long {
    flush(edit connection, timing)  // As in handle_connection, replies may still be held back.
    fail EndReason.too_long
  }

  wait_for_turn(edit connection, edit timing, line.size)
  command.parse_name(line)
}

// Carries out a player's commands until they quit or fall behind. It takes their presence, so they
// have left the dream by the time that it ends.
fn converse(edit connection: Connection, edit timing: Timing, take presence: Presence) {
  {
    loop {
      order = read_command(edit connection, edit timing, presence.name)
      shared_state.change(Shared, (hub, tx) => hub.play(edit tx, presence.name, order))
      if order is :quit { break }
    }

    send_mail(edit connection, timing, presence.name)
  } catch FellBehind(_) {
    send_line(edit connection, timing, prose.fell_behind)
  }
}

// Waits for a dreamer's next line, and then for its turn. One that's too long is dropped, and takes
// as many turns as the longest that's allowed.
fn read_command(edit connection: Connection, edit timing: Timing, name: Str) -> Command {
  line = read_line_sending_mail(edit connection, timing, name) catch EndReason.too_long {
    drop_line(edit connection, timing, name)
    wait_for_turn(edit connection, edit timing, max_line_size)
    return :dropped_line
  }

  wait_for_turn(edit connection, edit timing, line.size)
  command.parse(line)
}

// Drops a line as it arrives, until what's left of it is short enough to read and ignore. The
// listener's `skip_line` would leave the player's mail to pile up meanwhile.
fn drop_line(edit connection: Connection, timing: Timing, name: Str) {
  loop {
    connection.skip(connection.buffered().find_or_end('\n'))
    _ = read_line_sending_mail(edit connection, timing, name) catch EndReason.too_long { continue }
    return
  }
}

// Sends a dreamer the mail that's waiting, and any more that comes before their next line does.
fn read_line_sending_mail(edit connection: Connection, timing: Timing, name: Str) -> List<u8> {
  loop {
    send_mail(edit connection, timing, name)
    connection.mark_idle()
    input = limit_silence(
      timing,
      () => connection.read_line_or(
        max_line_size,
        hub.mail_for(name),
        () => shared_state.read(Shared, hub => hub.has_mail(name)),
      ),
    )
    if take input is some(line) { return line }
  }
}

fn send_mail(edit connection: Connection, timing: Timing, name: Str) {
  mail = shared_state.change(Shared, (hub, _) => hub.collect_mail(name)) else fail FellBehind {}
  send(edit connection, timing, mail)
}

fn send_line(edit connection: Connection, timing: Timing, line: Str) {
  send(edit connection, timing, "{line}\n")
}

fn send(edit connection: Connection, timing: Timing, text: Str) {
  limit_silence(timing, () => connection.send(text))
}

fn flush(edit connection: Connection, timing: Timing) {
  limit_silence(timing, () => flush_without_limit(edit connection))
}

// This gives claims a name for our own flushes, as the listener calls `Connection.flush` too.
fn flush_without_limit(edit connection: Connection) { connection.flush() }

// The listener's timeouts start again at every byte, so they never end a line that trickles in, or
// output that trickles out.
fn limit_silence<T>(timing: Timing, wait: fn() -> T fails EndReason) -> T {
  time_left = timing.last_line_at + max_silence - Clock.monotonic()
  if time_left <= 0s { fail EndReason.idle }
  tasks.limit_waits(time_left, () => wait())
}

// Notes that a line has been read, and waits until it may be carried out.
fn wait_for_turn(edit connection: Connection, edit timing: Timing, line_size: Size) {
  timing.last_line_at = Clock.monotonic()
  turns = 1 + line_size / bytes_per_turn
  loop {
    decision = timing.allowance.try_take_many(pace, Clock.monotonic(), turns) catch _ {
      panic("the longest line takes fewer turns than a burst has")
    }

    :wait(delay) = decision else return
    flush(edit connection, timing)
    if listener.is_draining() or tasks.sleep(delay) is not :woke { fail EndReason.draining }
  }
}

// The listener calls this whenever a connection ends, unless handle_connection returned normally.
pub fn send_goodbye(socket: net.Conn, reason: EndReason) {
  farewell = match reason {
    :full => prose.house_full
    :draining => prose.shutdown
    :idle => prose.silent_too_long
    :too_long => prose.name_too_long  // Only `read_name` lets this through.
    :stopped(_) | :closed | :aborted => return
  }

  _ = Net.write(socket, "{farewell}\n")
}
