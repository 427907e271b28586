// Plays the clients of the real server, on a simulated network and clock. A connection goes by its
// player's name, opens when it's first used, and stays open until they hang up.
import net
import server/listener
import server/scenarios { close, wait, write_bytes }
import /src/main
import /src/prose
import /src/hub { Shared }
import /src/talk

pub const too_long = "That line is too long. Try a shorter one.\n"

// Starts the server on seed 1. These players have joined, and have nothing left to read.
pub fn with_server(players: [Str], scene: fn()) {
  scenarios.run(main.main, settings: ["--listen", "127.0.0.1:8090", "--seed", "1"], () => {
    for name in players { _ = join(name) }
    for name in players { _ = receive(name) }
    scene()
  })
}

// Makes up this many different names, of which the first is "x".
pub fn many_names(count: Size) -> List<Text> {
  List.filled_by(count, i => "{"x".repeat(1 + i / 5)}{"y".repeat(i % 5)}")
}

// Reads the greeting, gives the name, and returns the welcome.
pub fn join(name: Str) -> Text {
  _ = receive(name)
  type_in(name, name)
}

// Types each of these comma-separated lines in turn, and returns what arrives after the last. This
// is the usual way to play.
pub fn type_in(name: Str, lines: Str) -> Text {
  var reply = ""
  for line in lines.split(',') { reply = send_raw(name, "{line}\n") }
  reply
}

// Sends just these bytes, and returns what arrives within a second. This is for tests where the
// bytes matter, as with half a line, a CR, or several lines at once.
pub fn send_raw(name: Str, bytes: Str) -> Text { write_bytes(name, bytes, 1s).bytes().utf8_lossy() }

pub fn receive(name: Str) -> Text { send_raw(name, "") }

// Drops a connection, and then pauses so that the server has noticed.
pub fn hang_up(name: Str, pause: Duration = 1s) {
  close(name)
  if pause > 0s { wait(pause) }
}

// Starts a server where Slow has joined Ann, left unread nearly all the 64 KB that a connection
// holds, and earned a burst. The scene is given Slow's connection.
pub fn with_slow_reader(scene: fn(net.Conn)) {
  scenarios.run(serve_patiently, () => {
    _ = join("ann")
    slow = net.connect("127.0.0.1", scenarios.port)
    slow.add("slow\n{"help\n".repeat(63_000 / prose.help.size)}".bytes)
    wait(20s)
    expect receive("ann") == "Slow falls asleep and joins the dream.\n"
    scene(slow)
  })
}

// On a real network, each byte that a client reads starts the listener's write timeout again, so a
// trickle never meets it. The simulated one doesn't do that, so this server has no write timeout.
fn serve_patiently() -> u8 {
  with Shared = hub.new(1) {
    has_listened = listener.serve(
      "127.0.0.1",
      scenarios.port,
      listener.Options { ..talk.options, write_timeout: forever },
      _ => {},
      connection => talk.handle_connection(edit connection),
      talk.send_goodbye,
    )
    if has_listened { 0 } else { 1 }
  }
}
