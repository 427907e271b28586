// Fills the built server with as many players as it takes, who all flood it at once.
// The program's path is in PROGRAM, and a free port in PORT.
import exec
import net
import settings
import tasks
import /src/floor_plan { Room }

const max_players = 200

fn name_of(player: Int) -> Text {
  "P{Char(u8('a' + player / 26))}{Char(u8('a' + player % 26))}"
}

// Reads until a marker has arrived this many times, and returns all that was read.
fn read_until(client: net.Conn, marker: Str, times: Int = 1) -> Text {
  var text = ""
  while text.count(marker) < times {
    text.add((client.next() else panic("closed while waiting for {marker}")).utf8_lossy())
  }

  text
}

fn flood(edit clients: List<net.Conn>, lines: Str, times: Int, marker: Str) {
  _ = tasks.sleep(1.5s)  // Everyone earns a whole burst first.
  for client in clients { client.add(lines.repeat(times).bytes) }
  tasks.each(edit clients, (_, client) => _ = read_until(client, marker, times * max_players))
}

fn main() {
  program = Env.get("PROGRAM") else panic("PROGRAM isn't set")
  port = settings.port("PORT") else panic("PORT isn't set")

  // The server gets only what README.md says that a full house needs.
  launch = `ulimit -n 320 && STET_MEMORY=800M exec "$0" "$@"`
  command =
    exec.any_program("/bin/sh", ["-c", launch, copy Str(program), "--listen", "127.0.0.1:{port}"])
  :started(server) = exec.start(command, exec.Start { output: :pipe, error: :inherit })
    else panic("the server didn't start")
  if Exec.stream(server, :output)?.next() is none { panic("the server didn't start") }

  var clients = List<net.Conn>(), halls = Set<Text>()
  for player in 0..max_players {
    client = net.connect("127.0.0.1", port)
    client.add("{name_of(player)}\n".bytes)
    clients.push(client)
  }

  for client in clients {
    welcome = read_until(client, "You can go")
    halls.add(welcome.lines().filter(line => line.starts_with("  The ")).join("\n"))
  }

  if halls.size != 1 or halls.has("") { panic("the players didn't all see the same hall") }
  _ = read_until(net.connect("127.0.0.1", port), "The house is full.")

  // Nobody who keeps reading may be dropped, or miss a line.
  flood(edit clients, "share\n", 20, " sees in the hall: ")
  flood(edit clients, "blink\nwho\nsay {"z".repeat(507)}!\n", 3, "z!\n")

  // Nor while they all fill the notebook, and read it.
  flood(edit clients, "e\nb\nw\nw\nb\nn\nb\ns\nnotes\nsay noted!\n", 2, "noted!\n")

  // Nor while they all walk through each other's rooms.
  tour = Room.all.map(room => "go to the {room.name}\n").join("")
  flood(edit clients, "{tour}say walked!\n", 2, "walked!\n")

  // One sends a line that's far more than a connection may hold, and another is heard meanwhile.
  (talker, rambler, piece) = (0, 1, "z".repeat(1 << 20))
  for _ in 0..20 {
    for _ in 0..10 { clients[rambler].add(piece.bytes) }
    clients[talker].add("say still here!\n".bytes)
    for player in [talker, rambler] { _ = read_until(clients[player], "still here!\n") }
  }

  clients[rambler].add("\n".bytes)
  _ = read_until(clients[rambler], "Try a shorter one.")

  // Nobody is dropped when they all send lines that are too long.
  flood(edit clients, "say {piece}\nsay shorter!\n", 1, "shorter!\n")

  if exec.stop(server, :term, 10s) is not :exited(0) { panic("the server didn't stop cleanly") }
}
