// A line of over 512 bytes is refused, and ends the connection only at the name prompt. How it
// counts for the pace and for silence is tested with those.
import server/scenarios { wait, write_bytes }
import ./helpers/clients { receive, send_raw, too_long, type_in, with_server }
import ./helpers/session { Session }

test "help says how long a line can be" {
  var session = Session.new(["Ann"])
  expect session.type_in("Ann", "help").contains("A line can be up to 512 bytes long")
}

test "a dreamer who says too much is told so, and stays where she is" with scenarios {
  with_server(["ann", "bob"], () => {
    gallery = type_in("ann", "gallery")
    _ = receive("bob")
    expect type_in("ann", "say {"夢".repeat(170)}") == too_long
    expect receive("bob") == "" and type_in("ann", "look") == gallery

    for ending in ["\n", "\r\n"] {
      said = "Ann says: {"z".repeat(508)}\n"
      expect send_raw("ann", "say {"z".repeat(508)}{ending}") == said and receive("bob") == said
      expect send_raw("ann", "say {"z".repeat(509)}{ending}") == too_long and receive("bob") == ""
    }
  })
}

test "a line of a million bytes is refused once, and the next one works" with scenarios {
  with_server(["ann"], () => {
    for _ in 0..20 { expect send_raw("ann", " ".repeat(50_000)) == "" }
    expect send_raw("ann", "quit\nsay hi\n") == "{too_long}Ann says: hi\n"
  })
}

test "a name that's too long ends the connection" with scenarios {
  with_server([], () => {
    _ = receive("ann")
    reply = write_bytes("ann", "{"z".repeat(each(513, 600))}\n", 1s)
    expect reply.bytes() == "That line is too long. You wake up.\n" and reply.is_closed()
  })
}

type NearLimit = Int where 508 <= it <= 516
type AnyLength = Int where 12 <= it <= 100_000
type Length = near_limit(NearLimit) | near_twice_limit(NearLimit) | other(AnyLength)
type Distance = Int where 0 <= it <= 1100
type Cuts = List<Distance> where it.size <= 3

// A line that would get a reply if either end of it were carried out. It's sent in pieces, which
// are cut this far from its end.
data Utterance { length: Length, is_spaced: Bool, has_cr: Bool, cuts: Cuts }

type Utterances = List<Utterance> where it.size <= 5

fn Utterance.line(self) -> Text {
  size = match @length {
    :near_limit(size) => size
    :near_twice_limit(size) => 512 + size
    :other(size) => size
  }

  "say a{(if @is_spaced { " " } else { "z" }).repeat(size - 9)}quit"
}

test "whatever its length and pieces, a line is said whole or refused once, and nothing is missed" (
  utterances: Utterances,
) with scenarios {
  set_time_limit(120s)
  with_server(["ann", "bob"], () => {
    for utterance in utterances {
      line = utterance.line()
      var rest = "{line}{if utterance.has_cr { "\r\n" } else { "\n" }}"
      for cut in utterance.cuts.sorted().reversed() {
        at = max(rest.size - 1 - cut, 0)
        expect send_raw("ann", rest[..at]) == ""
        expect type_in("bob", "say hm") == "Bob says: hm\n" and receive("ann") == "Bob says: hm\n"
        rest = copy rest[at..]
      }

      said = if line.size <= 512 { "Ann says: {line[4..]}\n" } else { "" }
      reply = if line.size <= 512 { said } else { too_long }
      wait(2s)
      expect type_in("ann", "{rest}say next") == "{reply}Ann says: next\n"
      expect receive("bob") == "{said}Ann says: next\n"
    }
  })
}
