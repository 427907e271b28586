// Forcing the white door open, and stepping through it.
import tasks
import server/scenarios
import /src/house { House, dream_of }
import /src/way_out
import ./helpers/clients { receive, type_in, with_server }
import ./helpers/houses { Moves, Player, attempt }
import ./helpers/seed_one { to_door, to_first_post, to_second_post }

test "two friends force the door, and a third takes everyone through" {
  var session = seed_one.with_posts_held()
  expect session.type_in("Cy", "enter") == "The white door isn't in this room."
  expect session.type_in("Cy", to_door).contains("The white door stands OPEN.")
  expect session.type_in("Cy", "close,enter") == "Your eyes are closed. Type open to open them."
  expect session.type_in("Cy", "open,enter").starts_with("""
    Cy steps through the white door, and the house folds up behind you all.
    As it goes, you understand it:
      The gallery clock ran three hours behind the library clock.
      The kitchen clock was at twelve or at three
        just when the library clock was at nine or at three.
      The greenhouse trapdoor followed the library armchair:
        painted on when upright
        bolted when toppled
        rattling when shrouded
        lifted when floating
      The study piano was playing or silent
        just when the library armchair was upright or floating.

    ~~~ Dream 2 ~~~
    The way out takes 4 pairs of eyes. You have 1 doll to drop.

    == The hall ==
    """)
  expect session.heard_by(each("Ann", "Bob")).contains("1 doll to drop.\n\n== The hall ==")
}

test "the door is shut if one friend looks away first" {
  var session = seed_one.with_posts_held()
  _ = session.type_in(each("Ann", "Bob"), "close")
  expect session.type_in("Cy", to_door).contains("""
      The white door is shut. Words are carved above it:
        I open when the armchair is upright
        and the clock is at nine,
        but never while I have a choice.
    """)
  expect session.blinks("Cy").all(seen => seen.ends_with("door shut"))
  expect session.type_in("Cy", "enter") == "The white door is shut, and has no handle."
}

test "an open door stays open for as long as it's watched" {
  var session = seed_one.with_posts_held()
  _ = session.type_in("Cy", to_door)
  _ = session.type_in("Ann", "w,e,w")
  _ = session.type_in("Bob", "s,n,s")
  expect session.type_in("Cy", "share").ends_with("door OPEN")
  expect session.type_in("Cy", "blink").ends_with("door shut")
}

// The proof leaves one thing to luck, which is that blinking at a post ever finds it right.
test "whatever a party has done, it can get out of six dreams in a row" (seed: u64, moves: Moves) {
  var house = House.new(seed)
  for player in Player.all[..Int(seed % 8)] { _ = house.join(player.name) }
  for _ in 0..6 {
    for (player, move) in moves { attempt(edit house, player.name, move) }
    if house.dreamers.is_empty() { _ = house.join("ann") }
    depth = house.depth
    way_out.escape(edit house, dream_of(house))
    expect house.depth == depth + 1
  }
}

test "when two step through the door at once, everyone goes just one dream deeper" with scenarios {
  with_server(["ann", "bob", "cy"], () => {
    _ = type_in("ann", to_first_post)
    _ = type_in("bob", to_second_post)
    for name in ["cy", "bob"] {
      expect type_in(name, to_door).contains("The white door stands OPEN.")
    }

    replies = simulate(only: [], () => tasks.map(["bob", "cy"], name => type_in(name, "enter")))
    expect replies.count(reply => reply.ends_with("The white door isn't in this room.\n")) == 1
    expect (replies + [receive("ann")]).all(reply => reply.count("~~~ Dream") == 1)
  })
}
