# The House Nobody Watches

A shared dream house in which clocks, doors and furnishings change whenever nobody is looking,
within laws that the dreamers must discover. It's a TCP server, for any line-by-line client.

    stet build
    tmp/main --listen 127.0.0.1:7411

Each player then connects, as with `nc 127.0.0.1 7411`, gives a name, and types `help`. With
`--seed 1`, the same commands always lead to the same dreams. Nothing is saved.

## Playing

You watch everything in your room, and it holds still until its last watcher leaves, closes their
eyes or blinks. Somewhere there's a white door:

    The white door is shut. Words are carved above it:
      I open when the armchair is upright
      and the clock is at nine,
      but never while I have a choice.

Blinking at it will never do. Hidden laws tie that armchair and that clock to things in other rooms,
and you have to find out which. Have a friend hold the armchair upright, and `blink` elsewhere:

    birdcage swinging      | trapdoor painted on | wardrobe wide open
    birdcage empty         | trapdoor painted on | wardrobe ajar
    birdcage singing       | trapdoor painted on | wardrobe wide open

So someone who watches that trapdoor while it's painted on holds the armchair upright from afar.
Post a friend there and another for the clock, while nobody watches the door. Then go and look at
it, and `enter`. Everyone is carried into a new dream, and told the laws that opened the old one.

Deeper dreams are larger, and some of their locks take two friends, who each rule out half of the
states. If there are too few of you, the house lends dolls to `drop` in their place, so you can
play alone. Use `say` and `share` to compare notes.

## What's proved

- Within a dream, a room that's watched before and after any move in the house looks the same, door
  included. (A blink is two moves: closing your eyes, and opening them.)
- Two dreamers who watch one room are given the same view, and closed eyes are given none.
- The things obey all of the dream's laws at every moment, and a view shows exactly the things in
  its room, as they are. The door is open just when every lock is as the way out has it.
- The list of what a glance may find has exactly those states that the laws and the watched things
  allow.
- Each lock has a known way to force it, which the laws allow. If every post is watched in the right
  state, a glance finds the door open.
- The house lends just enough dolls to make up the number of watchers that the dream asks for, and
  a spare one can be dropped in any room that you can see and that has none.
- When the door comes into sight, it's open only if what's watched elsewhere left it no choice.
- While anyone is in the house, a dream ends only when someone who sees the door open steps through.
  That always works, and leaves nobody behind.

These are about calls that return. A panic would undo its command and end that one connection.

## What's only tested

- That every room can be reached, that the posts are in different rooms away from the door, and that
  the door stays shut until the last post is taken. That a dream asks for enough watchers.
- That each glance does draw from that list, and evenly, except where the door resists.
- That the laws can be discovered: a test player who reads only the game's text solves six dreams in
  a row.
- Reading commands, turning them into moves, and putting views, the door's carving and laws into words.
- The server: races, dropped and slow connections, shutdown, and 200 players who flood it at once.

## The code

In src/, `laws` has the laws and the redrawing, `dream` the door and the glance, `weave` makes up
dreams, and `house` has the dreamers. `command`, `game` and `prose` turn lines into moves and back,
and `state` and `talk` serve the connections.
