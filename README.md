# The House Nobody Watches

A shared dream house in which clocks, doors and furnishings change whenever nobody is looking,
within laws that the dreamers must discover. It's a TCP server, for any line-by-line client.

    stet build
    tmp/main --listen 127.0.0.1:7411

Each player then connects, as with `nc 127.0.0.1 7411`, gives a name, and types `help`. With
`--seed 1`, the same commands always lead to the same dreams. Nothing is saved.

**The server is meant for people who trust each other,** so listen only where they alone can reach
it. It has no passwords or votes, and no way to throw anyone out. A stranger who can connect could:
- read all that's said, and speak under any name that's free
- strike out your guesses, or fill the notebook with their own
- end a dream that's being kept for you, by joining and typing `quit` while you're away
- keep the door shut by watching its room, take your dolls, or be counted as a pair of eyes and
  never help
- hold a room for hours without being there, by sending many empty lines ahead
- fill all 200 connections, even without giving a name, so that nobody else gets in (from the
  Internet, that takes a few addresses)
- talk on all of those at once, which sends everyone about 200 KB a second, and disconnects a player
  on a slower link

## Room for a full house

The house holds at most 200 connections, counting those that haven't given a name. For all 200, the
server needs both of these:
- **A memory limit of 800 MiB,** which is 4 MiB for each, though it seldom uses much of that. The
  limit is `STET_MEMORY`, as in `STET_MEMORY=800M`, or else the container's limit or the machine's
  memory. With 128 MiB, the house holds 32.
- **320 file descriptors,** as `ulimit -Hn` gives them. With 256, the house holds 160.

With less, the server still starts, and logs how many it can hold.

**One Internet address can't have them all.** For IPv6, a whole /48 counts as one address. A new
connection from it is told "The house is full. Try again later." if:
- 150 places are taken, and that address holds 100 or more
- 175 places are taken, and that address holds 8 or more

In a smaller house, the first three of those numbers shrink with it, as three quarters, half and
seven eighths of its places. Players behind one router or proxy share its address. There's no such
limit on an address of this machine or of a private network.

## Playing

You watch everything in your room, and it holds still until its last watcher leaves, closes their
eyes or blinks. Somewhere there's a white door:

    The white door is shut. Words are carved above it:
      I open when the armchair is upright
      and the clock is at nine,
      but never while I have a choice.

Blinking at it will never do. Hidden laws tie that armchair and that clock to things in other rooms,
and you have to find out which. Have a friend hold the armchair upright, and `blink` elsewhere:

    birdcage swinging      | trapdoor painted on | wardrobe wide open
    birdcage empty         | trapdoor painted on | wardrobe ajar
    birdcage singing       | trapdoor painted on | wardrobe wide open

So someone who watches that trapdoor while it's painted on holds the armchair upright from afar.
Post a friend there and another for the clock, while nobody watches the door. Then go and look at
it, and `enter`. Everyone is carried into a new dream, and told the laws that opened the old one.

Deeper dreams are larger, and some of their locks take two friends, who each rule out half of the
states. If there are too few of you, the house lends dolls to `drop` in their place, so you can
play alone. They stay lent until the dream ends, whoever arrives. Use `say` to talk, and `share` to
show everyone your room.

A line can be up to 512 bytes, without its ending, and a Chinese character takes three of those. A
longer line is refused, and you stay in the dream. At the name prompt, it ends the connection.

`n`, `e`, `s` and `w` take one step, and `map` draws the house. To reach any room at once, type
`go library`, `go to the library` or just `library`. You take the way with the fewest archways, and
see only the room where you arrive, with your eyes open or closed as they were. Those along the way
are told as you pass:

    Ann passes through on the way to the library.

The last dreamer to `quit` ends the dream, and the house starts again with a new first one. If the
last of you goes in any other way, as by a lost connection or fifteen minutes of silence, the dream
is kept for as long as the server runs, with its notebook and its dolls. Whoever joins next, under
any name, arrives in its hall.

## The notebook

Each dream has one notebook, which you all share and which writes itself. A sight is a room, a thing
and a state, such as `gallery clock at six`. Whenever an unwatched room comes into sight, its sights
are noted, and each is counted once with each sight that a dreamer or a doll is watching elsewhere.
These commands work anywhere, even with closed eyes:
- `notes` lists the rooms and things seen, the carving once anyone has read it, and the guesses.
- `notes SIGHT` lists what has been seen together with that sight, and how often.
- `guess SIGHT means SIGHT` tells everyone your hunch that whenever the first is so, the second is
  too. End it with `or STATE` to allow the second thing one more state. The sights must have been
  seen, in different rooms, and the notebook mustn't say otherwise. Twenty guesses may stand.
- `forget N` strikes out a guess, whoever made it.

A guess is told with how often it has been borne out, and stands until something contradicts it:

    Guess 3 (Bob): library armchair upright means gallery window sunlit (seen 2).
    Guess 3 is broken: library armchair upright was seen with gallery window underwater.

As you step through the door, you hear whether the laws made each standing guess right. The next
dream's notebook starts blank, as it does when the house starts again.

## What's proved

A *lock* is a thing that the door's carving names. A *post* is a thing in another room that has to
be watched, in the right state, to hold a lock as the door wants it.

**Watching**
- Within a dream, nothing in a room changes while anyone is watching it, not even the door. A
  `blink` lets go of your room for a moment, but no other command changes it while you stay there
  with your eyes open.
- Short of ending the dream, nobody's command, arrival or departure moves another dreamer,
  opens or shuts their eyes, or changes a thing that they or a doll are watching. A doll comes or
  goes only when someone in its room drops or takes it, or when the dream ends.
- Two dreamers who watch one room are given the same view, and closed eyes are given none.
- The things obey all of the dream's laws at every moment, and a view shows exactly the things in
  its room, as they are.
- Whenever an unwatched room comes into sight, by blinking, walking, arriving or opening your eyes,
  all that isn't watched elsewhere is drawn afresh, once. The draw is from all that the laws and the
  watched things allow, with no outcome listed twice. Only the door may overrule it, with another
  draw that keeps it shut.

**The door**
- The carving never lies: the door is open just when all that it asks for can be seen beside it.
- When it comes into sight, it's open if what's watched elsewhere left it no choice, and only then.
  That takes a watcher at every post.
- Only someone who sees the door open can step through. That's never refused, and brings everyone to
  the next hall.

**Keeping the dream**
- A dream ends only at the door, or when its last dreamer's `quit` is carried out. That `quit`
  always leaves a first dream with a blank notebook and no doll in any room.
- Any other departure, even the last, changes nothing but who is there and any doll that's lent to
  those who remain. That a lost or silent connection is never taken for a `quit` is only tested.

**The way out**
- Every dream has a lock, and every lock has a post. No two posts share a room, none is in the
  door's room, and nothing in the hall is tied to the door.
- A dream asks for a watcher at each post and one for the door, and the dreamers and the dolls are
  always enough for that.
- Any number of dreamers who know the way out can take it by ordinary moves, wherever they and the
  dolls start from, and none of those moves is refused. The proof counts on everyone in the house to
  help, and to blink at each post until it looks right. It says that every blink has a chance, and
  not how many it takes.

**Dolls**
- A dream begins with just enough dolls to make up for the missing dreamers. Another is lent only
  when a departure leaves the rest short of watchers, and there are never more than a lone dreamer
  would get.
- Until the dream ends, no command, arrival or departure costs a doll. Each is in a room or to
  spare, so taking one back leaves one more to drop.

**Commands**
- One `go` takes you to any other room of the dream, with your eyes as they were, and moves nobody
  else and no doll. The house always finds a way there through the archways, and no way is shorter.
- A direction leads to the next room whenever an archway does. If none does, or you name your own
  room or one that the dream lacks, nothing changes.
- Both of those rules take the house's word for where its archways are. That they match the map, so
  that nobody walks through a wall, is only tested.
- `drop` leaves a doll if your eyes are open and there's one to spare. After `take`, your room has
  no doll.

**The notebook**
- When an unwatched room comes into sight, the notebook gains its sights, and the carving if the
  door is there and shut. Each of those sights is counted once with each that's watched elsewhere.
  Nothing else changes the sights, the carving or the counts, until the notebook starts blank
  through the door or when the house starts again.
- No standing guess contradicts what's been seen together, and one that the laws make right is never
  broken. Within a dream, a guess stands until it's broken or forgotten. That `forget N` strikes out
  just guess N, and that no other command forgets one, is only tested.
- At most twenty guesses stand, in order of their numbers.
- A guess is judged right just when the laws allow no exception to it.
- `notes` changes nothing, and `guess` and `forget` change only the guesses, so none of them affects
  what a seed will show.

**Secrets**
- The text of a room, the map, the list of dreamers and a dream's opening depend only on the
  dreamer's own view, the floor plan, the dream's number, how many watchers it takes, how many dolls
  are lent, where the dreamers and dolls are, and whose eyes are open.
- The text of `notes`, of `notes SIGHT` and of a standing guess, and the sight that's said to break
  one, depend only on the notebook's sights, carving, counts and guesses, and not on the order in
  which things are stored.

**Connections**
- Whenever the server waits for a player to send or to read, the limit on silence applies. A goodbye
  has a short time limit of its own instead.

These rules cover commands that finish. A command that hit a bug and panicked would be undone, and
would end that one connection. Walking, closing and opening your eyes, and dropping and taking a doll
are proved not to panic, apart from writing their replies.

## What's checked as it runs

- That whoever makes a move has joined the house.
- That making up a dream doesn't run out of rooms or kinds of thing. Tests make many dreams of each
  size.

## What's only tested

- That the draws come out evenly over many glances, and that blinking at a post soon finds it right.
- How many rooms and watchers each dream has.
- That the laws can be discovered: a test player who reads only the game's text solves six dreams in
  a row.
- Which of several equally short ways a walk takes. Tests compare it with a list of every way, for
  each pair of rooms in many floor plans.
- Reading commands, putting views and the carving into words, and who is sent each message,
  including those along a walk.
- That the laws told at the end of a dream allow just what its dreamers saw, in twenty dreams that
  have all four ways for clocks to differ.
- Putting the notebook into words, a guess's number and count, which refusal it gets, and telling
  everyone of broken guesses. Random games compare all of those with a plain notebook.
- That each standing guess gets its verdict at the door, by the laws of the dream that has ended.
- That the other replies, the refusals and the order in which things are listed give nothing away.
- That a lone dreamer can still get out while newcomers idle in the hall.
- That the limit on silence ends a connection after fifteen minutes, however its input ends and
  however slowly it reads.
- That a dreamer's line that's too long is refused once, with no part of it carried out, and that
  they stay and go on hearing the others. One of 200 MB doesn't hold anyone up or fill the memory.
- That 800 MiB and 320 file descriptors are enough for 200 players. The limits by address are tested
  on a simulated network, in a house of 200.
- The server: races, dropped, silent and slow connections, its limits, shutdown, 200 players who
  flood it at once, and one who floods it by reconnecting.

## The code

In src/, `floor_plan` has the rooms and the ways between them, `laws` the laws and the redrawing,
`dream` the door and the glance, `weave` makes up dreams, `house` has the dreamers, and `notebook`
what they've seen and guessed. `command`, `game` and `prose` turn lines into moves and back, and
`state` and `talk` serve the connections. `way_out` isn't part of the server. It plays its way out
of any dream, for the proof that this can be done.
